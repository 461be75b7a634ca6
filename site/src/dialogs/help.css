.welcome { background: #fff3d6; font-size: 0.95rem; line-height: 1.45; }

dialog.story.help[open] { width: min(48rem, 100vw - 1rem); }
h2 { outline: none; }
.topics { display: grid; grid-template-columns: repeat(auto-fit, minmax(17rem, 1fr)); gap: 0.8rem 1.6rem; }
.topics h3 { margin: 0 0 0.15rem; font-size: 1.05rem; color: var(--rust); }
.topics p { font-size: 0.9rem; line-height: 1.4; }
.wide-only { columns: 2; column-gap: 1.6rem; font-size: 0.85rem; }
