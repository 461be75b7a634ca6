.gauge { display: flex; flex-wrap: wrap; color: #8fb9c4; }
.gauge span { display: flex; margin-right: -2px; }
.gauge :global(svg) { width: 1.25rem; height: 1.25rem; fill: transparent; transition: fill 0.2s; }
.used { color: var(--blue); }
.used :global(svg) { fill: currentColor; }
.short { color: var(--rust); }
