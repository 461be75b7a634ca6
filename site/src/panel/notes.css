ul { display: grid; gap: 0.35rem; margin: 0; padding: 0; list-style: none; font-size: 0.92rem; line-height: 1.35; }
ul:empty { display: none; }
li { margin: 0; }

.advice li { display: flex; gap: 0.5rem; }
.advice :global(svg) { flex: none; margin-top: 0.12rem; color: var(--honey); }
.advice button { text-align: start; white-space: normal; flex: 1; font: inherit; color: inherit; }
.advice button:hover { text-decoration: underline; }
.urgent, .urgent :global(svg) { color: var(--rust); }

.news { gap: 0.1rem; font-size: 0.85rem; color: var(--faint-ink); }
.advice:not(:empty) + .news { padding-top: 0.5rem; border-top: 1px solid var(--edge); }
