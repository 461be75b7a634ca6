.gauge { display: flex; color: #8fb9c4; }
.gauge span { display: flex; flex: 0 1 1.2rem; min-width: 0; }
.gauge :global(svg) { width: 100%; height: 1.25rem; fill: transparent; transition: fill 0.2s; }
.used { color: var(--blue); }
.used :global(svg) { fill: currentColor; }
.short { color: var(--rust); }
