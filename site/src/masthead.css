header { grid-area: top; display: flex; flex-wrap: wrap; align-items: center; gap: 0.3rem 1.3rem; }
h1 { font-size: 1.7rem; line-height: 1.1; color: inherit; }
hgroup, p { margin: 0; }
#year { color: var(--faint-ink); font-size: 0.92rem; }

.lifetimes { flex: 1 1 18rem; display: flex; gap: 0.5rem; font: italic 0.9rem var(--font-heading); color: var(--faint-ink); }
.lifetimes > div { flex: 1; }
.lifetimes div div { display: flex; gap: 1px; align-items: center; height: 14px; }
.current { color: var(--ink); font-weight: 700; }
i { flex: 1; height: 7px; border-radius: 2px; background: #e2d0ae; }
.past { background: var(--gardener); opacity: 0.55; }
.now { height: 14px; background: var(--gardener); }

.figure { display: flex; align-items: center; gap: 0.3rem; color: var(--faint-ink); }
.figure b { color: var(--ink); font-size: 1.2rem; font-variant-numeric: tabular-nums; }

nav { display: flex; margin-inline-start: auto; }

@media (forced-colors: active) {
  i { forced-color-adjust: none; border: 1px solid var(--mark); background: none; }
  .past, .now { background: var(--mark); opacity: 1; }
}
