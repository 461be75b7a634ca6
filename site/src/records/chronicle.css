figure { display: grid; gap: 0.5rem; margin: 0 0 0.8rem; }
svg { width: 100%; }
.bar { fill: var(--gardener); }
.drought { opacity: 0.4; }
path { stroke: var(--faint-ink); }
text { font-size: 11px; fill: var(--faint-ink); }

.happenings { margin: 0; padding: 0; list-style: none; font-size: 0.92rem; }
.happenings li { display: grid; grid-template-columns: 4rem 1fr; align-items: baseline; margin: 0.15rem 0; }
.happenings small { color: var(--faint-ink); font-weight: 400; }

@media (forced-colors: active) {
  .bar, text { fill: CanvasText; }
  path { stroke: CanvasText; }
}
