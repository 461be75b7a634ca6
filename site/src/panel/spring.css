.pouches { display: flex; flex-wrap: wrap; gap: 0.3rem; }
.pouches:empty { display: none; }
.pouches [aria-pressed="true"] { border-color: #b98a00; background: #ffe58a; color: var(--ink); }

.blooms { display: grid; margin: 0 -0.4rem; padding: 0; list-style: none; font-size: 0.92rem; }
.blooms li { margin: 0; }

.blooms button {
  display: grid;
  grid-template-columns: 1fr 6rem 3.8rem;
  gap: 0.6rem;
  align-items: center;
  width: 100%;
  padding: 0.2rem 0.4rem;
  border-radius: 7px;
  text-align: start;
}

.blooms button:hover { background: #fff5df; }
.blooms [aria-pressed="true"] { box-shadow: inset 0 0 0 2px var(--ink); }
.who { overflow: hidden; text-overflow: ellipsis; white-space: nowrap; }
.blooms small { text-align: end; }

.female { --bloom: #d9705a; }
.male { --bloom: #edbb2a; }
.female b { color: var(--rust); }
.male b { color: #7a5c00; }
.done { --bloom: #7fb24c; }

.weeks { display: flex; gap: 2px; }
.weeks i { flex: 1; height: 0.8rem; border-radius: 3px; background: #efe4cd; }
.weeks .open { background: var(--bloom); }
.weeks .now { outline: 2px solid var(--ink); outline-offset: -1px; }

@media (forced-colors: active) {
  .blooms button[aria-pressed="true"] { background: Highlight; color: HighlightText; }
  .blooms button :is(b, small) { color: inherit; }
  .weeks { gap: 4px; }
  .weeks i { forced-color-adjust: none; border: 1px solid var(--mark); background: none; }
  .weeks .open { background: var(--mark); }
  .weeks .now { outline-color: var(--mark); outline-offset: 1px; }
}
