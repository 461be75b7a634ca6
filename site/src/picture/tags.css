.pin {
  position: absolute;
  width: 0;
  height: 0;
  display: grid;
  grid-template: max-content / max-content;
  place-content: start center;
}

.plant {
  display: grid;
  place-items: center;
  width: 7cqw;
  height: 4.4cqw;
  translate: 0 -50%;
  border-radius: 50%;
  color: #6d4a22;
}

/* Plots are 17.6cqw apart at the closest. */
.tag {
  display: flex;
  width: max-content;
  max-width: 17cqw;
  margin-top: 1.5cqw;
  border-radius: 7px;
  background: rgb(255 250 240 / 0.94);
  box-shadow: 0 1px 3px rgb(60 35 10 / 0.35);
  font-size: clamp(11px, 1.28cqw, 14px);
  line-height: 1.2;
  white-space: nowrap;
}

.tag.selected { outline: 2px solid var(--ink); }
.name { display: grid; grid-template-columns: minmax(0, auto) auto; flex: 1; min-width: 0; gap: 2px 0.25em; align-content: center; padding: 0.25em 0.45em; min-height: 24px; }
.title { white-space: nowrap; overflow: hidden; text-overflow: ellipsis; }
.female { color: var(--rust); }
.male { color: #7a5c00; }

.growth { grid-column: 1 / -1; display: flex; gap: 1px; }
.growth i { flex: 1; height: 3px; background: #e2d0ae; }
.growth .done { background: #4f9a3c; }

.sluice {
  display: flex;
  align-items: center;
  justify-content: center;
  flex: none;
  gap: 0;
  width: auto;
  min-width: 26px;
  padding: 0 0.3em;
  border-radius: 0 7px 7px 0;
  background: #f3d9b8;
  color: var(--rust);
}

.sluice[aria-pressed="true"] { background: var(--blue); color: #fff; }
.sluice :global(svg) { width: 1em; height: 1em; }
.sluice[aria-pressed="true"] :global(svg) { fill: currentColor; }

/* It sits low on the crown, clear of the row of tags behind and of the flowers. On a short palm it
   stands on the ground instead, since the palm's own tag is below that. */
.climb {
  --drop: 1.9cqw;
  width: max-content;
  translate: 0 min(var(--drop), var(--trunk) - 100%);
  padding: 0.3em 0.9em;
  border: 2px solid #fff;
  border-radius: 2em;
  background: #b8432a;
  box-shadow: 0 2px 6px rgb(40 20 0 / 0.45);
  color: #fff;
  font-size: clamp(11px, 1.5cqw, 15px);
  font-weight: 700;
  z-index: 1;
}

.climb.gather { background: #ffd84d; color: var(--ink); }
.climb:hover:enabled { scale: 1.1; }
.climb:disabled { background: #ece2d0; color: var(--faint-ink); opacity: 1; box-shadow: none; }

@media (prefers-reduced-motion: no-preference) {
  .closing:enabled { animation: beckon 1.2s ease-out infinite; }
}

@keyframes beckon { from { outline: 0 solid #fff; } to { outline: 9px solid transparent; } }

/* A small picture has no room for names, and water is set from the palm's card. */
@media (width < 700px), (900px <= width < 1080px) {
  .title, .sluice { display: none; }
  .tag { margin-top: 0.6cqw; }
  .name { grid-template-columns: minmax(2em, auto); gap: 0; min-height: 0; padding: 0.15em 0.3em; text-align: center; }
  .climb { --drop: 3cqw; padding-inline: 0.4em; }
}

@media (forced-colors: active) {
  .plant:not([aria-pressed="true"]) { background: ButtonFace; }
  .female, .male { color: inherit; }
  /* On a phone these are too narrow to be hollow, so a year that's to come is only a line. */
  .growth i { forced-color-adjust: none; height: 4px; border-bottom: 1px solid var(--mark); background: none; }
  .growth .done { background: var(--mark); }
}
