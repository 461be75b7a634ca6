@import "stet/look";

@palette { color: #1f6f5c; gray: warm }

:root {
  --font-heading: "Iowan Old Style", "Palatino Linotype", Palatino, Georgia, serif;
  --font-size: 15px;
  --radius: 10px;
  --sand: #f6ecd9;
  --paper: #fffaf0;
  --edge: #e2d0ae;
  --ink: #3a2a1a;
  --faint-ink: #74604a;
  --blue: #1d87a3;
  --rust: #a8391c;
  --honey: #d98e16;
}

body { background: var(--sand); color: var(--ink); }

.noura { --gardener: #2c4f9e; }
.idris { --gardener: #b5362a; }
.salma { --gardener: #7d3a8c; }

/* The colors of ripe dates. */
.hue-gold { --fruit: #f2b62e; }
.hue-amber { --fruit: #d9772a; }
.hue-red { --fruit: #c4352b; }
.hue-plum { --fruit: #7d2f5c; }
.hue-black { --fruit: #33202b; }

/* The picture is as large as the window's height allows, with the panel beside it. */
main {
  display: grid;
  grid-template: "top top" auto "stage panel" auto "records panel" 1fr / minmax(0, max(48rem, (100dvh - 7rem) * 1.32)) 23.5rem;
  gap: 0.9rem 1.1rem;
  justify-content: center;
  align-items: start;
  min-height: 100dvh;
  padding: 0.8rem 1.1rem 2rem;
  background: var(--sand);
  color: var(--ink);
}

.stage {
  grid-area: stage;
  position: relative;
  container-type: inline-size;
  overflow: clip;
  border-radius: 14px;
  box-shadow: 0 2px 10px rgb(80 50 10 / 0.2);
}

.panel { grid-area: panel; display: grid; gap: 0.8rem; grid-template-columns: minmax(0, 1fr); }

.records { grid-area: records; }

/* The table of varieties needs more room than the picture has here. */
@media (width < 1240px) {
  main { grid-template-areas: "top top" "stage panel" "records records"; }
}

@media (width < 900px) {
  main { grid-template: "top" "stage" "panel" "records" 1fr / minmax(0, 1fr); padding-inline: 0.5rem; }
}

/* A leaf is one card of paper. */
.leaf {
  display: grid;
  grid-template-columns: minmax(0, 1fr);
  gap: 0.6rem;
  padding: 0.9rem 1rem;
  border: 1px solid var(--edge);
  border-radius: 14px;
  background: var(--paper);
  outline: none;
}

.leaf > header { display: flex; align-items: center; gap: 0.6rem; }
.leaf .end { margin-inline-start: auto; }
:is(h2, h3) { font-family: var(--font-heading); }
.leaf :is(h2, h3, p, hgroup) { margin: 0; }
.leaf h2 { font-size: 1.3rem; color: inherit; }
.leaf h3 { display: flex; justify-content: space-between; align-items: baseline; font-size: 1.02rem; color: inherit; }
.leaf h3 small { font: 0.8rem var(--font-sans); letter-spacing: 0; color: var(--faint-ink); }
.leaf .row { --gap: 0.5rem; }
.hint, .leaf hgroup p { margin: 0; font-size: 0.85rem; color: var(--faint-ink); }
.alarm, .alarm :is(dt, dd) { color: var(--rust); font-weight: 600; }

.facts { display: grid; grid-template-columns: auto 1fr; gap: 0.2rem 0.9rem; margin: 0; font-size: 0.92rem; }
.facts > div { display: contents; }
.facts dt { color: var(--faint-ink); font-weight: 400; }
.facts dd { margin: 0; }

.choices { display: grid; gap: 0.3rem; margin: 0; padding: 0; list-style: none; }
/* A green valley has many offshoots to spare, which would push the stones out of sight. */
.choices.offshoots { max-height: 24rem; overflow-y: auto; }
.choices:empty { display: none; }
.choices li { margin: 0; }

.choice {
  --emblem-size: 1.8rem;
  display: flex;
  align-items: center;
  gap: 0.6rem;
  width: 100%;
  padding: 0.35rem 0.6rem;
  border: 1px solid var(--edge);
  border-radius: 9px;
  background: #fff;
  line-height: 1.25;
  text-align: start;
}

button.choice:hover:enabled { border-color: var(--honey); background: #fff5df; }
.choice:disabled { background: none; opacity: 0.6; }
.choice > span { display: grid; flex: 1; overflow-wrap: anywhere; }
.choice b { font-size: 0.92rem; font-weight: 600; }
.choice small { font-size: 0.8rem; color: var(--faint-ink); }
.choice .aside { white-space: nowrap; }

/* A dialog that tells a piece of the story. */
dialog.story[open] { display: grid; gap: 0.9rem; width: min(28rem, 100vw - 1rem); background: var(--paper); color: var(--ink); }
.story > *, .story :is(h2, p) { margin: 0; }
.story hgroup { text-align: center; }
.story h2 { font-size: 1.5rem; color: inherit; }
.story footer { display: flex; flex-wrap: wrap; justify-content: center; gap: 0.5rem; }

/* Forced colors take away backgrounds, so there a mark is hollow or solid, in the color of the text
   around it. Nothing is forced inside a pressed button, so its parts have to take its color. */
@media (forced-colors: active) {
  main { --mark: CanvasText; }
  button { --mark: ButtonText; }
  button[aria-pressed="true"] { --mark: currentColor; }
}
