/* Each season has its own light: a winter dawn, a spring noon, an autumn dusk and the last night. */
.oasis {
  display: block;
  width: 100%;
  --water: #45aec4;
}

.winter {
  --zenith: #8fb2d4; --horizon: #f8dfcc; --sun: #fff6e6; --sun-place: 290px 84px;
  --mountains: #b5a5bb; --far-dunes: #e3c5ac; --near-dunes: #ecd3b0;
  --clay: #c99a70; --soil: #e2c494;
}

.spring {
  --zenith: #4ba3d9; --horizon: #d9f0ee; --sun: #fffbe0; --sun-place: 490px 44px;
  --mountains: #c1a79f; --far-dunes: #efcf97; --near-dunes: #f5dca4;
  --clay: #d4a068; --soil: #e9cd92;
}

.autumn {
  --zenith: #c9677a; --horizon: #ffcf7d; --sun: #fff0bd; --sun-place: 790px 86px;
  --mountains: #a2606c; --far-dunes: #e09c62; --near-dunes: #edb471;
  --clay: #b97448; --soil: #e3b274;
}

.ended {
  --zenith: #141b45; --horizon: #5a4e8c; --sun: #f3f0ff; --sun-place: 700px 52px; --night: 1;
  --mountains: #353060; --far-dunes: #645a86; --near-dunes: #7d6f92;
  --clay: #6f5772; --soil: #94818f; --window: #ffd36b; --water: #5b86c4;
}

.drought:is(.winter, .spring) { --zenith: #d9b070; --horizon: #fbe9c0; --soil: #ecd0a0; }

.ditch, .stream, .glints { fill: none; stroke-linecap: round; stroke-linejoin: round; }
.ditch { stroke: #a97f50; stroke-width: 11; }
.stream { stroke: var(--water); stroke-width: 5.5; }
.drought .stream { stroke-width: 2.5; }
.glints { stroke: #e5fbff; stroke-width: 1.5; stroke-dasharray: 7 43; opacity: 0.8; }

.plot { cursor: pointer; }
.ended :is(.plot, .ditch, .undergrowth) { filter: brightness(0.72) saturate(0.85); }
.inlet { stroke: #b98f5e; stroke-width: 4.5; transition: stroke 0.4s; }
.bed { fill: #cfa872; stroke: #b08552; stroke-width: 3.5; transition: fill 0.4s; }
.wet .inlet { stroke: var(--water); }
.wet .bed { fill: var(--water); stroke: #8f6a40; }
.ring { fill: none; stroke: #fff; stroke-width: 3; opacity: 0; transition: opacity 0.15s; }
.plot:hover .ring { opacity: 0.5; }
.plot .selected .ring { opacity: 1; }

.shadow { fill: rgb(45 45 30 / 0.15); }
.barley { fill: none; stroke: #4f8a3c; stroke-width: 1.6; stroke-linecap: round; }
.poppy { fill: #e2523c; }

@media (prefers-reduced-motion: no-preference) {
  .glints { animation: flow 2.4s linear infinite; }
}

@keyframes flow { to { stroke-dashoffset: -50; } }
