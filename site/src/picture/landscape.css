stop, path, rect, ellipse, g {
  transition: 0.9s ease-in-out;
  transition-property: stop-color, fill, stroke, opacity, translate, scale;
}

.zenith { stop-color: var(--zenith); }
.horizon { stop-color: var(--horizon); }
.sun { fill: var(--sun); translate: var(--sun-place); }
.stars { fill: #fff; opacity: var(--night, 0); }
.birds { fill: none; stroke: #4b4458; stroke-width: 1.5; opacity: calc(0.6 - var(--night, 0)); }

.mountains { fill: var(--mountains); }
.far-dunes { fill: var(--far-dunes); }
.near-dunes { fill: var(--near-dunes); }
.soil { fill: var(--soil); }
.tufts { fill: none; stroke: #8a7a3c; stroke-width: 1.2; stroke-linecap: round; opacity: 0.5; }

.wall { fill: var(--clay); }
.wall-top { stroke: var(--clay); stroke-width: 10; stroke-dasharray: 13 11; stroke-linecap: butt; }
.cast { fill: rgb(70 30 10 / 0.16); }
.beams { stroke: #5b3b22; stroke-width: 3.5; stroke-dasharray: 0.1 9; stroke-linecap: round; }
.door { fill: #1f6f78; }
.window { fill: var(--window, #4a2c18); }

.bank { fill: #7f9a52; }
.water { fill: var(--water); }
.rock { fill: #96755c; }
.rock.pale { fill: #b19176; }
.reeds { fill: none; stroke: #3d7440; stroke-width: 2.2; stroke-linecap: round; }
.trickle { fill: none; stroke: #d9f6fb; stroke-width: 4; stroke-linecap: round; }
.ripple { fill: none; stroke: #e5fbff; stroke-width: 1.5; opacity: 0.4; }

@media (prefers-reduced-motion: no-preference) {
  .ripple { transform-box: fill-box; transform-origin: center; animation: spread 4s linear infinite; }
  .ripple.late { animation-delay: -2s; }
}

@keyframes spread { from { scale: 0.1; opacity: 0.9; } to { scale: 1.3; opacity: 0; } }
