.emblem { width: var(--emblem-size, 2.2rem); flex: none; stroke-linecap: round; }
.stone { fill: #c9a273; stroke: #8a6238; }
.groove { stroke: #8a6238; stroke-width: 1.6; }
.fruit { fill: var(--fruit); stroke: rgb(40 15 0 / 0.4); }
.gleam { fill: none; stroke: #fff; stroke-width: 2; opacity: 0.45; }
.cap { fill: #e9c46a; stroke: #9a7430; stroke-width: 1.2; }
.stem { fill: none; stroke: #8a9440; stroke-width: 2.5; }
.plume { fill: none; stroke: #e0a91f; stroke-width: 3.6; stroke-dasharray: 0.1 3.4; }

.pips { display: inline-flex; gap: 2px; vertical-align: -1px; }
.pips i { width: 8px; height: 12px; border-radius: 50%; background: #e8dabf; rotate: 18deg; }
.pips .full { background: var(--honey); }

@media (forced-colors: active) {
  .pips i { forced-color-adjust: none; border: 1px solid var(--mark); background: none; }
  .pips .full { background: var(--mark); }
}
