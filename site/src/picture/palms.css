.palm { --back: #1f5a3c; --middle: #35804a; --front: #6cab58; }
.palm.old { --back: #3a5a40; --middle: #5a7c4e; --front: #8ba468; }
.palm.thirsty { --back: #5f6e33; --middle: #8a9440; --front: #b9b85c; }
.palm.parched { --back: #7a5a2c; --middle: #a67c3a; --front: #cda659; }
.offshoot { --back: #3f8f3c; --middle: #6fbf47; --front: #b4e26c; }

.back { color: var(--back); }
.middle { color: var(--middle); }
.front { color: var(--front); }
.dead { color: #a9824a; }
.back, .middle, .front, .dead { fill: currentColor; stroke: currentColor; stroke-width: 0.7; }

.trunk { fill: #8a5f3a; }
.bark { fill: none; stroke: #5b3b22; stroke-width: 1.4; stroke-linejoin: round; }

.spathe { fill: #c59a58; stroke: #7d5a2b; }
.strands { fill: none; stroke-linecap: round; stroke-width: 3.6; stroke-dasharray: 0.1 3.6; }
.open.female .strands { stroke: #fffbe8; }
.open.male .strands { stroke: #ffd84d; stroke-width: 5; }
.set .strands { stroke: #c4ea62; stroke-width: 4.6; stroke-dasharray: 0.1 5; }
.faded .strands { stroke: #9a7647; stroke-width: 2.4; }

.stalk { fill: none; stroke: #eda23b; stroke-width: 2; }
.bunch { fill: var(--fruit); stroke: rgb(40 15 0 / 0.45); stroke-width: 0.6; }

@media (prefers-reduced-motion: no-preference) {
  .sway { animation: sway 5s ease-in-out infinite alternate; }
  .bunch ellipse { animation: ripen 0.7s ease-out; }
}

@keyframes sway { from { rotate: -1.8deg; } to { rotate: 1.8deg; } }
@keyframes ripen { from { fill: #b7dd5e; scale: 0.4; } }
