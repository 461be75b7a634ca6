.gardener { --scarf: #f7eedb; pointer-events: none; stroke-linecap: round; }
.salma { --scarf: #f5c542; }

.robe { fill: var(--gardener); stroke: rgb(40 20 0 / 0.35); }
.scarf { fill: var(--scarf); }
.sash { stroke: var(--scarf); stroke-width: 2.5; }
.face { fill: #a56a3e; }
.limbs { fill: none; stroke: #a56a3e; stroke-width: 3; }
.staff { stroke: #5b3b22; stroke-width: 2; opacity: 0; }
.old:not(.climbing) .staff { opacity: 1; }
.old .body { rotate: 7deg; }
.climbing .arm { transform-origin: 3px -27px; rotate: -75deg; }
.puff { fill: #ffe066; translate: 13px -58px; opacity: 0; }

@media (prefers-reduced-motion: no-preference) {
  .gardener { transition: translate 0.25s ease-out; }
  .puff { animation: puff 0.9s ease-out; }
}

@keyframes puff { from { scale: 0.3; opacity: 1; } to { scale: 1.9; opacity: 0; } }
