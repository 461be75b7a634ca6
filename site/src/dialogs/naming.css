.portrait {
  --emblem-size: 5.2rem;
  justify-self: center;
  display: grid;
  place-items: center;
  width: 8rem;
  height: 8rem;
  border-radius: 50%;
  background:
    radial-gradient(#fffaf0 35%, transparent 70%),
    repeating-conic-gradient(#fbe3a4 0 10deg, #fff3d1 0 20deg);
}

dl { justify-self: center; }
form { display: grid; gap: 0.4rem; }
.name-field { display: flex; gap: 0.4rem; }
input { flex: 1; min-width: 0; font: 1.15rem var(--font-heading); }

@media (prefers-reduced-motion: no-preference) {
  .portrait { animation: unfold 0.9s cubic-bezier(0.2, 1.4, 0.5, 1); }
}

@keyframes unfold { from { scale: 0.2; rotate: -90deg; opacity: 0; } }
