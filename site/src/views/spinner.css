.spinner-stand { display: grid; justify-items: center; align-content: start; gap: 0.4rem; }
svg { grid-area: 1 / 1; width: clamp(7rem, 15vw, 16rem); filter: drop-shadow(0 6px 10px rgb(0 0 0 / 0.3)); }
.pointer { fill: #d9503f; stroke: #4a3426; stroke-width: 1.2; }

.arriving { animation: arrive 0.6s; }
.turning .disc { animation: turn 2.8s cubic-bezier(0.2, 0.5, 0.2, 1); }

.plaque {
  display: flex;
  align-items: center;
  gap: 0.5rem;
  padding: 0.3rem 0.3rem 0.3rem 0.8rem;
  border-radius: 0.8rem;
  background: var(--glass);
}

p { min-width: 9.2rem; margin: 0; font-size: 0.85rem; font-variant-numeric: tabular-nums; }
button { border: 0; background: #3d4a60; }
/* It lies over the foot of the wheel, where it moves nothing and the button's tip can't cover it. */
.no-way-out {
  grid-area: 1 / 1;
  align-self: end;
  z-index: 1;
  padding: 0.15rem 0.6rem;
  border-radius: 0.6rem;
  background: var(--trap);
  color: var(--trap-ink);
  font-size: 0.85rem;
}

@keyframes arrive { from { opacity: 0; scale: 0.85; } }
@keyframes turn { from { rotate: 0deg; } }

@media (max-width: 44rem) {
  .plaque { flex-direction: column; gap: 0.25rem; padding: 0.4rem; }
  p { min-width: 7.6rem; font-size: 0.75rem; text-align: center; }
}
