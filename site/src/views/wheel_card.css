.wheel-card {
  display: grid;
  align-content: start;
  gap: 0.15rem;
  padding: 0.45rem 0.7rem 0.3rem;
  border: 1px solid var(--line);
  border-radius: 1rem;
  background: var(--panel);
  transition: border-color 0.6s, background-color 0.6s;
}

.wheel-card.current { border-color: var(--paint); background: color-mix(in srgb, var(--paint) 9%, var(--panel)); }

header button { padding: 0.2rem 0.45rem; border-radius: 1rem; color: var(--faint); font-size: 0.75rem; }
header button:hover { background: var(--line); color: inherit; }
.current header button { background: var(--paint); color: var(--paint-ink); font-weight: 700; }

header { display: flex; align-items: center; justify-content: space-between; min-height: 1.75rem; }
h2 { margin: 0; font-size: 1.05rem; font-family: var(--font-heading); white-space: nowrap; }

.wheel { width: 100%; max-width: 15rem; justify-self: center; touch-action: none; user-select: none; cursor: grab; }
.wheel:active { cursor: grabbing; }
.wheel.brushing { cursor: crosshair; }

.no-way-out rect { fill: var(--trap); }
.no-way-out text { fill: var(--trap-ink); font-size: 10px; font-weight: 700; text-anchor: middle; }

.slider {
  display: grid;
  grid-template-columns: 2.7rem minmax(0, 1fr) 1.4rem;
  align-items: center;
  gap: 0.25rem;
  font-size: 0.78rem;
}

.length {
  grid-column: 1 / -1;
  display: grid;
  grid-template-columns: 1fr auto;
  padding-top: 0.35rem;
  border-top: 1px solid var(--line);
  font-size: 0.78rem;
  line-height: 1.2;
}

.length .track { grid-column: 1 / -1; }

b { text-align: end; font-variant-numeric: tabular-nums; }
.slider.zero { color: var(--faint); }

/* The look's sliders are all one color, and these each take their weather's. */
.track {
  width: 100%;
  height: 1.5rem;
  min-height: 0;
  margin: 0;
  background: linear-gradient(to right, var(--paint) var(--filled), #414e63 0) center / 100% 3px no-repeat;
}

.track::-webkit-slider-runnable-track { height: 12px; background: none; }
.track::-webkit-slider-thumb { width: 12px; height: 12px; margin: 0; border: 0; background: var(--paint); box-shadow: none; }
.track::-moz-range-track, .track::-moz-range-progress { background: none; }
.track::-moz-range-thumb { width: 12px; height: 12px; border: 0; background: var(--paint); }

@media (max-width: 74.99rem) {
  .wheel-card { grid-template-columns: 1fr 1.15fr; align-items: center; column-gap: 0.5rem; }
  header { grid-column: 1 / -1; }
  .track { height: 1.9rem; }
}
