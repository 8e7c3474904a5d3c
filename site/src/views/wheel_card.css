.wheel-card {
  display: grid;
  align-content: start;
  gap: 0.25rem;
  padding: 0.6rem 0.7rem 0.7rem;
  border: 1px solid var(--line);
  border-radius: 1rem;
  background: var(--panel);
  transition: border-color 0.6s, background-color 0.6s;
}

header { display: flex; align-items: center; justify-content: space-between; min-height: 1.75rem; }
h3 { margin: 0; font-size: 1.05rem; font-family: var(--font-heading); white-space: nowrap; }

.wheel { width: 100%; max-width: 15rem; justify-self: center; touch-action: none; user-select: none; cursor: grab; }
.wheel:active { cursor: grabbing; }
.wheel.brushing { cursor: crosshair; }

.slider {
  display: grid;
  grid-template-columns: 2.7rem minmax(0, 1fr) 1.4rem;
  align-items: center;
  gap: 0.25rem;
  font-size: 0.78rem;
}

.slider b { text-align: end; font-variant-numeric: tabular-nums; }
.slider.zero { color: var(--faint); }

.slider input {
  --track: linear-gradient(to right, var(--paint) var(--filled), var(--line) 0);
  appearance: none;
  width: 100%;
  height: 1.5rem;
  min-height: 0;
  margin: 0;
  background: var(--track) center / 100% 4px no-repeat;
  cursor: pointer;
}

.slider input::-webkit-slider-thumb { appearance: none; width: 12px; height: 12px; border-radius: 50%; background: var(--paint); }
.slider input::-moz-range-thumb { width: 12px; height: 12px; border: 0; border-radius: 50%; background: var(--paint); }

@media (max-width: 36rem) {
  .wheel-card { grid-template-columns: 1fr 1.15fr; align-items: center; column-gap: 0.5rem; }
  header { grid-column: 1 / -1; }
  .slider input { height: 1.9rem; }
}
