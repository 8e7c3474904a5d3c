.forecast { padding: 0.7rem 0.25rem 0 0.6rem; }
h2 { margin: 0; font: 600 1.2rem var(--font-heading); }
.basis { margin: 0.15rem 0 0.6rem; color: var(--faint); font-size: 0.8rem; }

ul { margin: 0 0 0.7rem; padding: 0; }

li { display: grid; align-content: center; min-height: 1.75rem; margin: 0; padding-block: 0.2rem; line-height: 1.3; }

.share {
  display: grid;
  grid-template-columns: 1rem 2.9rem minmax(0, 1fr) 3.1rem;
  align-items: center;
  gap: 0.4rem;
  font-size: 0.875rem;
}

.symbol { display: grid; color: var(--paint); }
.bar { width: 100%; height: 0.6rem; border-radius: 0.3rem; background: var(--line); fill: var(--paint); }
.absence { color: var(--faint); font-size: 0.78rem; font-style: italic; white-space: nowrap; }
.figure { font-weight: 700; font-variant-numeric: tabular-nums; text-align: end; }
.stays { padding-inline-start: 1.4rem; color: var(--faint); font-size: 0.78rem; font-variant-numeric: tabular-nums; }

.warnings { display: grid; gap: 0.4rem; }

.warnings p {
  display: grid;
  grid-template-columns: 1rem 1fr;
  align-items: center;
  gap: 0.55rem;
  margin: 0;
  padding: 0.5rem 0.65rem;
  border-radius: 0.6rem;
  background: var(--panel);
  color: var(--faint);
  font-size: 0.8rem;
  line-height: 1.35;
}

.warnings .trap { background: var(--trap); color: var(--trap-ink); }
