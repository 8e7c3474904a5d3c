.memory { grid-column: 1 / -1; display: flex; flex-wrap: wrap; justify-content: space-between; gap: 0.4rem; font-size: 0.8rem; }

dl, .lately { display: flex; align-items: center; margin: 0; padding: 0.4rem 0.8rem; border-radius: 0.8rem; background: var(--glass); }
dl { flex: 0 1 37rem; gap: min(1.75rem, 3vw); }

.gauge {
  display: flex;
  flex: 1;
  justify-content: space-between;
  padding-bottom: 5px;
  background: linear-gradient(to right, var(--paint) var(--filled), #fff3 0) bottom / 100% 3px no-repeat;
  white-space: nowrap;
}

dt, .lately { color: #c9d1de; font-weight: 400; }
dt, dd { margin: 0; font-size: inherit; }
dd { font-weight: 700; font-variant-numeric: tabular-nums; }

.lately { gap: 0.35rem; }
.lately span { display: grid; color: var(--paint); font-size: 0.95rem; }
.lately span:last-child { padding: 0.25rem; border-radius: 50%; background: var(--paint); color: var(--paint-ink); }

@media (max-width: 60rem) {
  dl, .lately { flex: 1 1 100%; min-height: 2.6rem; background: var(--panel); }
}

@media (max-width: 44rem) {
  .gauge { flex-direction: column; line-height: 1.25; }
  .lately span:nth-last-child(n + 11) { display: none; }
}
