.toolbar, .settings { display: flex; flex-wrap: wrap; align-items: center; gap: 0.6rem 1rem; }
.toolbar { grid-column: 1 / -1; justify-content: space-between; }
.buttons { display: flex; }

label { display: flex; align-items: center; gap: 0.5rem; color: var(--faint); font-weight: 400; white-space: nowrap; }
select { width: auto; border-color: var(--line); background-color: var(--panel); color: var(--foreground); }

@media (max-width: 36rem) {
  label { display: grid; flex: 1 1 40%; gap: 0.2rem; }
}
