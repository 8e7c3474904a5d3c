.paint-pots { display: flex; flex-wrap: wrap; align-items: center; gap: 0.5rem 1rem; }
.pots { --paint: #4b586e; --paint-ink: #fff; display: flex; gap: 0.55rem; padding-inline: 0.25rem; }
p { margin: 0; color: var(--faint); }

button {
  display: grid;
  place-content: center;
  width: 2.25rem;
  height: 2.25rem;
  border-radius: 50%;
  background: var(--paint);
  color: var(--paint-ink);
  font-size: 1.1rem;
  box-shadow: inset 0 3px 0 rgb(0 0 0 / 0.22);
  transition: translate 0.15s;
}

button:hover { translate: 0 -2px; }
button[aria-pressed="true"] { box-shadow: 0 0 0 2px var(--desk), 0 0 0 4px #f3dca4; }
