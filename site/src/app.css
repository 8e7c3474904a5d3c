.window {
  position: relative;
  isolation: isolate;
  display: grid;
  grid-template: 1fr auto / minmax(0, 1fr) auto;
  gap: 0.75rem;
  min-height: max(23rem, 28.5vw, min(100dvh - 18rem - 13vw, 45vw));
  padding: 1.25rem 1.25rem 0.6rem;
}

.window.whole { min-height: 100dvh; }
.window > header { max-width: 24rem; color: #fff; }
h1 { margin: 0; font: 600 clamp(1.6rem, 2.6vw, 2.1rem) / 1.1 var(--font-heading); }
h1, header > p { text-shadow: 0 1px 8px rgb(10 20 40 / 0.5); }
.whole h1 { margin-bottom: 1rem; }
header > p { max-width: 19rem; margin: 0.5rem 0 1rem; }
header > button { margin-top: 0.5rem; border: 0; background: var(--glass); }

/* The five wheels and the forecast make six cells, in one, two, three or six columns. */
.desk { display: grid; gap: 0.6rem; max-width: 100rem; margin: auto; padding: 0.6rem 1.25rem; }

@media (min-width: 36rem) {
  .desk { grid-template-columns: repeat(2, minmax(0, 1fr)); }
}

@media (min-width: 52rem) {
  .desk { grid-template-columns: repeat(3, minmax(0, 1fr)); }
}

@media (min-width: 75rem) {
  .desk { grid-template-columns: repeat(5, minmax(0, 1fr)) max(17.5rem, 21%); align-items: start; }
}

@media (max-width: 60rem) {
  .window { min-height: 38rem; }
}

@media (max-width: 36rem) {
  .window, .desk { padding-inline: 0.75rem; }
}
