@import "stet/look";

@palette { color: #f2b84b; gray: cool }

:root {
  --font-heading: "Iowan Old Style", "Palatino Linotype", Palatino, Georgia, "Liberation Serif", serif;
  --font-sans: "Avenir Next", "Segoe UI", Roboto, "Liberation Sans", sans-serif;
  --radius: 0.6rem;
  --desk: #141a24;
  --panel: #1c2431;
  --line: #323d4f;
  --faint: #97a3b6;
}

body { background: var(--desk); color: #ece7dc; }

/* Whatever stands for a weather takes its paint, and an ink that can be read on that. */
[data-weather="sun"] { --paint: #f2b84b; --paint-ink: #5c3b00; }
[data-weather="wind"] { --paint: #8cc7a1; --paint-ink: #16442a; }
[data-weather="drizzle"] { --paint: #66a8e0; --paint-ink: #0c3053; }
[data-weather="storm"] { --paint: #a276c9; --paint-ink: #25103d; }
[data-weather="snow"] { --paint: #eef2f8; --paint-ink: #48597a; }

.desk { display: grid; gap: 0.75rem; max-width: 100rem; margin: auto; padding: 0.9rem 1.25rem 2rem; }
.toolbar { display: flex; flex-wrap: wrap; align-items: center; justify-content: space-between; gap: 0.75rem; }
.wheels { display: grid; grid-template-columns: repeat(auto-fit, minmax(10rem, 1fr)); gap: 0.6rem; }

@media (max-width: 36rem) {
  .desk { padding-inline: 0.75rem; }
  .wheels { grid-template-columns: 1fr; }
}
