@import "stet/look";

@palette { color: #f2b84b; gray: cool }

:root {
  --font-heading: "Iowan Old Style", "Palatino Linotype", Palatino, Georgia, "Liberation Serif", serif;
  --font-sans: "Avenir Next", "Segoe UI", Roboto, "Liberation Sans", sans-serif;
  --radius: 0.6rem;
  --desk: #141a24;
  --panel: #1c2431;
  --line: #323d4f;
  --glass: rgb(20 28 41 / 0.93);
  --faint: #97a3b6;
  /* These are for "No way out", and for the forecast's warnings. */
  --trap: #472a22;
  --trap-ink: #ffd2b8;
}

body, main { min-height: 100dvh; background: var(--desk); color: #ece7dc; }

/* Whatever stands for a weather takes its paint, and an ink that can be read on that. */
[data-weather="sun"] { --paint: #f2b84b; --paint-ink: #5c3b00; }
[data-weather="wind"] { --paint: #8cc7a1; --paint-ink: #16442a; }
[data-weather="drizzle"] { --paint: #66a8e0; --paint-ink: #0c3053; }
[data-weather="storm"] { --paint: #a276c9; --paint-ink: #25103d; }
[data-weather="snow"] { --paint: #eef2f8; --paint-ink: #48597a; }

@media (prefers-reduced-motion: reduce) {
  * { animation: none !important; }
}
