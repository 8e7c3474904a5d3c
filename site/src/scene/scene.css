.scene { position: absolute; inset: 0; z-index: -1; overflow: hidden; }
svg { position: absolute; bottom: 0; width: 100%; height: min(100%, 125vw); overflow: visible; }

/* On a small screen the gauges would hide the cottage, so the scene stops above them. */
@media (max-width: 60rem) {
  .scene { bottom: 7rem; }
}

.gloom { fill: #171a38; opacity: 0; transition: opacity 3s; }
[data-weather="drizzle"] .gloom { opacity: 0.22; }
[data-weather="storm"] .gloom { opacity: 0.48; }
[data-weather="snow"] .gloom { opacity: 0.08; }

/* Whatever falls or blows is a sheet of tiles that slides along by one tile, over and over. */
.air { position: absolute; inset: 0; transform: skewX(5deg); transition: transform 3s; }
[data-weather="storm"] .air { transform: skewX(20deg); }

.air > div {
  --tile: 400px;
  position: absolute;
  inset: -400px -200px 0 -400px;
  background-size: var(--tile);
  display: none;
  opacity: 0;
  transition: opacity 3s, display 3s allow-discrete;
  animation: fall var(--time) linear infinite;
}

.air > .far { --tile: 230px; }
.air > .shown { display: block; opacity: var(--density, 1); }

@starting-style {
  .air > .shown { opacity: 0; }
}

.rain { --time: 0.75s; background-image: url(./rain.svg); }
[data-weather="drizzle"] .rain:not(.far) { --density: 0.15; }
.flakes { --time: 10s; background-image: url(./flakes.svg); }
.air > .gusts { --time: 1.5s; background-image: url(./gusts.svg); animation-name: blow; }
.air > .leaves { --time: 2.1s; background-image: url(./leaves.svg); animation-name: blow; }

@keyframes fall { to { transform: translateY(var(--tile)); } }
@keyframes blow { to { transform: translateX(var(--tile)); } }
