.crown.tossed { animation: toss 3s ease-in-out infinite; }

@keyframes toss {
  40% { transform: skewX(-4deg); }
  60% { transform: skewX(-2deg); }
  75% { transform: skewX(-3deg); }
}
