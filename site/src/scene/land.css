.crown.tossed { animation: toss 3s ease-in-out infinite; }

@keyframes toss {
  40% { transform: rotate(2.5deg); }
  60% { transform: rotate(1deg); }
  75% { transform: rotate(2deg); }
}
