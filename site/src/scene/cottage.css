.smoke { fill: #f1f1f4; opacity: 0; transform-origin: 796px 520px; animation: rise 6s linear infinite; }
.drip { fill: #c9ebff; stroke: #3f86bd; opacity: 0; animation: drip 0.55s ease-in; }

@keyframes rise {
  15% { opacity: 0.4; }
  to { transform: translate(50px, -85px) scale(2.4); }
}

@keyframes drip {
  from { opacity: 1; }
  to { opacity: 1; transform: translateY(var(--fall)); }
}
