<svg xmlns="http://www.w3.org/2000/svg" viewBox="0 0 400 400" fill="none" stroke-linecap="round">
  <path stroke="#fff" stroke-opacity="0.3" stroke-width="2" d="M20 90q50 10 110 0c26-5 22-32 2-25 M220 210q60-12 150-2 M250 222q40-7 80-3 M70 330q60 8 120-3"/>
</svg>
