<svg xmlns="http://www.w3.org/2000/svg" viewBox="-16 -16 32 32">
  <circle r="15" fill="#f2b84b" stroke="#4a3426" stroke-width="2"/>
  <path d="M0 0L10 10A14 14 0 0 1-14 0Z" fill="#66a8e0"/>
  <path d="M0 0H-14A14 14 0 0 1 0-14Z" fill="#a276c9"/>
  <circle r="4" fill="#231b18"/>
</svg>
