<svg xmlns="http://www.w3.org/2000/svg" viewBox="0 0 400 400" fill="none" stroke-linecap="round">
  <path fill="#d9983f" transform="translate(96 50) rotate(92)" d="M0 0q7-8 15 0q-8 7-15 0"/>
  <path fill="#d9983f" transform="translate(35 147) rotate(133)" d="M0 0q7-8 15 0q-8 7-15 0"/>
  <path fill="#d9983f" transform="translate(117 292) rotate(76)" d="M0 0q7-8 15 0q-8 7-15 0"/>
  <path fill="#b9632f" transform="translate(212 99) rotate(19)" d="M0 0q7-8 15 0q-8 7-15 0"/>
  <path fill="#d9983f" transform="translate(206 229) rotate(139)" d="M0 0q7-8 15 0q-8 7-15 0"/>
  <path fill="#b9632f" transform="translate(246 323) rotate(97)" d="M0 0q7-8 15 0q-8 7-15 0"/>
  <path fill="#d9983f" transform="translate(286 85) rotate(79)" d="M0 0q7-8 15 0q-8 7-15 0"/>
  <path fill="#b9632f" transform="translate(289 204) rotate(59)" d="M0 0q7-8 15 0q-8 7-15 0"/>
  <path fill="#b9632f" transform="translate(306 361) rotate(102)" d="M0 0q7-8 15 0q-8 7-15 0"/>
</svg>
