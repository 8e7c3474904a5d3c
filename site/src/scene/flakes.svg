<svg xmlns="http://www.w3.org/2000/svg" viewBox="0 0 400 400" fill="none" stroke-linecap="round">
  <path stroke="#fff" stroke-opacity="0.85" stroke-width="7" d="M57 37h0 M47 241h0 M45 287h0 M207 115h0 M217 238h0 M224 279h0 M320 56h0 M381 205h0 M383 293h0"/>
  <path stroke="#fff" stroke-opacity="0.85" stroke-width="4" d="M32 45h0 M83 132h0 M43 224h0 M75 373h0 M136 38h0 M149 178h0 M131 258h0 M124 339h0 M260 70h0 M230 177h0 M281 263h0 M247 345h0 M341 38h0 M375 123h0 M321 257h0 M329 339h0"/>
</svg>
