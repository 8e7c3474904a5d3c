<svg xmlns="http://www.w3.org/2000/svg" viewBox="0 0 400 400" fill="none" stroke-linecap="round">
  <path stroke="#dcebfa" stroke-opacity="0.45" stroke-width="1.5" d="M15 8v25 M23 68v23 M7 136v32 M48 213v17 M41 242v28 M30 302v20 M12 351v27 M72 47v20 M101 99v17 M100 126v15 M76 204v15 M96 273v15 M103 293v19 M90 366v18 M143 11v15 M141 64v31 M163 159v29 M145 189v32 M162 259v21 M161 329v24 M143 366v15 M204 24v17 M183 75v30 M215 119v23 M178 204v27 M189 257v20 M198 305v29 M223 355v20 M252 13v21 M263 73v28 M250 153v27 M248 201v29 M276 236v15 M236 300v21 M269 366v27 M301 19v28 M298 82v21 M292 151v27 M333 220v20 M325 278v29 M291 303v20 M336 366v15 M367 48v15 M377 99v22 M361 126v22 M368 181v21 M365 278v30 M363 289v20 M349 354v21"/>
</svg>
