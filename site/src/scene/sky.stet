// The scene is 1600 by 900. A wide window shows only its lower half, and a phone only its middle.
// The sky goes on above the top, for a window that's very tall.
import ../rules/yard { fraction }
import ../state/outdoors

const rainbow_hues = [5, 32, 55, 130, 205, 265]

// Each cloud's place and size.
const clouds = [
  (370, 645, 0.8), (590, 505, 1.1), (800, 250, 1.5), (1150, 470, 1.0), (1380, 620, 0.8),
  (380, 170, 1.2),
]

live rainbow = if outdoors.weather == :sun {
  max(fraction(outdoors.world.yard.wetness) - 0.45, 0.0)
} else {
  0.0
}

pub view Sky() {
  <g class="sky" data-weather={outdoors.weather.name}>
    <linearGradient id="sky-colors" gradientUnits="userSpaceOnUse" x2="0" y2="900">
      <stop class="zenith" offset="0.15"/>
      <stop class="midway" offset="0.55"/>
      <stop class="horizon" offset="0.85"/>
    </linearGradient>
    <rect y="-900" width="1600" height="1800" fill="url(#sky-colors)"/>
    <g class="sunshine" transform="translate(935 485)">
      <circle r="105" opacity="0.08"/>
      <circle r="66" opacity="0.18"/>
      <circle r="38"/>
    </g>
    <g class="rainbow" opacity={@rainbow.round_to(1)}>
      for band, hue in rainbow_hues key band {
        <circle cx="600" cy="790" r={310 - 8 * band} stroke="hsl({hue} 90% 68%)"/>
      }
    </g>
    <Overcast/>
    for i, (x, y, size) in clouds key i {
      <g transform="translate({x} {y}) scale({size})">
        <path
          class="cloud"
          style.animation-delay="{-17 * i}s"
          d="M-90 0 a20 20 0 0 1 14 -33 a30 30 0 0 1 44 -16 a42 42 0 0 1 78 6 a26 26 0 0 1 36 14 a15 15 0 0 1 8 29 Z"
        />
      </g>
    }
    if outdoors.world.thunderclaps > outdoors.unseen.thunderclaps {
      <Lightning key={outdoors.world.thunderclaps}/>
    }
  </g>
}

view Overcast() {
  <g class="overcast">
    for bank in 0..3 {
      <g opacity="0.4" transform="translate({-70 * bank} {-130 * bank})">
        <rect y="-900" width="1800" height="1330"/>
        for i in 0..12 {
          <ellipse cx={160 * i} cy="420" rx="130" ry={55 + i * 23 % 45}/>
        }
      </g>
    }
  </g>
}

view Lightning() {
  <g class="lightning">
    <rect y="-900" width="1600" height="1800" opacity="0.2"/>
    <path
      transform="translate({400 + outdoors.world.thunderclaps * 530 % 870} 480)"
      d="M0 0 l-34 95 l24 -4 l-30 78 l18 -3 l-22 84 l44 -100 l-20 4 l36 -80 l-26 5 l26 -79 Z"
    />
  </g>
}
