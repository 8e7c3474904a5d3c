import ../audio/tones { Bird }
import ../state/outdoors

// A bird of negative size faces left.
data Perch { x: Int, y: Int, size: F64 }

table perch_of(bird: Bird) -> Perch {
  :blackbird => Perch { x: 1003, y: 692, size: -1.1 }
  :chickadee => Perch { x: 735, y: 561, size: -0.9 }
  :robin     => Perch { x: 1152, y: 749, size: -1.0 }
  :finch     => Perch { x: 903, y: 681, size: 0.95 }
  :dove      => Perch { x: 645, y: 561, size: 1.3 }
}

// The birds that are drawn are the ones that sing.
pub view Birds() {
  for bird in Bird.all {
    perch = perch_of(bird)
    <g transform="translate({perch.x} {perch.y}) scale({perch.size} {perch.size.abs()})">
      <g class="bird {bird.name}" class.perched={Int(bird) < outdoors.world.yard.birds}>
        <path d="M-1 0 v-6 M3 0 v-6" stroke="#3a2c22" stroke-width="1.2"/>
        <path d="M12 -23 l6 2 l-6 2 Z" fill="#f0a52e"/>
        <path
          class="back"
          d="M-20 -15 l12 2 q6 -3 9 -8 a6 6 0 0 1 12 0 q2 16 -12 16 q-9 0 -21 -10 Z"
        />
        <path class="breast" d="M13 -18 q0 13 -12 13 q2 -11 12 -13 Z"/>
        <circle cx="9" cy="-22" r="1.1" fill="#fff"/>
      </g>
    </g>
  }
}
