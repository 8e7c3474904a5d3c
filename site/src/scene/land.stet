// The hills, the tree and the ground, which keeps its puddles and its snow.
import ../rules/yard { fraction }
import ../state/outdoors

const far_hills = "M0 690 Q130 620 290 672 T600 660 T950 670 T1290 655 T1600 650 V900 H0 Z"
const near_hills = "M0 725 Q200 685 420 730 T900 735 T1300 720 T1600 735 V900 H0 Z"
const lawn = "M0 785 Q380 755 780 770 T1600 772 V900 H0 Z"

const pines = [
  (70, 722), (105, 716), (150, 720), (335, 726), (368, 730), (1330, 726), (1372, 722), (1490, 728),
]

// The last number in each of these is a radius.
const puddles = [(500, 820, 75), (720, 838, 52), (990, 822, 64), (250, 815, 48), (1300, 826, 80)]
const shaded_leaves = [(-62, -170, 52), (62, -165, 58), (0, -190, 70), (95, -200, 40)]

const sunlit_leaves = [
  (-45, -218, 50), (18, -250, 52), (62, -222, 44), (-88, -188, 30), (5, -195, 36),
]

// A thin fall of snow is enough to whiten everything.
pub live whiteness = min(2.0 * fraction(outdoors.world.yard.snow), 1.0).round_to(2)

live puddle_size = fraction(outdoors.world.yard.wetness).round_to(2)

pub view Land() {
  <g>
    <Slope outline={far_hills} bare="#86aeaa" snowy="#c9d3e8"/>
    <Slope outline={near_hills} bare="#679a75" snowy="#dde5f3"/>
    for i, (x, y) in pines key i {
      <path
        transform="translate({x} {y}) scale({0.8 + 0.2 * F64(i % 3)})"
        d="M-19 0 l11 -22 h-6 l9 -19 h-4 l9 -21 l9 21 h-4 l9 19 h-6 l11 22 Z"
        fill="#3f7060"
      />
    }
    <Slope outline={lawn} bare="#7fae5c" snowy="#f3f6fc"/>
    <g opacity={1.0 - @whiteness}>
      <path d="M772 796 h52 q10 40 110 104 h-150 q14 -60 -12 -104 Z" fill="#d3c093"/>
      for i in 0..44 { <Tuft number={i}/> }
    </g>
    for i, (x, y, radius) in puddles key i {
      <g
        class="puddle"
        transform="translate({x} {y}) scale({@puddle_size})"
        opacity={1.0 - 0.7 * @whiteness}
      >
        <ellipse rx={radius + 7} ry="13" fill="#5f7d4e" opacity={1.0 - @whiteness}/>
        <ellipse rx={radius} ry="10" fill="#a9cde6"/>
        <path d="M-25 -2 h26 m8 5 h20" stroke="#e8f4fb" stroke-width="2"/>
      </g>
    }
    <Fence from={1110} posts={8}/>
    <Fence from={190} posts={7}/>
    <Tree/>
  </g>
}

view Slope(outline: Str, bare: Literal, snowy: Literal) {
  <path d={outline} fill={bare}/>
  <path class="snow-cover" d={outline} fill={snowy} opacity={@whiteness}/>
}

// The multipliers only scatter the tufts.
view Tuft(number: Int) {
  x = number * 379 % 1600

  if 760 < x < 930 { return }
  <g transform="translate({x} {806 + number * 37 % 85})">
    <path
      d="M0 0 q-2 -8 -7 -11 M0 0 v-15 M0 0 q3 -7 8 -9"
      fill="none"
      stroke="#588c45"
      stroke-width="2"
    />
    if number % 3 == 0 {
      <circle cy="-16" r="3" fill="#f2b84b" stroke="#fff8ea" stroke-width="2.5"/>
    }
  </g>
}

view Fence(from: Int, posts: Int) {
  <g transform="translate({from} 750)" stroke="#a3825d">
    <path d="M-10 12 h{42 * posts - 22} M-10 26 h{42 * posts - 22}" stroke-width="4"/>
    for post in 0..posts { <path d="M{42 * post} 2 v38" stroke-width="7"/> }
  </g>
}

view Tree() {
  <g transform="translate(1085 802)">
    <path d="M-19 0 q10 -20 8 -160 h20 q-2 135 13 160 Z" fill="#64462f"/>
    <path
      d="M-4 -85 q-30 -22 -92 -22 M4 -100 q28 -14 42 -50"
      fill="none"
      stroke="#64462f"
      stroke-width="6"
    />
    <g class="crown" class.tossed={outdoors.weather is :wind | :storm}>
      for i, (x, y, radius) in shaded_leaves key i {
        <circle cx={x} cy={y - 20} r={radius} fill="#3e7a4b"/>
      }
      for i, (x, y, radius) in sunlit_leaves key i {
        <circle cx={x} cy={y - 28} r={radius - 1} fill="#f3f6fc" opacity={@whiteness}/>
        <circle cx={x} cy={y - 20} r={radius} fill="#579452"/>
      }
    </g>
  </g>
}
