// The cottage, whose gutters are drawn cut away to show their water.
import ../rules/gutter { Gutter }
import ../rules/yard { fraction }
import ../state/outdoors
import ./land

const trough_depth = 10.0

live snow_depth = fraction(outdoors.world.yard.snow).sqrt().round_to(2)

pub view Cottage() {
  <g>
    for puff in 0..3 {
      <circle class="smoke" cx="796" cy="520" r="11" style.animation-delay="{-2 * puff}s"/>
    }
    <path d="M782 570 v-36 h-4 v-9 h36 v9 h-4 v36 Z" fill="#7c4a3a"/>
    <rect x="585" y="655" width="270" height="142" fill="#f0e2c4"/>
    <rect x="585" y="655" width="270" height="27" fill="#d3c09f"/>
    <rect x="585" y="783" width="270" height="14" fill="#a79a86"/>
    <path d="M772 797 v-68 a26 26 0 0 1 52 0 v68 Z" fill="#3f6f78"/>
    <circle cx="814" cy="756" r="3" fill="#f3dca4"/>
    <Roof/>
    <Porch/>
    <g transform="translate(545 803)">
      <path d="M-21 0 q-9 -27 0 -54 h42 q9 27 0 54 Z" fill="#8a6240"/>
      <path d="M-24 -14 h48 M-24 -40 h48" stroke="#4a3f3a" stroke-width="4"/>
      <ellipse cy="-54" rx="21" ry="5" fill="#46789f" stroke="#64462f" stroke-width="2"/>
    </g>
    <g transform="translate(958 803)">
      <path d="M-11 0 l-4 -26 h30 l-4 26 Z" fill="#9daab5"/>
      <ellipse cy="-26" rx="15" ry="4" fill="#46789f" stroke="#74828f" stroke-width="2"/>
    </g>
    <g id="roof-gutter" transform="translate(536 656)">
      <Trough
        gutter={outdoors.world.yard.roof_gutter}
        unseen={outdoors.unseen.roof_drips}
        length={344}
        spout={9}
        fall={72}
      />
    </g>
    <g id="porch-gutter" transform="translate(855 709)">
      <Trough
        gutter={outdoors.world.yard.porch_gutter}
        unseen={outdoors.unseen.porch_drips}
        length={112}
        spout={103}
        fall={48}
      />
    </g>
  </g>
}

view Roof() {
  <path d="M562 657 l48 -95 h220 l48 95 Z" fill="#b2573f"/>
  <path
    d="M602 582 h236 M592 601 h256 M582 620 h276 M573 639 h294"
    stroke="#984533"
    stroke-width="3"
    stroke-dasharray="17 7"
  />
  <path
    transform="translate(0 560) scale(1 {@snow_depth})"
    opacity={land.whiteness}
    fill="#f8faff"
    d="M608 0 q2 -6 12 -6 h200 q10 0 12 6 L{832.0 + 42.0 * @snow_depth} 82 Q820 96 780 86 T700 86 T620 86 L{608.0 - 42.0 * @snow_depth} 84 Z"
  />
}

view Porch() {
  <path d="M855 682 h62 l28 28 h-90 Z" fill="#984533"/>
  <path d="M855 679 h63 l22 24 h-85 Z" fill="#f8faff" opacity={land.whiteness}/>
  <path d="M927 722 v74 M858 794 h76" stroke="#64462f" stroke-width="6"/>
  <path
    d="M890 720 v10 M882 731 h16 M883 735 v13 M890 735 v21 M897 735 v17"
    stroke="#f3dca4"
    stroke-width="2.5"
  />
}

// `unseen` is how many of its drips had fallen when the reader was last away.
view Trough(gutter: Gutter, unseen: Int, length: Int, spout: Int, fall: Int) {
  depth = trough_depth * F64(gutter.water) / F64(gutter.capacity)

  // The last drips are keyed by their numbers, so each one falls once, as it's first drawn.
  for number in max(gutter.dripped - 2, unseen)..gutter.dripped {
    <path
      class="drip"
      data-number={number}
      style.--fall="{fall}px"
      d="M{spout} 10 l4 8 a4.4 4.4 0 1 1 -8 0 Z"
    />
  }
  <rect
    width={length}
    height={trough_depth}
    rx="2"
    fill="#2f3a47"
    stroke="#55626f"
    stroke-width="4"
    paint-order="stroke"
  />
  <rect class="water" y={trough_depth - depth} width={length} height={depth} fill="#7cc4f5"/>
  <path d="M{spout} 13 v3" stroke="#55626f" stroke-width="7"/>
}

// The window is drawn over the weather's gloom, so that it shines in a storm.
pub view ReadingWindow() {
  <g transform="translate(625 696)">
    <rect width="104" height="70" rx="3" fill="#ffd681"/>
    <path d="M76 24 h14 l14 46 h-50 Z" fill="#fff0bd"/>
    <g fill="#6b4130">
      <circle cx="35" cy="29" r="9"/>
      <circle cx="26" cy="22" r="4.5"/>
      <path d="M14 70 q0 -30 17 -30 q10 0 14 14 l12 2 v5 l-10 1 v8 Z"/>
      <path d="M77 12 h12 l5 13 h-10 v45 h-2 v-45 h-10 Z"/>
    </g>
    <path d="M50 58 l10 -19 l7 3 l-9 19 Z" fill="#b2432f"/>
    <rect width="104" height="70" rx="3" fill="none" stroke="#64462f" stroke-width="5"/>
    <path d="M-6 73 h116" stroke="#64462f" stroke-width="6"/>
  </g>
}
