// The sky, hills and bunting behind the creatures.

const swag_width = 400
const flags_per_swag = 9

pub view Scenery() {
  <svg
    class="scenery"
    viewBox="0 0 1600 240"
    preserveAspectRatio="xMidYMin slice"
    aria-hidden="true"
  >
    <rect class="sky" width="1600" height="240"/>
    <circle class="sun" cx="1210" cy="96" r="42"/>
    for (x, y) in [(90, 90), (400, 78), (730, 100), (1040, 74), (1420, 96)] key x {
      <path
        class="cloud"
        d="M {x} {y} a 14 14 0 0 1 14 -18 a 22 22 0 0 1 42 -4 a 16 16 0 0 1 26 22 z"
      />
    }
    <path
      class="far-hills"
      d="M 0 150 Q 200 90 420 145 T 860 140 T 1280 135 T 1600 130 V 240 H 0 Z"
    />
    for (x, y) in [(262, 126), (290, 132), (1010, 116), (1340, 154)] key x {
      <path class="tree" d="M {x} {y} v -8 c -16 0 -9 -30 1 -30 s 17 30 1 30 v 8 z"/>
    }
    <path class="near-hills" d="M 0 175 Q 300 200 560 165 T 1100 170 T 1600 160 V 240 H 0 Z"/>
    <path class="lawn" d="M 0 200 Q 800 176 1600 200 V 242 H 0 Z"/>
    for swag in 0..4 { <Bunting left={swag * swag_width}/> }
  </svg>
}

view Bunting(left: Int) {
  <g transform="translate({left} 0)">
    <path class="string" d="M 0 0 Q {swag_width / 2} 44 {swag_width} 0"/>
    for flag in 0..flags_per_swag {
      along = (F64(flag) + 0.5) / F64(flags_per_swag)
      (x, y) = (along * F64(swag_width), 88.0 * along * (1.0 - along))
      <path
        class="flag-{flag % 3}"
        d="M -9 0 H 9 L 0 18 Z"
        transform="translate({x} {y}) rotate({12.0 - 24.0 * along})"
      />
    }
  </g>
}
