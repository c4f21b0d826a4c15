// A brood filing through the sorting gate.
import ../game
import ../rules/brood { brood_size }
import ../words { describe }
import ./walker { Walker }

const spacing = 165

// This many are drawn on each side of the gate, which is enough to run off the widest lawn.
const reach = 5

pub view Parade() {
  live at_gate = game.passed.size

  line = game.passed + game.queue()
  next = line.get(@at_gate) else return

  <svg
    class="parade"
    class.halted={game.has_newcomer()}
    viewBox="-800 -305 1600 335"
    preserveAspectRatio="xMidYMax slice"
    role="img"
    aria-label="The creature at the gate {describe(next)}."
    style.--step="{game.step_time.ms()}ms"
  >
    <rect class="track" x="-800" y="-18" width="1600" height="38"/>
    <Gate number={@at_gate + 1}/>
    for place in max(0, @at_gate - reach)..min(line.size, @at_gate + reach + 1) {
      <g
        class="marcher"
        class.at-gate={place == @at_gate}
        style.--x="{(@at_gate - place) * spacing}px"
      >
        <Walker gait={line[place]} look={place}/>
      </g>
    }
  </svg>
}

view Gate(number: Int) {
  <path class="spotlight" d="M -30 -262 H 30 L 92 0 A 92 16 0 0 1 -92 0 Z"/>
  <path class="posts" d="M -88 -18 V -272 M 88 -18 V -272"/>
  <path class="posts stripes" d="M -88 -18 V -272 M 88 -18 V -272"/>
  <rect class="sign" x="-102" y="-288" width="204" height="32" rx="9"/>
  <text y="-266">
    if game.has_newcomer() { "No. {number}: a new walk!" } else { "No. {number} of {brood_size}" }
  </text>
}
