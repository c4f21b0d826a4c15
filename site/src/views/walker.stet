// The creature. Its four moves are separate animations in walker.css, so that they all combine.
import ../rules/genes { Gait }

const coat_count = 5

// Draws a creature with its feet at the origin, facing right. `look` varies its coat and its
// timing, neither of which is inherited.
pub view Walker(gait: Gait, look: Int = 0) {
  <g
    class="walker coat-{look * 3 % coat_count}"
    class.hops={gait.has(:hop)}
    class.shuffles={gait.has(:shuffle)}
    class.strides={not gait.has(:shuffle)}
    class.swivels={gait.has(:swivel)}
    class.bows={gait.has(:bow)}
    style.--head-start="{-(look * 370 % 2000)}ms"
  >
    <ellipse class="shadow" cy="2" rx="38" ry="6"/>
    if gait.has(:hop) {
      <path class="mark spring gene-hop" d="M -14 -8 l -5 -16 M 2 -8 v -20 M 18 -8 l 5 -16"/>
    }
    <g class="jump">
      if gait.has(:shuffle) { <Dust/> }
      <g class="hips">
        <Leg is_far={true}/>
        <Leg is_far={false}/>
        <g class="twirl"><g class="dip"><Body/><Head/></g></g>
        if gait.has(:swivel) {
          <path class="mark ring gene-swivel" d="M -38 -2 C -70 16 70 16 40 -2 m 0 9 v -9 h 10"/>
        }
      </g>
    </g>
  </g>
}

// A creature by itself, walking on the spot. The words beside it say how it walks.
pub view Portrait(gait: Gait, look: Int = 0, ...svg) {
  <svg class="portrait" viewBox="-85 -250 170 262" aria-hidden="true" ...>
    <Walker gait={gait} look={look}/>
  </svg>
}

view Leg(is_far: Bool) {
  <g class="thigh" class.far={is_far}>
    <path class="limb" d="M 0 0 V 50"/>
    <g transform="translate(0 50)">
      <g class="shin">
        <path class="limb" d="M 0 0 V 44"/>
        <path class="sock" d="M 0 30 V 44"/>
        <path class="solid" d="M -5 42 h 9 q 17 0 18 9 h -27 z"/>
      </g>
      <circle class="solid" r="4.5"/>
    </g>
  </g>
}

view Body() {
  <path
    class="coat"
    d="M -20 -26 Q -38 -30 -46 -48 Q -52 -34 -42 -25 Q -50 -26 -55 -29 Q -48 -8 -22 -8 Z"
  />
  <path
    class="coat"
    d="M 14 -76 C 8 -60 16 -44 4 -37 C -36 -44 -42 4 -2 5 C 24 5 32 -12 27 -32 C 24 -48 19 -60 25 -74 Z"
  />
  <path class="wing" d="M 10 -23 Q -6 -30 -22 -20 Q -8 0 8 -11"/>
  <path class="solid" d="M 18 -51 l -9 -5 v 11 l 19 -12 v 11 z"/>
}

view Head() {
  <g transform="translate(20 -82)">
    <path class="beak" d="M 10 -3 Q 30 -4 37 8 Q 22 6 9 8 Z"/>
    <circle class="coat" r="14"/>
    <circle class="eye" cx="4" cy="0" r="5.5"/>
    <circle class="solid" cx="6" cy="0.5" r="2.4"/>
    <g class="hat">
      <path class="solid" d="M -13 -10 v -5 a 12 13 0 0 1 24 0 v 5 z"/>
      <path class="limb" d="M -19 -12 q 2 3 6 3 h 24 q 4 0 6 -3"/>
    </g>
  </g>
}

view Dust() {
  <g class="dust gene-shuffle">
    <circle cx="-22" cy="-6" r="7"/>
    <circle cx="-36" cy="-10" r="5.5"/>
    <circle cx="-48" cy="-6" r="3.5"/>
  </g>
}
