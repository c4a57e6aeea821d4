// The dashboard dog. His strike is the moment when his nose meets the ball.
import ../game
import ../motion

const nose_down_degrees = -24.0
const nod_degrees = 42.0

pub view Dog() {
  live rhythm = game.rhythms.dog
  live lift = @rhythm.map(nodding => motion.lift(nodding, game.clock_ms)) else 0.0
  live flash = @rhythm.map(nodding => motion.flash(nodding, game.clock_ms)) else 0.0

  <g class="dog" class.asleep={@rhythm is none} transform="translate(888 456)">
    <ellipse class="shadow" cx="-2" cy="2" rx="116" ry="10"/>
    <Body/>
    if @rhythm is none {
      <text x="-22" y="-112">"z" <tspan dy="-12">" z"</tspan></text>
    } else {
      <Ball flash={@flash}/>
    }
    <Head degrees={nose_down_degrees + nod_degrees * @lift} is_asleep={@rhythm is none}/>
  </g>
}

view Body() {
  <path class="tail" d="M 84 -28 Q 110 -34 106 -66"/>
  <path
    class="coat"
    d="M -30 0 C -36 -30 -30 -66 -6 -70 C 14 -72 20 -54 44 -53 C 84 -56 98 -30 92 0 Z"
  />
  <path
    class="saddle"
    d="M 20 -60 C 28 -55 34 -53 44 -53 C 62 -54 74 -49 82 -41 C 62 -26 28 -32 20 -60 Z"
  />
  <path class="bib" d="M -31 -6 C -34 -24 -32 -44 -25 -56 C -8 -46 -6 -22 -12 -6 Z"/>
  <path class="leg" d="M 4 -8 H -52 M 76 -8 H 42"/>
  <path class="paw" d="M -50 -8 h -8 M 44 -8 h -6"/>
  <path class="collar" d="M -27 -50 Q -6 -44 12 -63"/>
}

view Ball(flash: F64) {
  <g transform="translate(-92 -12)">
    <circle class="ball" r="13"/>
    <g class="flash" opacity={flash}>
      <circle class="halo" r={42.0 - 18.0 * flash}/>
      <circle class="ball lit" r="14"/>
    </g>
  </g>
}

// The head turns about the neck. The ear turns most of the way back, so that it seems to hang.
view Head(degrees: F64, is_asleep: Bool) {
  <g class="head" transform="translate(-8 -62) rotate({degrees})">
    <path
      class="coat"
      d="M 14 -14 C 14 -48 -34 -54 -48 -26 C -56 -18 -74 -18 -84 -12 C -92 0 -80 14 -62 15 C -30 20 14 22 14 -14 Z"
    />
    <path
      class="bib"
      d="M -54 -21 C -64 -17 -76 -17 -84 -12 C -92 0 -80 14 -62 15 L -42 17 C -38 2 -44 -12 -54 -21 Z"
    />
    <ellipse class="dark" cx="-85" cy="-6" rx="8" ry="7"/>
    <path class="line" d="M -76 7 Q -58 11 -48 2"/>
    if is_asleep {
      <path class="line" d="M -40 -20 q 6 6 13 0"/>
    } else {
      <circle class="dark" cx="-34" cy="-21" r="5"/>
      <circle class="glint" cx="-35.5" cy="-23" r="1.6"/>
    }
    <path
      class="ear"
      d="M -12 -34 C 8 -42 18 -22 16 6 C 14 34 -12 34 -16 10 C -18 -8 -22 -26 -12 -34 Z"
      transform="rotate({-0.7 * degrees} -4 -32)"
    />
  </g>
}
