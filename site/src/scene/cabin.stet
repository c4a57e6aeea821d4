// The inside of the car, with the turn signal between its dials.
import ../game
import ../motion
import ./dog { Dog }
import ./layer { Layer }

const dash_edge = "M 0 392 Q 150 352 675 350 Q 1200 352 1350 392"
const glass = "M 18 400 L 132 34 Q 137 20 154 19 Q 675 -2 1196 19 Q 1213 20 1218 34 L 1332 400 Z"

pub view Cabin() {
  <Layer class="cabin">
    <linearGradient id="dash" x2="0" y2="1">
      <stop stop-color="#232a40"/>
      <stop offset="0.3" stop-color="#161b2a"/>
      <stop offset="1" stop-color="#11151f"/>
    </linearGradient>
    <path class="pillars" d="M 0 0 H {layer.width} V 400 H 0 Z {glass}"/>
    <path d="{dash_edge} V {layer.height} H 0 Z" fill="url(#dash)"/>
    <path class="dash-edge" d={dash_edge}/>
    <Vent x={130}/>
    <Vent x={1090}/>
    <Instruments/>
    <Dog/>
  </Layer>
}

view Vent(x: Int) {
  <rect class="recess" x={x} y="424" width="130" height="50" rx="12"/>
  <path class="slats" d="M {x + 12} 438 h 106 m -106 11 h 106 m -106 11 h 106"/>
}

view Instruments() {
  <g transform="translate(560 432)">
    <rect class="recess" x="-172" y="-57" width="344" height="114" rx="57"/>
    <Dial x={-112} degrees={if game.phase == :revealed { -20 } else { -120 }}/>
    <Dial x={112} degrees={if game.phase == :revealed { 10 } else { -92 }}/>
    <TurnSignal/>
  </g>
}

view Dial(x: Int, degrees: Int) {
  <g transform="translate({x} 0)">
    <circle class="dial" r="45"/>
    for angle in -120..=120 by 30 {
      <path class="notch" d="M 0 -39 v 7" transform="rotate({angle})"/>
    }
    <path class="needle" d="M 0 6 V -33" style.rotate="{degrees}deg"/>
    <circle class="hub" r="6"/>
  </g>
}

view TurnSignal() {
  live arrow = "M -38 0 L -3 -29 V -13 H 36 V 13 H -3 V 29 Z"

  <g class="signal">
    <radialGradient id="signal-glow">
      <stop stop-opacity="0.6"/>
      <stop offset="1" stop-opacity="0"/>
    </radialGradient>
    <path class="arrow" d={@arrow}/>
    <g class="flash" opacity={motion.flash(game.rhythms.signal, game.clock_ms)}>
      <ellipse rx="130" ry="70" fill="url(#signal-glow)"/>
      <path class="arrow lit" d={@arrow}/>
    </g>
  </g>
}
