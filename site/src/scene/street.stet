// The view through the windshield: the city, the traffic light and the car in front.
import ../game
import ../stop { arrival_ms }
import ./city { Tint, horizon }
import ./layer { Layer }

table Lamp | y: Int {
  red      | 82
  amber    | 116
  green    | 150
}

live lit_lamp: Lamp = if game.phase == :revealed {
  :green
} else if game.clock_ms < arrival_ms / 2 {
  :amber
} else {
  :red
}

// The street looms closer as the car brakes to a stop.
live zoom = 1.08 - 0.08 * (F64(min(game.clock_ms, 0)) / F64(arrival_ms)).powi(2)

pub view Street() {
  <Layer class="street {game.light.name} shows-{@lit_lamp.name}" style.scale="{@zoom}">
    <Gradients/>
    <rect width={layer.width} height={horizon} fill="url(#sky)"/>
    <rect y={horizon} width={layer.width} height={layer.height - horizon} fill="url(#road)"/>
    <Skyline/>
    <path class="lane-lines" d="M 655 {horizon} L 230 380 M 695 {horizon} L 1120 380"/>
    <ellipse cx="830" cy="310" rx="46" ry="80" fill="url(#lamp-glow)" opacity="0.7"/>
    <CarInFront key={game.light}/>
    <TrafficLight/>
  </Layer>
}

view Gradients() {
  <defs>
    <linearGradient id="sky" x2="0" y2="1">
      <stop stop-color="#0c1230"/>
      <stop class="city-glow" offset="1"/>
    </linearGradient>
    <linearGradient id="road" x2="0" y2="1">
      <stop stop-color="#252a4a"/>
      <stop offset="0.5" stop-color="#0e1222"/>
    </linearGradient>
    for tint in Tint.all {
      <radialGradient id="glow-{tint.name}" class={tint.name}>
        <stop offset="0.7" stop-color="currentColor" stop-opacity="0.26"/>
        <stop offset="0.88" stop-color="currentColor" stop-opacity="0.36"/>
        <stop offset="1" stop-color="currentColor" stop-opacity="0"/>
      </radialGradient>
      <radialGradient id="smear-{tint.name}" class={tint.name}><Fade/></radialGradient>
    }
    <radialGradient id="lamp-glow"><Fade/></radialGradient>
    <radialGradient id="brake-glow"><Fade/></radialGradient>
  </defs>
}

view Fade() {
  <stop stop-color="currentColor" stop-opacity="0.75"/>
  <stop offset="0.4" stop-color="currentColor" stop-opacity="0.24"/>
  <stop offset="1" stop-color="currentColor" stop-opacity="0"/>
}

view Skyline() {
  live skyline = city.seen_from(game.light)

  <path class="walls" d={@skyline.walls}/>
  <path class="windows" d={@skyline.windows}/>
  for i, glow in @skyline.glows key i {
    <circle cx={glow.x} cy={glow.y} r={glow.radius} class="glow {glow.tint.name}"/>
    // Each one is smeared down the wet road.
    <ellipse
      cx={glow.x}
      cy={horizon + 42}
      rx={glow.radius / 2}
      ry="44"
      class="smear {glow.tint.name}"
    />
  }
}

view CarInFront() {
  <g class="car-in-front">
    <path class="tires" d="M 582 306 h 28 v 26 h -28 z M 716 306 h 28 v 26 h -28 z"/>
    <path
      class="body"
      d="M 574 316 v -42 q 0 -14 12 -20 l 16 -36 q 4 -9 16 -9 h 90 q 12 0 16 9 l 16 36 q 12 6 12 20 v 42 z"
    />
    <path class="rear-window" d="M 602 250 l 12 -28 q 2 -4 7 -4 h 84 q 5 0 7 4 l 12 28 z"/>
    <rect class="plate" x="645" y="285" width="36" height="13" rx="2"/>
    for x in [596, 730] {
      <circle cx={x} cy="273" r="52" fill="url(#brake-glow)"/>
      <rect class="brake-light" x={x - 16} y="267" width="32" height="12" rx="5"/>
    }
  </g>
}

view TrafficLight() {
  <path class="pole" d="M 1130 300 V 110 Q 1130 66 1080 66 H 830"/>
  <rect class="sign" x="868" y="74" width="112" height="25" rx="4"/>
  <text x="924" y="91.5">{game.light.street}</text>
  <rect class="housing" x="808" y="60" width="44" height="112" rx="10"/>
  for lamp in Lamp.all {
    <circle class="lamp {lamp.name}" class.lit={lamp == @lit_lamp} cx="830" cy={lamp.y} r="13"/>
  }
  <circle cx="830" cy={@lit_lamp.y} r="92" fill="url(#lamp-glow)"/>
}
