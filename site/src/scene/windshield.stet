// The wipers, and the rain that they clear.
import ../game
import ../motion
import ./layer { Layer }
import ./rain { blade_end, blade_start, pivot_y }

live drops = rain.scatter(if game.light == :harbor { 380 } else { 170 })

pub view Windshield() {
  live wipers = game.rhythms.wipers
  live progress = motion.progress(@wipers, game.clock_ms)
  live degrees = rain.rest_degrees + rain.sweep_degrees * motion.lift(@wipers, game.clock_ms)

  <Layer class="windshield wipers">
    <radialGradient id="drop" cx="0.5" cy="0.3" r="0.7">
      <stop offset="0.3" stop-color="#0a0d20" stop-opacity="0.35"/>
      <stop offset="1" stop-color="#dce8ff" stop-opacity="0.8"/>
    </radialGradient>
    for i, drop in @drops key i {
      <ellipse
        class="drop"
        class.dry={not drop.is_wet(@progress)}
        cx={drop.x}
        cy={drop.y}
        rx={drop.radius}
        ry={drop.radius * 1.2}
      />
    }
    for i, x in rain.pivots_x key i {
      <Wiper x={x} degrees={@degrees} flash={motion.flash(@wipers, game.clock_ms)}/>
    }
  </Layer>
}

view Wiper(x: F64, degrees: F64, flash: F64) {
  live middle = (blade_start + blade_end) / 2.0
  live blade = "M {blade_start} 0 H {blade_end}"

  <g class="wiper" transform="translate({x} {pivot_y}) rotate({-degrees})">
    <path class="arm" d="M 0 0 L 70 -11 L {@middle} -10"/>
    <path class="frame" d="M {blade_start + 24.0} -2 Q {@middle} -19 {blade_end - 24.0} -2"/>
    <path class="rubber" d={@blade}/>
    <path class="edge" d={@blade}/>
    <g class="flash" opacity={flash}>
      <path class="halo" d={@blade}/>
      <path class="core" d={@blade}/>
    </g>
  </g>
}
