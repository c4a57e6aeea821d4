// The view from the driver's seat.
import ../game
import ./cabin { Cabin }
import ./fog { Fog }
import ./street { Street }
import ./windshield { Windshield }

pub view Scene() {
  live color = if game.phase == :revealed { "green" } else { "red" }

  <div
    class="scene"
    role="img"
    aria-label="A rainy night at a {@color} light on {game.light.street}"
  >
    <Street/>
    <Windshield/>
    <Fog/>
    <Cabin/>
  </div>
}
