// The state of the page, and the clock that drives it.
import router
import ./route { Route, last_route }
import ./trip { Step, Trip }

// A hidden tab gets no frames, so a gap that's longer than this counts as a pause.
const longest_frame_ms = 250

pub var trip = Trip(linked_route() else random_route())

pub live light = @trip.light()
pub live stop = @trip.stop
pub live round = @stop.round
pub live phase = @stop.phase
pub live is_locked = @stop.is_locked()
pub live clock_ms = @stop.clock_ms
pub live tick = @stop.tick()

fn linked_route() -> Route? {
  number = try router.query("route")
  Route.of(try number.to_int())
}

fn random_route() -> Route { 1 + Random.below(last_route) }

pub fn act(step: Step) { @trip.apply(step) }

task keep_time {
  run while @phase != :marking

  // Each frame's time is rounded, and not each gap, so that the rounding never adds up.
  var last_frame = (await Window.next_frame()).round()
  loop {
    now = (await Window.next_frame()).round()
    act(:pass(u16((now - last_frame).to_int_clamped(0, longest_frame_ms))))
    last_frame = now
  }
}
