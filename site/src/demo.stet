// The wait that plays on the title screen, to show what a meeting looks like.
import ./rhythm { Rhythm, Rhythms, ms_per_tick }
import ./round { Round, timeline_end }
import ./stop { Stop, arrival_ms, fog_ms }

const meeting = 330

// It has been played up to five seconds before its meeting, so there are already ribbons to see.
pub fn start() -> Stop {
  rhythms = Rhythms { wipers: Rhythm.through(meeting, 36), signal: Rhythm.through(meeting, 33) }
  var stop = Stop(Round.from(rhythms) else panic("the demo's rhythms don't make a round"))
  stop.advance(u16(fog_ms - arrival_ms))
  stop.place_mark(meeting)
  stop.lock_in()
  stop.advance(3500)
  stop
}

// Lets time pass, and starts over a little after the ribbons have filled the timeline.
pub fn advance(edit stop: Stop, ms: u16) {
  stop.advance(ms)
  if stop.clock_ms > timeline_end * ms_per_tick + 3000 { stop = start() }
}
