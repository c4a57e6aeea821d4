// Rounds for other tests to play.
import ./rhythm { Rhythm, Rhythms }
import ./round { Round }

// The wipers take 1.6 seconds and the signal 1.5, so they come together only once in 24 seconds.
pub fn pair_meeting_at(tick: Size) -> Round {
  rhythms = Rhythms { wipers: Rhythm.through(tick, 32), signal: Rhythm.through(tick, 30) }
  Round.from(rhythms) else panic("tick {tick} can't be a first meeting")
}
