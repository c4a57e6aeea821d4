// Rhythms, rounds and a speaker for other tests to use.
import ./cue { Cue }
import ./rhythm { Rhythm, Rhythms }
import ./round { Round }
import ./sound { Speaker }

// These periods come together once in 2,450 ticks, so there's no other meeting on the timeline.
pub fn pair_meeting_at(tick: Size) -> Rhythms {
  Rhythms { wipers: Rhythm.through(tick, 50), signal: Rhythm.through(tick, 49) }
}

pub fn round_meeting_at(tick: Size) -> Round {
  Round.from(pair_meeting_at(tick)) else panic("tick {tick} can't be a first meeting")
}

// A test finds what would have been heard in `Speaker.play.calls`.
pub data Silence {}

pub Silence is Speaker {
  fn play(self, _cue: Cue) {}
}
