// What the timeline may show of each rhythm.
import ./rhythm { Part, Period, Rhythm }
import ./round { preview_end, timeline_end }
import ./stop { Stop }

pub data Track { key part: Part, strikes: List<Int>, ribbon: Rhythm?, period: Period? }

pub fn tracks_of(stop: Stop) -> List<Track> {
  claim result.size == stop.round.rhythms.parts().size

  // Until a mark is locked in, there's nothing to see but the preview's strikes.
  claim every track in result {
    if not stop.is_locked() {
      track.ribbon is none
        and track.period is none
        and track.strikes.all(tick => tick <= preview_end)
    }
  }

  stop.round.rhythms.parts().map(((part, rhythm)) => track_of(part, rhythm, stop))
}

fn track_of(part: Part, rhythm: Rhythm, stop: Stop) -> Track {
  claim every tick in result.strikes { tick <= stop.tick() and rhythm.strikes_at(tick) }
  claim every tick in 0..=timeline_end {
    if tick <= stop.tick() and rhythm.strikes_at(tick) { result.strikes.has(tick) }
  }

  claim (result.ribbon is not none) == stop.is_locked()
  claim (result.period is not none) == (stop.guess() is not none)

  Track {
    part,
    strikes: rhythm.strikes_until(min(stop.tick(), timeline_end)),
    ribbon: if stop.is_locked() { rhythm } else { none },
    // With the periods in hand, the game would be a sum.
    period: if stop.phase == :revealed { rhythm.period } else { none },
  }
}
