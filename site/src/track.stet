// What the timeline may show of each rhythm.
import ./rhythm { Part, Period, Rhythm }
import ./round { preview_end, timeline_end }
import ./stop { Stop }

pub data Track { key part: Part, strikes: List<Int>, ribbon: Rhythm?, period: Period? }

// The track has all of this rhythm's strikes so far, and its ribbon and period once they're due.
spec fn shows(track: Track, part: Part, rhythm: Rhythm, stop: Stop) -> Bool {
  has_only_strikes = every tick in track.strikes { tick <= stop.tick() and rhythm.strikes_at(tick) }
  has_every_strike = every tick in 0..=timeline_end {
    if tick <= stop.tick() and rhythm.strikes_at(tick) { track.strikes.has(tick) }
  }

  track.part == part
    and has_only_strikes
    and has_every_strike
    and (if stop.is_locked() { track.ribbon == rhythm } else { track.ribbon is none })
    and (if stop.guess() is none { track.period is none } else { track.period == rhythm.period })
}

pub fn tracks_of(stop: Stop) -> List<Track> {
  claim result.size == stop.round.rhythms.parts().size
  claim every i, running in stop.round.rhythms.parts() {
    shows(result[i], running.0, running.1, stop)
  }

  // Until a mark is locked in, there's nothing to see but the preview's strikes.
  claim every track in result {
    if not stop.is_locked() {
      track.ribbon is none
        and track.period is none
        and track.strikes.all(tick => tick <= preview_end)
    }
  }

  stop.round.rhythms.parts().map(((part, rhythm)) => track_of(part, rhythm, stop))
}

fn track_of(part: Part, rhythm: Rhythm, stop: Stop) -> Track {
  claim shows(result, part, rhythm, stop)

  Track {
    part,
    strikes: rhythm.strikes_until(min(stop.tick(), timeline_end)),
    ribbon: if stop.is_locked() { rhythm } else { none },
    // With the periods in hand, the game would be a sum.
    period: if stop.phase == :revealed { rhythm.period } else { none },
  }
}
