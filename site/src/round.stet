// A round is a set of rhythms that's fit to be played.
import ./rhythm { Rhythms, ticks_per_second }

// The player watches from tick 0 to the end of the preview, and the fog hides the rest.
pub const preview_end = 8 * ticks_per_second
pub const timeline_end = 24 * ticks_per_second

// A tick that's after the preview and within the timeline. Both a meeting and a mark have to be
// one.
pub type HiddenTick = Int where preview_end < it <= timeline_end

// Only this file can make a Round, so whatever the page plays has these properties.
pub type Round { pub readonly rhythms: Rhythms, pub readonly meeting: HiddenTick }
  claim @rhythms.meet_at(@meeting)
  claim every tick in 0..@meeting { not @rhythms.meet_at(tick) }

// Returns none if the rhythms meet during the preview, or don't meet within the timeline.
pub fn Round.from(rhythms: Rhythms) -> Round? {
  spec meets_in_preview = any tick in 0..=preview_end { rhythms.meet_at(tick) }
  spec meets_on_timeline = any tick in 0..=timeline_end { rhythms.meet_at(tick) }
  claim (result is not none) == (meets_on_timeline and not meets_in_preview)
  claim if result is some(round) { round.rhythms == rhythms }

  for tick in 0..=timeline_end {
    if rhythms.meet_at(tick) { return Round { rhythms, meeting: try HiddenTick.of(tick) } }
  }

  none
}

// The ticks from the fog to the meeting.
pub fn Round.wait(self) -> Int {
  claim result >= 1 and preview_end + result == @meeting

  @meeting - preview_end
}
