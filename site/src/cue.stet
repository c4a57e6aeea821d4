// Which sounds a change to a stop calls for.
import ./rhythm { Part }
import ./round { timeline_end }
import ./stop { Stop }

pub type Cue = strike(Part) | fog | green

spec fn has_just_struck(part: Part, before: Stop, after: Stop) -> Bool {
  any running in after.round.rhythms.parts() {
    running.0 == part
      and any tick in before.tick() + 1..=after.tick() { running.1.strikes_at(tick) }
  }
}

// A rhythm sounds once however many of its strikes went by, so a skipped wait isn't a clatter. They
// all fall silent at the end of the timeline, so that the result can be read in peace.
pub fn between(before: Stop, after: Stop) -> List<Cue> {
  claim result.has(:fog) == (before.phase != :marking and after.phase == :marking)
  claim result.has(:green) == (before.phase != :revealed and after.phase == :revealed)

  // A strike is heard only as the clock passes it, so nothing sounds while the fog holds it still.
  claim every cue in result {
    if cue is :strike(part) { has_just_struck(part, before, after) }
  }

  // No rhythm goes unheard.
  claim every running in after.round.rhythms.parts() {
    every tick in before.tick() + 1..=min(after.tick(), timeline_end) {
      if running.1.strikes_at(tick) { result.has(:strike(running.0)) }
    }
  }

  var cues = List<Cue>()
  for (part, rhythm) in after.round.rhythms.parts() {
    strikes = rhythm.strikes_until(min(after.tick(), timeline_end))
    if strikes.any(tick => tick > before.tick()) { cues.push(:strike(part)) }
  }

  if after.phase != before.phase and after.phase == :marking { cues.push(:fog) }
  if after.phase != before.phase and after.phase == :revealed { cues.push(:green) }
  cues
}
