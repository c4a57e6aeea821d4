// Which sounds a change to a stop calls for.
import ./rhythm { Part }
import ./round { timeline_end }
import ./stop { Stop }

pub type Cue = strike(Part) | fog | green

// A rhythm sounds once however many of its strikes went by, so a skipped wait isn't a clatter. They
// all fall silent at the end of the timeline, so that the result can be read in peace.
pub fn between(before: Stop, after: Stop) -> List<Cue> {
  var cues = List<Cue>()
  for (part, rhythm) in after.round.rhythms.parts() {
    latest = rhythm.strikes_until(min(after.tick(), timeline_end)).last() else continue
    if latest > before.tick() { cues.push(:strike(part)) }
  }

  if after.phase != before.phase and after.phase == :marking { cues.push(:fog) }
  if after.phase != before.phase and after.phase == :revealed { cues.push(:green) }
  cues
}
