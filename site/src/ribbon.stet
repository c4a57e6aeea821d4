// A rhythm's ribbon: a row of arches, each of which comes to a point on a strike. Across, one unit
// is one tick, and the ground is at y = 0.
import ./rhythm { Part, Rhythm }
import ./round { timeline_end }

// Each rhythm has a height as well as a color, so that they can be told apart when they coincide.
pub table height_of(part: Part) -> Int {
  :wipers => 90
  :signal => 64
  :dog    => 40
}

// How thick an arch is at its top.
const thickness = 16

// The path runs a little past both ends of the timeline, so whoever draws it has to clip it.
pub fn outline(part: Part, rhythm: Rhythm) -> Text {
  height = height_of(part)
  landings = rhythm.strikes_until(timeline_end + rhythm.period)
  landings.map(landing => arch(landing - rhythm.period, landing, height)).join(" ")
}

// A quadratic curve rises half as far as its control point does.
fn arch(from: Int, to: Int, height: Int) -> Text {
  middle = F64(from + to) / 2.0
  "M {from} 0 Q {middle} {-2 * height} {to} 0 Q {middle} {-2 * (height - thickness)} {from} 0"
}
