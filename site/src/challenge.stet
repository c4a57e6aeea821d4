// A driver's points at each of a route's lights, for a friend to race against. It has no marks and
// no rounds, so it can't give a meeting away.
import unicode
import url
import ./route { Route }
import ./score { Points }
import ./trip { light_count }

const longest_name = 20

// One letter can carry any number of accents, so without this a link could fill the storage. The
// longest emoji takes 35 bytes.
const most_name_bytes = 1000

// The cut may come after a space, so it's trimmed again.
pub fn tidy_name(typed: Str) -> Text {
  start = unicode.trim(typed).first_bytes(most_name_bytes)
  unicode.trim(unicode.first_graphemes(start, longest_name))
}

// The name is empty if the driver gave none.
pub data Challenge { route: Route, name: Text, points: List<Points> }
  where name == tidy_name(name) and is_scorecard(points)

fn is_scorecard(points: [Points]) -> Bool {
  points.size == light_count and points.all(scored => scored % 2 == 0)
}

// The part of a link that follows the `?`.
pub fn Challenge.query(self) -> Text {
  var query = "route={@route}"
  if not @name.is_empty() { url.add_param(edit query, "from", @name) }
  url.add_param(edit query, "beat", @points.map(scored => "{scored}").join("-"))
  query
}
