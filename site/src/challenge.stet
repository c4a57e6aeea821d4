// A driver's points and mark at each of a route's lights, for a friend to race against. It has no
// rounds and its marks are sealed, so it gives no meeting away.
import json { Json }
import unicode
import url
import ./round { HiddenTick, Round }
import ./route { Light, Route }
import ./score { Guess, Points }
import ./seal { Seal, read_seal, seal, unseal, write_seal }
import ./trip { Trip, light_count }

const longest_name = 20

// One letter can carry any number of accents, so without this a link could fill the storage. The
// longest emoji takes 35 bytes.
const most_name_bytes = 1000

// The cut may come after a space, so it's trimmed again.
pub fn tidy_name(typed: Str) -> Text {
  start = unicode.trim(typed).first_bytes(most_name_bytes)
  unicode.trim(unicode.first_graphemes(start, longest_name))
}

// The name is empty if the driver gave none. A seal is none if it couldn't be read, or if the
// challenge is from before links had marks.
pub data Challenge { route: Route, name: Text, points: List<Points>, seals: [Seal?; 7] = [none; 7] }
  where name == tidy_name(name) and is_scorecard(points)

pub Challenge is Json

fn is_scorecard(points: [Points]) -> Bool {
  claim result == (points.size == 7 and every scored in points { scored % 2 == 0 })

  points.size == light_count and points.all(scored => scored % 2 == 0)
}

pub fn Challenge.to_beat(finished: Trip, typed_name: Str) -> Challenge {
  proved require finished.guesses().size == 7
  claim result.route == finished.route and result.points == finished.points()
  claim every i, guess in finished.guesses() {
    result.seals[i] == seal(finished.route, Light.all[i], guess.mark)
  }

  (route, guesses) = (finished.route, finished.guesses())
  var seals: [Seal?; 7] = [none; 7]
  for i, guess in guesses {
    invariant every j in 0..i { seals[j] == seal(route, Light.all[j], guesses[j].mark) }

    seals[i] = seal(route, Light.all[i], guess.mark)
  }

  Challenge { route, name: tidy_name(typed_name), points: finished.points(), seals }
}

// Takes a link's `from`, `beat` and `marks`, and returns none if `beat` is damaged.
pub fn Challenge.read(route: Route, from: Str, beat: Str, marks: Str) -> Challenge? {
  claim if result is some(challenge) { challenge.route == route }

  var points = List<Points>()
  for number in beat.split('-') { points.push(try Points.of(try number.parse_digits(10))) }
  if not is_scorecard(points) { return none }

  var seals: [Seal?; 7] = [none; 7]
  for i, digits in marks.split('-') {
    if i == light_count { break }
    seals[i] = read_seal(digits)
  }

  Challenge { route, name: tidy_name(from), points, seals }
}

pub fn Challenge.sender(self) -> Text {
  if @name.is_empty() { "Your friend" } else { @name }
}

pub fn Challenge.total(self) -> Int { @points.sum(scored => Int(scored)) }

// The driver's mark at a light that has this round, unless it wouldn't score their points there.
pub fn Challenge.mark_at(self, light: Light, round: Round) -> HiddenTick? {
  spec sent = if @seals[Int(light)] is some(sealed) { unseal(@route, light, sealed) } else { none }
  spec is_right = sent is some(mark) and Guess { round, mark }.points() == @points[Int(light)]
  claim if is_right { result == sent } else { result is none }

  mark = try unseal(@route, light, try @seals[Int(light)])
  if Guess { round, mark }.points() == @points[Int(light)] { mark } else { none }
}

// The part of a link that follows the `?`.
pub fn Challenge.query(self) -> Text {
  var query = "route={@route}"
  if not @name.is_empty() { url.add_param(edit query, "from", @name) }
  url.add_param(edit query, "beat", @points.map(scored => "{scored}").join("-"))
  marks = @seals.map(sealed => sealed.map(write_seal) else "")
  url.add_param(edit query, "marks", marks.join("-"))
  query
}
