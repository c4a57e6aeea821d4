import ./opening { Opening }

test "a name is trimmed, and cut to 20 whole characters" {
  expect tidy_name(" Ann ") == "Ann" and tidy_name("\u{a0}\t\u{3000}") == ""
  expect tidy_name("   ABCDEFGHIJKLMNOPQRSTUVWXYZ") == "ABCDEFGHIJKLMNOPQRST"
  expect tidy_name("ABCDEFGHIJKLMNOPQRS UVW") == "ABCDEFGHIJKLMNOPQRS"
  for character in ["é", "e\u{301}", "🐕", "🇳🇴", "👩🏽‍❤️‍💋‍👨🏿"] {
    expect tidy_name(character.repeat(21)) == character.repeat(20)
  }

  expect tidy_name("e" + "\u{301}".repeat(1_000_000)).size <= 1000
}

// Spaces, accents, joiners and halves of flags are where one character ends or doesn't.
const pieces: List<Text> = [" ", "a", "\u{301}", "\u{200d}", "🇳", "🐕", "\r", "\n", "\u{feff}", "&"]

test "a name that has been tidied is a challenge's as it stands" (picks: [u8; 40], rest: Text) {
  name = tidy_name(picks.map(pick => pieces[Int(pick) % pieces.size]).join("") + rest)
  expect tidy_name(name) == name and unicode.grapheme_count(name) <= 20
}

test "a link has the name only if there is one, and escapes it" {
  points: List<Points> = [100, 0, 62, 62, 94, 96, 8]
  nameless = Challenge { route: 7, name: "", points, seals: [0, 1, 2, 3, 4, 255, 65535] }
  lights = "beat=100-0-62-62-94-96-8&marks=0000-0001-0002-0003-0004-00ff-ffff"
  expect nameless.query() == "route=7&{lights}"
  expect Challenge { ..nameless, name: "Zoë & Al#" }.query()
    == "route=7&from=Zo%C3%AB+%26+Al%23&{lights}"
}

test "a link reads back as the challenge that made it" (
  route: Route,
  typed: Text,
  halves: [u8; 7],
  seals: [Seal?; 7],
) {
  points: List<Points> = halves.map(half => Int(half) % 51 * 2)
  sent = Challenge { route, name: tidy_name(typed), points, seals }
  query = sent.query()
  (from, beat) = (url.find_param(query, "from") else "", url.find_param(query, "beat") else "")
  expect url.find_param(query, "route") == "{route}" and query.lines().size == 1
  expect Challenge.read(route, from, beat, url.find_param(query, "marks") else "") == sent

  saved = opening.opened(sent, Clock.now(), none)
  expect json.try_decode<Opening>(json.encode(saved))?.challenge.value == sent
}

test "each of a link's seven numbers has to be even, and from 0 to 100" {
  (light, number) = (each(0..7), each(-2..=104))
  beat = List.filled_by(7, i => if i == light { "{number}" } else { "50" }).join("-")
  is_good = 0 <= number <= 100 and number % 2 == 0
  expect Challenge.read(7, "", beat, "")?.total() == if is_good { some(300 + number) } else { none }
}

test "a link has to have just seven plain numbers" {
  for last in [
    "",
    "-",
    "-2-2",
    "-2-",
    "--2",
    "-2.",
    "-2.0",
    "-+2",
    "- 2",
    "-x",
    "-{"8".repeat(30)}",
  ] {
    expect Challenge.read(7, "Ann", "2-2-2-2-2-2{last}", "") is none
  }
}

test "a link's marks that can't be read are left out, and the others are kept" {
  (marks, seals): (Text, [Seal?; 7]) = each(
    ("", [none; 7]),
    ("0001-0002-000", [1, 2, none, none, none, none, none]),
    ("0001--zzzz-00004-🐕-0006-0007", [1, none, none, none, none, 6, 7]),
    ("0001-".repeat(100_000), [1; 7]),
  )
  expect Challenge.read(7, "Ann", "2-2-2-2-2-2-2", marks)
    == Challenge { route: 7, name: "Ann", points: [2, 2, 2, 2, 2, 2, 2], seals }
}
