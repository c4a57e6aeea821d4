test "a name is trimmed, and cut to 20 whole characters" {
  expect tidy_name(" Ann ") == "Ann" and tidy_name("\u{a0}\t\u{3000}") == ""
  expect tidy_name("   ABCDEFGHIJKLMNOPQRSTUVWXYZ") == "ABCDEFGHIJKLMNOPQRST"
  expect tidy_name("ABCDEFGHIJKLMNOPQRS UVW") == "ABCDEFGHIJKLMNOPQRS"
  for character in ["é", "e\u{301}", "🐕", "🇳🇴", "👩🏽‍❤️‍💋‍👨🏿"] {
    expect tidy_name(character.repeat(21)) == character.repeat(20)
  }

  expect tidy_name("e" + "\u{301}".repeat(1_000_000)).size <= 1000
}

// Spaces, accents, joiners and halves of flags are where one character ends or doesn't.
const pieces: List<Text> = [" ", "a", "\u{301}", "\u{200d}", "🇳", "🐕", "\r", "\n", "\u{feff}", "&"]

test "a name that has been tidied is a challenge's as it stands" (picks: [u8; 40], rest: Text) {
  name = tidy_name(picks.map(pick => pieces[Int(pick) % pieces.size]).join("") + rest)
  expect tidy_name(name) == name and unicode.grapheme_count(name) <= 20
}

test "a link has the name only if there is one, and escapes it" {
  points: List<Points> = [100, 0, 62, 62, 94, 96, 8]
  expect Challenge { route: 7, name: "", points }.query() == "route=7&beat=100-0-62-62-94-96-8"
  expect Challenge { route: 7, name: "Zoë & Al#", points }.query()
    == "route=7&from=Zo%C3%AB+%26+Al%23&beat=100-0-62-62-94-96-8"
}
