// Letters as a finger draws them on a fogged window. Each is an SVG path that stands 110 high.

pub data Letter { path: Text, left: Int }

table strokes(letter: Char) -> Str {
  '0'  => "M 34 2 C -6 2 -8 108 28 110 C 66 110 68 6 30 6"
  '1'  => "M 12 24 Q 26 14 36 0 Q 32 56 32 110"
  '2'  => "M 4 26 C 8 -8 60 -6 54 32 C 50 60 14 84 2 108 Q 32 104 60 108"
  '3'  => "M 6 16 C 30 -14 78 22 24 50 C 84 56 56 136 2 98"
  '4'  => "M 26 0 Q 16 42 0 72 Q 32 70 62 70 M 46 26 Q 44 70 42 110"
  '5'  => "M 56 2 Q 34 4 12 3 L 6 48 C 76 24 72 136 2 100"
  '6'  => "M 48 2 C -4 18 -10 110 30 110 C 68 108 66 34 6 66"
  '7'  => "M 2 6 Q 30 2 58 3 Q 32 52 20 110"
  '8'  => "M 32 50 C -16 26 14 -4 34 2 C 70 10 54 38 28 52 C -14 78 2 112 30 110 C 64 108 70 70 32 50"
  '9'  => "M 54 14 C 14 -26 -24 56 24 56 Q 48 54 54 18 Q 56 70 40 110"
  '.'  => "M 4 106 l 2 2"
  's'  => "M 46 56 C 14 36 -6 70 24 78 C 60 88 42 124 4 104"
  'w'  => "M -4 50 Q 0 90 12 110 Q 24 94 30 68 Q 36 96 48 110 Q 62 84 64 48"
  'h'  => "M 10 -4 Q 6 56 6 110 C 14 36 58 30 54 110"
  'e'  => "M 6 82 C 76 80 48 30 18 54 C -12 84 12 130 54 100"
  'n'  => "M 6 50 Q 8 80 6 110 C 14 32 58 34 54 110"
  '?'  => "M 6 22 C 16 -14 72 2 50 38 C 42 52 28 54 28 78 M 27 106 l 2 2"
  else => ""
}

fn room_for(letter: Char) -> Int {
  if letter is '.' | ' ' { 34 } else { 84 }
}

// Lays out a line so that its middle is at x = 0.
pub fn write(line: Str) -> List<Letter> {
  var letters = List<Letter>(), left = 0
  for letter in line.chars {
    letters.push(Letter { path: strokes(letter), left })
    left += room_for(letter)
  }

  for edit letter in letters { letter.left -= left / 2 }
  letters
}
