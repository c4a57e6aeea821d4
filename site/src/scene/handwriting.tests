test "everything that's written on the glass has strokes of its own" {
  paths = write("0123456789.swhen?").map(letter => letter.path)
  expect Set.of(paths).size == 17 and not paths.has("")
}

expect write("1.5").map(letter => letter.left) == [-101, -17, 17]
