test "a ribbon's arches run from strike to strike, and cover the whole timeline" {
  path = outline(:signal, Rhythm { period: 45, offset: 20 })
  expect path.starts_with("M -25 0 Q -2.5 -128 20 0 Q -2.5 -96 -25 0 M 20 0 Q 42.5 -128 65 0 ")
  expect path.ends_with("M 470 0 Q 492.5 -128 515 0 Q 492.5 -96 470 0")
}
