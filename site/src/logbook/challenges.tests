test "a saved challenge's seals that can't be read are left out, and the others are kept" {
  (saved, seals): (Text, [Seal?; 7]) = each(
    (`[1,2,3,4,5,6,7,8]`, [1, 2, 3, 4, 5, 6, 7]),
    (`[1,"x",65536,-1,5.5,6]`, [1, none, none, none, none, 6, none]),
    (`"x"`, [none; 7]),
    (`null`, [none; 7]),
  )
  text = `{"route":7,"name":"Ann","points":[2,2,2,2,2,2,2],"seals":`
    + saved
    + `,"opened_at":"1970-01-01T00:00:05.000Z"}`
  challenge = Challenge { route: 7, name: "Ann", points: [2, 2, 2, 2, 2, 2, 2], seals }
  expect without_damaged_seals(text)
    == Opening { challenge: Flat(challenge), opened_at: Moment.epoch() + 5s }
  expect without_damaged_seals(text.replace("[2,", "[3,")) is none
}
