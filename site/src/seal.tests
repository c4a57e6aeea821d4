import ./route { deal }

test "a seal reads back as its mark" (route: Route, light: Light, mark: HiddenTick) {
  written = write_seal(seal(route, light, mark))
  expect read_seal(written) is some(sealed) and unseal(route, light, sealed) == mark
}

test "a seal with one wrong digit is no mark's" {
  for mark in 161..=480 {
    written = write_seal(seal(7, :alder, mark))
    for at in 0..4 {
      for digit in 0..16 {
        changed = "{written[..at]}{digit.hex(1)}{written[at + 1..]}"
        sealed = read_seal(changed) else panic("{changed} is four digits")
        expect changed == written or unseal(7, :alder, sealed) is none
      }
    }
  }
}

test "a seal is just four hex digits" {
  expect read_seal("00ff") == 255 and write_seal(255) == "00ff"
  for digits in ["", "0ff", "000ff", "+0ff", " 0ff", "0xff", "00é"] {
    expect read_seal(digits) is none
  }
}

// Nobody could learn from other links what an exact mark's seal says of the meeting.
test "exact marks at the same tick have unrelated seals on other routes and at other lights" {
  var seals = List<Seal>()
  for route in 1..=2000 {
    for light in Light.all {
      if deal(route, light).meeting == 290 { seals.push(seal(route, light, 290)) }
    }
  }

  expect seals.size >= 50 and Set.of(seals).size == seals.size
  for bit in 0..16 {
    ones = seals.count(sealed => (Int(sealed) >> bit) % 2 == 1)
    expect seals.size / 4 < ones < seals.size * 3 / 4
  }

  expect Set.of(Light.all.map(light => seal(7, light, 290))).size == 7
}

test "the seals in links that have been sent still stand for the same marks" {
  expect unseal(7, :alder, 0x01dd) == 300 and unseal(99999, :orchard, 0xdc47) == 300
}
