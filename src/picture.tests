fn flat(level: u8) -> Picture { Picture { planes: List.filled(3 * width * height, level) } }

test "black is as far as can be from white" {
  expect damage(flat(0), flat(255)) == 61_440 * 65_025
  expect damage_percent(damage(flat(255), flat(0))) == 100.0
}

test "a change to any one channel counts, by its square" (at: u16, before: u8, after: u8) {
  var other = flat(before)
  other.planes[Int(at) % other.planes.size] = after
  expect damage(flat(before), other) == (Int(after) - before).pow(2)
}
