fn flat(level: u8) -> Picture { Picture { planes: List.filled(3 * width * height, level) } }

test "black is as far as can be from white" {
  expect damage(flat(0), flat(255)) == 61_440 * 65_025
  expect damage_percent(damage(flat(255), flat(0))) == 100.0
}

test "a change to any one channel counts, by its square" (at: u16, before: u8, after: u8) {
  var other = flat(before)
  other.planes[Int(at) % other.planes.size] = after
  expect damage(flat(before), other) == (Int(after) - before).pow(2)
}

// An error of 0.5% in every channel would be a damage of 99,878.4, and 2.5% is exactly 2,496,960.
test whole_percent {
  0                => 0
  99_878           => 0
  99_879           => 1
  2_496_959        => 2
  2_496_960        => 3
  61_440 * 51 * 51 => 20
  worst_damage     => 100
}

test "the whole percent steps up where the caption's unrounded percentage passes each half" {
  for percent in 1..=100 {
    half = F64(percent) - 0.5
    step = (F64(worst_damage) * (half / 100.0).powi(2)).to_int() else panic("it's a damage")
    expect damage_percent(step - 1) < half and whole_percent(step - 1) == percent - 1
    expect damage_percent(step + 2) > half and whole_percent(step + 2) == percent
  }
}
