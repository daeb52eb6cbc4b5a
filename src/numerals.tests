// Draws numbers and ways to write them, for the tests of fees and limits.
import random { Rng }

// Returns a number of thousandths. It's at or beside 0, 100 or the largest fee, or has any size up
// to 37 digits, and it has either sign.
pub fn thousandths(edit rng: Rng) -> i128 {
  var size = [i128(0), 100_000, 92_233_720_368_547_758_070][rng.below(3)]
  if rng.below(2) == 0 {
    size += (rng.below(5) - 2) * [1, 10, 100][rng.below(3)]
  } else {
    size = 0
    for _ in 0..rng.below(36) { size = 10 * size + rng.below(10) }
    size *= [1, 10, 100][rng.below(3)]
  }

  if rng.below(4) == 0 { -size } else { size }
}

// Writes a number of thousandths, perhaps with a plus, spare zeros or an exponent.
pub fn spelling(thousandths: i128, edit rng: Rng) -> Text {
  sign = if thousandths < 0 {
    "-"
  } else {
    ["", "+", "-"][rng.below(if thousandths == 0 { 3 } else { 2 })]
  }

  spare = [0, 1, 40, 2000][rng.below(4)]
  digits = "{thousandths.abs()}".pad_start([3, 4, 60][rng.below(3)], '0') + "0".repeat(spare)
  has_exponent = rng.below(2) == 0
  places = if has_exponent { rng.below(digits.size + 1) } else { spare + 3 }
  point = digits.size - places
  number = "{sign}{digits[..point]}{if places == 0 { "" } else { "." }}{digits[point..]}"
  if not has_exponent { return number }

  exponent = places - spare - 3
  "{number}e{if exponent < 0 { "-" } else { "" }}{exponent.abs().zero_pad(1 + rng.below(5))}"
}
