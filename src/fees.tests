import random
import ./numerals

test "a fee keeps its value, however it's written" (seed: u32) {
  var rng = random.new(seed)
  amount = numerals.thousandths(edit rng)
  text = numerals.spelling(amount, edit rng)
  if 0 <= amount <= 92_233_720_368_547_758_070 and amount % 10 == 0 {
    expect parse(text).units == amount / 10
  }
}
