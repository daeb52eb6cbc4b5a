import random
import ./builder
import ./numerals

test "a limit keeps its value, however it's written" (seed: u32) {
  var rng = random.new(seed)
  tenths = rng.below(1001)
  expect parse(numerals.spelling(100 * tenths, edit rng)).units == tenths
}

// An error of 20% in every channel is 51 levels, and 5% would be a damage of 9,987,840.
test is_within {
  0, 0.0                     => true
  1, 0.0                     => false
  1, 0.1                     => true
  9_987_840, 5.0             => true
  9_987_841, 5.0             => false
  61_440 * 51 * 51, 20.0     => true
  61_440 * 51 * 51 + 1, 20.0 => false
  worst_damage, 99.9         => false
  worst_damage, 100.0        => true
}

// Returns the tightest limit that a damage is within, going by the caption's percentage.
fn tightest_limit(damage: Damage) -> Limit {
  tenths = (10.0 * picture.damage_percent(damage)).ceil().to_int() else panic("it's at most 1,000")
  Percent.units(tenths)
}

test "damage that would round down to a limit isn't within it" (seed: u32) {
  var rng = random.new(seed)
  for bits in 0..32 {
    damage = 1 + rng.below(worst_damage >> bits)
    limit = tightest_limit(damage)
    expect is_within(damage, limit) and not is_within(damage, limit - 0.1)
  }
}

// Two loops of blots that paint over each other, for about 20 cents. An iteration costs so much
// that the damage jumps about from one fee to the next.
fn blots() -> Program {
  builder.build((edit studio) => {
    for gray in [0.0, 255.0] {
      studio.repeat("blots", 50, 4, (edit b, stretch) => {
        for _ in 0..190 { _ = b.noise() }
        b.color(gray, gray, gray)
        b.brush(b.multiply(b.square_root(stretch), 3.0), 1.0)
        b.stroke(b.multiply(b.scatter(), 60.0), b.multiply(b.scatter(), 30.0), 2.0, 0.0)
      })
    }
  })
}

test "a limit gets the lowest fee that's within it, whatever was asked before" {
  program = blots()
  full_fee = fees.cost(program.full_price())
  offers = List.filled_by(full_fee.units + 1, cents => cents).filter_map(cents => {
    done = commission(program, Dollars.units(cents)) catch _ { return none }
    (Dollars.units(cents), tightest_limit(done.damage))
  })

  // Some fees are declined, and some do worse than a lower one.
  expect offers[0].0 == 0.02
  expect any at in 1..offers.size { offers[at].1 > offers[at - 1].1 }

  var survey = Survey(program)
  tenths = List.filled_by(1001, units => units)
  for limit in each(tenths, tenths.reversed()).map(units => Percent.units(units)) {
    expect survey.lowest_fee(limit) == offers.first_where(offer => offer.1 <= limit)?.0
  }

  expect survey.lowest_fee(0) == full_fee
}
