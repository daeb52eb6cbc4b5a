// Limits on damage, and the search for the lowest fee that keeps within one.
import decimal { Unbounded }
import parallel
import ./fees { Dollars, Fee }
import ./picture { Damage, worst_damage }
import ./program { Program }
import ./sitting { commission }

pub type Percent = Decimal(1)
pub type Limit = Percent where 0 <= it <= 100

pub table BadLimit | message: LogLine {
  malformed        | "--within has to be a number with at most 1 decimal place"
  out_of_range     | "--within: has to be from 0 to 100"
}

pub fn parse(text: Str) -> Limit fails BadLimit {
  amount = Unbounded.read(text) else fail BadLimit.malformed
  if amount.is_negative or amount.compare(Unbounded.of_int(100)) > 0 { fail BadLimit.out_of_range }
  amount.to<Percent>() else fail BadLimit.malformed
}

// A percentage is a root mean square, so squaring the limit compares them with no rounding.
pub fn is_within(damage: Damage, limit: Limit) -> Bool {
  claim if limit == 0 { result == (damage == 0) }
  claim if limit == 100 { result }

  damage * 1000 * 1000 <= limit.units * limit.units * worst_damage
}

// Returns the damage of a fee's usual painting, or none if the fee is declined.
pub fn damage_for(program: Program, cents: Size) -> Damage? {
  done = commission(program, Dollars.units(cents)) catch _ { return none }
  done.damage
}

// The damage for each number of cents that's been tried, from 0. An order's limits share one, so
// that no fee is tried twice.
pub type Survey { pub readonly program: read Program, damages: List<Damage?> }
  claim every cents, damage in @damages { damage == damage_for(@program, cents) }

pub fn Survey.new(program: Program) -> Survey {
  claim identical(result.program, program)

  Survey { program, damages: [] }
}

// A higher fee can give more damage, so every fee has to be tried, from the lowest up.
pub fn Survey.lowest_fee(edit self, limit: Limit) -> Fee {
  claim damage_for(@program, result.units) is some(damage) and is_within(damage, limit)
  claim every cents in 0..result.units {
    if damage_for(@program, cents) is some(damage) { not is_within(damage, limit) }
  }

  claim identical(@program, old @program)

  full_fee = fees.cost(@program.full_price())
  for cents in 0..=full_fee.units {
    if cents == @damages.size { @try_more_fees() }
    if @damages[cents] is some(damage) and is_within(damage, limit) { return Dollars.units(cents) }
  }

  never  // The full price buys the full portrait, which is within any limit.
}

// Several sittings at once keep the cores busier than one can.
const batch_size = 8

fn Survey.try_more_fees(edit self) {
  first = @damages.size
  more = parallel.filled_by(batch_size, at => damage_for(@program, first + at))
  @damages.append(more)
}
