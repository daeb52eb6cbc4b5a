// Fees, and the exchange rate between money and work.
import decimal { Unbounded }

pub type Dollars = Decimal(2)
pub type Fee = Dollars where it >= 0

const largest = Dollars.units(Int.max_value())

pub table BadFee | message: LogLine {
  malformed      | "FEE has to be a number with at most 2 decimal places"
  negative       | "FEE: can't be negative"
  too_large      | "FEE is too large, and can be at most {largest}"
}

// The number is read at any size, since `Dollars.read` doesn't say why one won't fit.
pub fn parse(text: Str) -> Fee fails BadFee {
  amount = Unbounded.read(text) else fail BadFee.malformed
  if amount.is_negative { fail BadFee.negative }
  if amount.compare(Unbounded.of(largest)) > 0 { fail BadFee.too_large }
  amount.to<Dollars>() else fail BadFee.malformed
}

const instructions_per_cent = 1000

// Returns how many of a job's instructions the fee pays for.
pub fn covered(fee: Fee, instructions: Size) -> Size {
  if fee >= cost(instructions) { instructions } else { fee.units * instructions_per_cent }
}

// Returns the smallest fee that pays for all of the instructions.
pub fn cost(instructions: Size) -> Fee {
  claim 1000 * (result.units - 1) < instructions <= 1000 * result.units

  Dollars.units(instructions.ceil_div(instructions_per_cent))
}

test covered {
  0.00, 1500                      => 0
  0.01, 1500                      => 1000
  0.02, 1500                      => 1500
  90_000_000_000_000_000.00, 1500 => 1500
}

test cost {
  0    => 0.00
  1000 => 0.01
  1001 => 0.02
}
