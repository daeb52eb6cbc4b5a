import random
import ./builder
import ./canvas { Canvas }
import ./limits { Limit }
import ./machine { Painting }
import ./program { Count, Plan }

// Each loop also has a `begin` and a `repeat`.
fn fur_and_eyes() -> Program {
  builder.build((edit studio) => {
    studio.repeat("fur", 2000, 1, (edit b, _) => for _ in 0..9 { _ = b.noise() })
    studio.repeat("eyes", 4, 1, (edit b, _) => { _ = b.noise() })
  })
}

// A sitting of `fur_and_eyes` that kept this much of the fur, and all of the eyes.
fn sitting_of(fur: Count, damage: Damage) -> Sitting {
  plan = Plan { kept: [fur, 4] }
  painting = Painting { picture: Canvas().dry(), executed: fur_and_eyes().price(plan) }
  Sitting { painting, plan, damage, trial_count: 7 }
}

fn piece_of(fee: Fee, limit: Limit?, fur: Count, damage: Damage) -> Piece {
  Piece { fee, limit, sitting: sitting_of(fur, damage) }
}

test "a cut-price receipt" {
  program = fur_and_eyes()
  var sitting = sitting_of(499, 61_440 * 51 * 51)

  // The caption gives what ran, and not the plan's price of 5,000.
  sitting.painting.executed = 4998

  expect caption("Tom", 0.05, program, sitting)
    == "Tom, for $0.05 (full price $0.21)\n4,998 of 20,010 instructions, 20.0% damage, 7 trial paintings."
  expect loop_bars(program, sitting)
    == "fur       #####...............    499 of 2,000\neyes      ####################      4 of 4"
}

test "a lone limit has a third line, even when it's paid in full" {
  expect words("Tom", fur_and_eyes(), [piece_of(0.21, 0.0, 2000, 0)], false) == """
    Tom, for $0.21 (full price $0.21)
    Paid in full: all 20,010 instructions.
    This is the cheapest cat within 0.0% damage.
    """
}

test "several pieces get a heading, a line each and one table" {
  pieces = [
    piece_of(10.00, none, 2000, 0),
    piece_of(0.20, none, 1999, 1),
    piece_of(0.05, 20.5, 499, 61_440 * 51 * 51),
    piece_of(0.21, 0.0, 2000, 0),
  ]

  list = """
    Tom (full price $0.21, 20,010 instructions)
    1. $10.00: paid in full.
    2. $0.20: 20,000 instructions, under 0.1% damage.
    3. $0.05: 5,000 instructions, 20.0% damage, the cheapest within 20.5%.
    4. $0.21: paid in full, the cheapest within 0.0%.
    """
  expect words("Tom", fur_and_eyes(), pieces, false) == list
  expect words("Tom", fur_and_eyes(), pieces, true) == """
    {list}
                  1.     2.     3.     4.
    fur        2,000  1,999    499  2,000 of 2,000
    eyes           4      4      4      4 of 4
    """
}

fn labels_from_third(offers: List<Fee>, width: Width) -> Text {
  labels(offers.map(fee => piece_of(fee, none, 2000, 0)), 3, width)
}

test labels_from_third {
  [1.62], 20              => "3. $1.62, 0% damage"
  [1.62, 10.00, 1.62], 19 => "3. $1.62, 0% damage  4. $10.00            5. $1.62, 0% damage"
  [10.00, 1.62], 9        => "3. $10.00  4. $1.62"
  [10.00, 1.62, 10.00], 8 => "3         4. $1.62  5"
  [1.62, 1.62], 1         => "3  4"
}

fn second_label(limit: Limit?, damage: Damage, width: Width) -> Text {
  labels([piece_of(1.62, limit, 499, damage)], 2, width)
}

// A damage of 99,878 is just under 0.5%, and 2,496,960 is exactly 2.5%.
test second_label {
  none, 0, 20                    => "2. $1.62, 0% damage"
  none, 1, 20                    => "2. $1.62, <1% damage"
  none, 1, 19                    => "2. $1.62"
  none, 99_878, 20               => "2. $1.62, <1% damage"
  none, 99_879, 20               => "2. $1.62, 1% damage"
  none, 2_496_959, 20            => "2. $1.62, 2% damage"
  none, 2_496_960, 19            => "2. $1.62, 3% damage"
  none, 2_496_960, 18            => "2. $1.62"
  none, 2_496_960, 8             => "2. $1.62"
  none, 2_496_960, 7             => "2"
  none, picture.worst_damage, 21 => "2. $1.62, 100% damage"
  50.0, 2_496_960, 160           => "2. $1.62, 3% damage"
}

// Returns what the caption of a cut-price sitting says of its damage.
fn stated_damage(damage: Damage) -> Text {
  text = caption("Tom", 0.01, fur_and_eyes(), sitting_of(1, damage))
  text.split_text(", ").first_where(part => part.ends_with(" damage")) else panic("it's not said")
}

// An error of 0.05% in every channel would be a damage of 998.8.
test stated_damage {
  0                    => "0.0% damage"
  1                    => "under 0.1% damage"
  998                  => "under 0.1% damage"
  999                  => "0.1% damage"
  picture.worst_damage => "100.0% damage"
}

// Rounds the root mean square error to tenths of a percent, in whole numbers only.
fn model_tenths(damage: Damage) -> Int {
  twentieths = (2000 * 2000 * damage / (160 * 128 * 3 * 255 * 255)).isqrt()
  (twentieths + 1) / 2
}

test "damage of any size is stated to the nearest tenth, but never rounded away" (seed: u32) {
  var rng = random.new(seed)
  for bits in 0..32 {
    damage = 1 + rng.below(picture.worst_damage >> bits)
    tenths = model_tenths(damage)
    figure = if tenths == 0 { "under 0.1" } else { "{tenths / 10}.{tenths % 10}" }
    expect stated_damage(damage) == "{figure}% damage"
  }
}
