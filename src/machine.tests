import math { tau }
import ./program { Count, Instruction, Loop }

// Runs the code with 200, 12 and 0.25 in registers 1, 2 and 3. The only way out of the machine is
// the canvas, so this paints with register 0 and reads it back.
fn result_of(code: List<Instruction>) -> u8 {
  before: List<Instruction> = [:constant(1, 200.0), :constant(2, 12.0), :constant(3, 0.25)]
  after: List<Instruction> = [:color(0, 0, 0), :stroke(9, 9, 2, 9)]
  program = Program.of(before + code + after, []) else panic("the code has a loop")
  painting = run(program, program.full_plan(), 100) catch _ { panic("the code is short") }
  painting.picture.pixel(0, 0).red
}

test result_of {
  [:constant(0, 7.0)]                                => 7
  [:add(0, 1, 2)]                                    => 212
  [:subtract(0, 1, 2)]                               => 188
  [:multiply(0, 1, 3)]                               => 50
  [:multiply_add(0, 1, 3, 2)]                        => 62
  [:ramp(0, 3, 3, 3), :multiply(0, 0, 2)]            => 4
  [:ramp(0, 1, 3, 3), :multiply(0, 0, 2)]            => 12
  [:constant(4, -1.0), :ramp(0, 3, 3, 4), :multiply_add(0, 0, 2, 1)] => 200
  [:mix(0, 2, 1, 3)]                                 => 59
  [:minimum(0, 1, 2)]                                => 12
  [:minimum(0, 2, 1)]                                => 12
  [:subtract(0, 2, 1), :absolute(0, 0)]              => 188
  [:square_root(0, 3), :multiply(0, 0, 1)]           => 100
  [:constant(0, -0.25), :floor(0, 0), :add(0, 0, 2)] => 11
  [:sine(0, 3), :multiply(0, 0, 1)]                  => 200
  [:scatter(0, 123), :multiply(0, 0, 1)]             => 100
}

test "the sine is within 0.002 of the true one" {
  for step in -2000..2000 {
    turns = F32(step) / 1000.0
    expect (F64(sine(turns)) - (F64(turns) * tau).sin()).abs() < 0.002
  }
}

test "noise is spread evenly, and two salts have nothing in common" {
  var cells = [0; 16]
  for iteration in u32(0)..16_000 {
    cells[(hash(iteration, 1) >> 30) * 4 + (hash(iteration, 2) >> 30)] += 1
  }

  expect cells.all(count => 880 < count < 1120)
}

// Paints a dot at x = 4, 0, 12 and 8 in turn, in a gray that's ten times the loop's stretch.
fn dots() -> Program {
  Program.of(
    [
      :constant(1, 16.0),
      :constant(2, 10.0),
      :constant(3, 1.0),
      :begin(4, 0),
      :multiply(4, 4, 2),
      :color(4, 4, 4),
      :scatter(5, 0x4000_0000),
      :multiply(5, 5, 1),
      :stroke(5, 0, 3, 0),
      :repeat(6),
    ],
    [Loop { name: "dots", count: 4, fewest: 1, begin: 3, start: 6, size: 4 }],
  ) else panic("the loop is misplaced")
}

fn grays(kept: Count) -> List<u8> {
  painting = run(dots(), Plan { kept: [kept] }, 100) catch _ { panic("the code is short") }
  [4, 0, 12, 8].map(x => painting.picture.pixel(x, 0).red)
}

test grays {
  4 => [10, 10, 10, 10]
  3 => [232, 13, 13, 13]
  1 => [232, 232, 232, 40]
}

test "a plan runs on exactly its price in fuel, and on no less" {
  kept = each(1..=4)
  plan = Plan { kept: [kept] }
  price = dots().price(plan)
  expect price == 6 + 4 * kept
  expect run(dots(), plan, price).executed == price
  expect run(dots(), plan, price - 1) fails OutOfFuel {}
}
