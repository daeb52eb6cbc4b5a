import random
import ./builder
import ./cats { Cat }
import ./doodles
import ./portrait

fn run(program: Program, plan: Plan, fuel: Size) -> Painting fails OutOfFuel {
  var painter = Painter(program)
  painter.run(plan, fuel)
}

test "any program is painted as the plain machine paints it" (seed: u32, is_odd: Bool) {
  set_time_limit(120s)
  var rng = random.new(seed)
  program = doodles.program(edit rng, is_odd)
  plan = doodles.plan(edit rng, program)
  plain = machine.run(program, plan, 1_000_000)
  expect run(program, plan, plain.executed) == plain
  if plain.executed > 0 {
    expect run(program, plan, plain.executed - 1) fails OutOfFuel {}
  }
}

test "each cat is painted as the plain machine paints it, without its help" {
  set_time_limit(120s)
  program = portrait.program_for(each(Cat.all))
  split = stages.split(program) else panic("a cat can't be split")
  plan = each(program.full_plan(), program.cheapest_plan())
  var painter = Painter(program)
  expect painter.paint(split, plan) == machine.run(program, plan, 1_000_000)
}

test "absurd strokes and paint are painted as the plain machine paints them" {
  absurd = each(0.0, -1.0, 1.0e-25, 600.0, 1.0e20, F64.infinity(), F64.nan())
  var numbers = [10.0, 3.0, 0.5, 9.25, 9.5, 4.0, 1.0]
  numbers[each(0..numbers.size)] = absurd
  [red, radius, opacity, x, y, dx, dy] = numbers
  program = builder.build((edit b) => {
    b.color(red, 0.0, 0.0)
    b.brush(radius, opacity)
    b.stroke(x, y, dx, dy)
  })

  expect run(program, program.full_plan(), 99) == machine.run(program, program.full_plan(), 99)
}
