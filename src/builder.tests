import ./machine
import ./program { Plan }

test "what doesn't vary is moved ahead of the loop, and a number is loaded once" {
  program = build((edit outer) => {
    outer.repeat("dots", 8, 2, (edit b, stretch) => {
      x = b.multiply(b.scatter(), 9.0)
      b.stroke(x, 9.0, b.square_root(stretch), 9.0)
    })
  })

  expect program.code == [
    :begin(0, 0),
    :constant(2, 9.0),
    :square_root(4, 0),
    :scatter(1, 0x9e37_79b9),
    :multiply(3, 1, 2),
    :stroke(3, 2, 4, 2),
    :repeat(3),
  ]
  expect program.loops == [Loop { name: "dots", count: 8, fewest: 2, begin: 0, start: 3, size: 4 }]
}

// Each loop takes over 200 registers, and paints one pixel with the sum of its numbers.
fn two_crowded_loops() -> Program {
  build((edit outer) => {
    start = outer.constant(1.0)
    for x in [0.0, 4.0] {
      outer.repeat("sum", 50, 1, (edit b, _) => {
        var sum = b.add(start, x)
        for _ in 0..200 { sum = b.add(sum, 1.0) }
        b.color(sum, 0.0, 0.0)
        b.stroke(x, 0.0, 1.0, 0.0)
      })
    }
  })
}

test "a loop reuses the last one's registers, and keeps the values from outside" {
  program = two_crowded_loops()
  picture = machine.run(program, program.full_plan(), 99_999).picture
  expect picture.pixel(0, 0).red == 201 and picture.pixel(4, 0).red == 205
}

test "a built program runs as many instructions as its price says" (first: u8, second: u8) {
  program = two_crowded_loops()
  plan = Plan { kept: [Int(first) % 50 + 1, Int(second) % 50 + 1] }
  expect machine.run(program, plan, 99_999).executed == program.price(plan)
}

fn ramped(n: F64, zero_at: F64, one_at: F64) -> u8 {
  program = build((edit b) => {
    b.color(b.mix(100.0, 200.0, b.ramp(b.constant(n), zero_at, one_at)), 0.0, 0.0)
    b.stroke(0.0, 0.0, 1.0, 0.0)
  })

  painting = machine.run(program, program.full_plan(), 99) catch _ { panic("the code is short") }
  painting.picture.pixel(0, 0).red
}

test ramped {
  1.0, 2.0, 6.0 => 100
  3.0, 2.0, 6.0 => 125
  9.0, 2.0, 6.0 => 200
  3.0, 6.0, 2.0 => 175
}
