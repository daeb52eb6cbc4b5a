// Generated drawing programs, for comparing the fast code with the plain code.
import random { Rng }
import ./builder { Builder, Value }
import ./program { Plan, Program }

// Returns a program of up to three loops, whose strokes overlap. With `is_odd`, some of them may
// use a brush that other code left, or paint that's out of bounds.
pub fn program(edit rng: Rng, is_odd: Bool = false) -> Program {
  builder.build((edit studio) => {
    for id in 0..rng.below(4) {
      count = 1 + rng.below(70)
      studio.repeat("loop {id}", count, 1 + rng.below(count) / 8, (edit b, stretch) => {
        var values = [stretch, b.scatter(), b.noise()] + List<Value>()
        for _ in 0..rng.below(10) { values.push(any_arithmetic(edit b, edit rng, values)) }
        for _ in 0..rng.below(3) { any_stroke(edit b, edit rng, values, is_odd) }
      })

      if rng.below(3) == 0 {
        values = [studio.constant(rng.float()), studio.constant(rng.float())]
        any_stroke(edit studio, edit rng, values, is_odd)
      }
    }
  })
}

pub fn plan(edit rng: Rng, doodle: Program) -> Plan {
  Plan { kept: doodle.loops.map(each => 1 + rng.below(each.count)) }
}

fn pick(edit rng: Rng, values: [Value]) -> Value { values[rng.below(values.size)] }

// A square root may be NaN.
fn any_arithmetic(edit b: Builder, edit rng: Rng, values: [Value]) -> Value {
  x = pick(edit rng, values)
  y = pick(edit rng, values)
  z = pick(edit rng, values)
  match rng.below(12) {
    0 => b.add(x, y)
    1 => b.subtract(x, y)
    2 => b.multiply(x, y)
    3 => b.multiply_add(x, y, z)
    4 => b.mix(x, y, z)
    5 => b.minimum(x, y)
    6 => b.absolute(x)
    7 => b.square_root(x)
    8 => b.floor(x)
    9 => b.sine(x)
    10 => b.scatter_pair().1
    else => b.noise()
  }
}

// Returns a number that's usually from `low` to `high`, and always is if it's `bounded`.
fn spread(
  edit b: Builder,
  edit rng: Rng,
  values: [Value],
  low: F64,
  high: F64,
  bounded: Bool,
) -> Value {
  value = pick(edit rng, values)
  b.mix(low, high, if bounded { b.ramp(value, -0.5, 1.0) } else { value })
}

// The strokes are in one of two corners, and run off the canvas there.
fn any_stroke(edit b: Builder, edit rng: Rng, values: [Value], is_odd: Bool) {
  if not is_odd or rng.below(6) > 0 {
    bounded = not is_odd or rng.below(3) > 0
    red = spread(edit b, edit rng, values, -128.0, 384.0, bounded)
    green = spread(edit b, edit rng, values, 250.0, 10.0, bounded)
    b.color(red, green, F64(rng.below(256)))

    radius = spread(edit b, edit rng, values, 0.5, 3.0, false)
    b.brush(b.minimum(radius, 6.0), spread(edit b, edit rng, values, 0.0, 1.0, bounded))
  }

  (left, top) = if rng.below(4) > 0 { (4.0, 4.0) } else { (140.0, 115.0) }
  x = spread(edit b, edit rng, values, left, left + 20.0, false)
  y = spread(edit b, edit rng, values, top, top + 13.0, false)
  dx = spread(edit b, edit rng, values, -3.0, 6.0, true)
  dy = spread(edit b, edit rng, values, 0.0, 2.0, false)
  b.stroke(x, y, dx, dy)
}
