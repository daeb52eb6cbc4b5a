// The bytecode interpreter.
part proofs/machine

import ./canvas { Brush, Canvas, Color, Stroke, within_unit }
import ./picture { Picture }
import ./program { Plan, Program, after_loops, repeated_work, work_grows }
import ./definitions/meaning {
  Run, State, Turn, between, is_painting, one_more_step, outside, past_loops, turn_of,
}

pub data Painting { picture: Picture, executed: Size }
pub data OutOfFuel {}

// Runs the program on a bare canvas. It fails rather than run more than `fuel` instructions.
pub simd fn run(program: Program, plan: Plan, fuel: Size) -> Painting fails OutOfFuel {
  require plan.kept.size == program.loops.size
  claim if succeeds { result.executed <= fuel }

  // A plan runs exactly its price.
  claim if succeeds { result.executed == program.work(plan) }
  claim fails == (fuel < program.work(plan))
  claim if succeeds { is_painting(result.picture, program, plan) }
  claim never panics
  claim terminates

  var canvas = Canvas(), brush = Brush {}, r = [F32(0); 256]
  var next: Size = 0, executed: Size = 0, countdown: u32 = 0
  spec var finished = 0  // the number of loops that are behind it
  while next < program.code.size {
    spec at = Position { finished, next, countdown }

    invariant at.is_valid(program, plan) and executed == at.executed(program, plan)
    invariant identical(State { r, brush }, at.so_far(program, plan).state)
    invariant identical(canvas.dabs, at.so_far(program, plan).dabs)
    decreases fuel - executed

    spec was = Position { finished, next, countdown }
    proof step_is_counted(program, plan, was)
    proof step_is_meant(program, plan, was)
    if executed >= fuel { fail OutOfFuel {} }
    instruction = program.code[next]
    executed += 1
    next += 1
    match instruction {
      :constant(to, value) => r[to] = value
      :begin(to, id) => {
        countdown = u32(plan.kept[id] - 1)
        r[to] = F32(program.loops[id].count) / F32(plan.kept[id])
      }
      :scatter(to, step) => r[to] = to_fraction(countdown *% step +% 0x8000_0000)
      :noise(to, salt) => r[to] = 2.0 * to_fraction(hash(countdown, salt)) - 1.0
      :add(to, a, b) => r[to] = r[a] + r[b]
      :subtract(to, a, b) => r[to] = r[a] - r[b]
      :multiply(to, a, b) => r[to] = r[a] * r[b]
      :multiply_add(to, a, b, c) => r[to] = r[a] * r[b] + r[c]
      :ramp(to, a, b, c) => r[to] = within_unit(r[a] * r[b] + r[c])
      :mix(to, a, b, c) => r[to] = r[a] + (r[b] - r[a]) * r[c]
      :minimum(to, a, b) => r[to] = if r[a] < r[b] { r[a] } else { r[b] }
      :absolute(to, a) => r[to] = r[a].abs()
      :square_root(to, a) => r[to] = r[a].sqrt()
      :floor(to, a) => r[to] = r[a].floor()
      :sine(to, a) => r[to] = sine(r[a])
      :color(red, green, blue) => brush.color = Color {
        red: r[red],
        green: r[green],
        blue: r[blue],
      }
      :brush(radius, opacity) => (brush.radius, brush.opacity) = (r[radius], r[opacity])
      :stroke(x, y, dx, dy) =>
        canvas.paint(brush, Stroke { x: r[x], y: r[y], dx: r[dx], dy: r[dy] })
      :repeat(start) => if countdown > 0 {
        countdown -= 1
        next = start
      } else {
        spec finished += 1
      }
    }

    prove Position { finished, next, countdown } == was.following(program, plan)
  }

  Painting { picture: canvas.dry(), executed }
}

// Reads the top 24 bits as a number that's at least 0 and less than 1.
pub inline fn to_fraction(bits: u32) -> F32 { F32(bits >> 8) / 16_777_216.0 }

pub inline fn hash(countdown: u32, salt: u32) -> u32 {
  first = (countdown +% salt *% 0x9e37_79b9) *% 0x85eb_ca6b
  second = (first ^ (first >> 15)) *% 0xc2b2_ae35
  (second ^ (second >> 13)) *% 0x27d4_eb2f
}

// Fits a parabola to each half wave, and then corrects it with its own square.
pub inline fn sine(turns: F32) -> F32 {
  phase = turns - (turns + 0.5).floor()
  parabola = phase * (8.0 - 16.0 * phase.abs())
  parabola * (0.775 + 0.225 * parabola.abs())
}
