// Which strokes a program makes, and in what order. This defines what the claims mean, and never
// runs. Both the plain machine and the fast painter are proved to match it.
import ../canvas { Brush, Color, Stroke, within_unit }
import ../machine { hash, sine, to_fraction }
import ../picture { Picture }
import ../program { Change, Count, Instruction, Plan, Program, Register, after_loops }
import ./dabs { Dab, distance, one_picture, shows }

// The picture is the one that the plan paints.
pub spec fn is_painting(picture: Picture, program: Program, plan: Plan) -> Bool {
  shows(picture, all_dabs(program, plan))
}

// There's only one such picture.
pub proof fn one_painting(program: Program, plan: Plan) {
  claim every a: Picture {
    every b: Picture {
      if is_painting(a, program, plan) and is_painting(b, program, plan) { a == b }
    }
  } by {
    one_picture(a, b, all_dabs(program, plan))
  }
}

// How far the plan's picture is from the full portrait.
pub spec fn damage_of(program: Program, plan: Plan) -> Int {
  distance(all_dabs(program, program.full_plan()), all_dabs(program, plan))
}

// The damage that a change adds, which can be less than none.
pub spec fn harm_of(program: Program, plan: Plan, change: Change) -> Int {
  if change.loop_id >= plan.kept.size { return 0 }
  damage_of(program, plan.after(change)) - damage_of(program, plan)
}

pub spec fn all_dabs(program: Program, plan: Plan) -> [Dab] {
  opaque
  n = program.loops.size
  past_loops(program, plan, n)
    .then(between(program.code, after_loops(program.loops, n), program.code.size), outside()).dabs
}

pub spec data State { r: [F32; 256], brush: Brush }

pub spec fn first_state() -> State { State { r: [F32(0); 256], brush: Brush {} } }

// All that an instruction can tell about the iteration that it's in.
pub spec data Turn { stretch: F32, countdown: u32 }

// The iteration that follows the first `done`, when `kept` of a loop's `count` are run.
pub spec fn turn_of(count: Count, kept: Count, done: Int) -> Turn {
  Turn {
    stretch: F32(count) / F32(kept),
    countdown: if 0 <= done < kept { u32(kept - 1 - done) } else { 0 },
  }
}

pub spec fn outside() -> Turn { turn_of(1, 1, 0) }

pub spec fn State.step(self, instruction: Instruction, turn: Turn) -> State {
  var r = @r, brush = @brush
  match instruction {
    :constant(to, value) => r[to] = value
    :begin(to, _) => r[to] = turn.stretch
    :scatter(to, step) => r[to] = to_fraction(turn.countdown *% step +% 0x8000_0000)
    :noise(to, salt) => r[to] = 2.0 * to_fraction(hash(turn.countdown, salt)) - 1.0
    :add(to, a, b) => r[to] = r[a] + r[b]
    :subtract(to, a, b) => r[to] = r[a] - r[b]
    :multiply(to, a, b) => r[to] = r[a] * r[b]
    :multiply_add(to, a, b, c) => r[to] = r[a] * r[b] + r[c]
    :ramp(to, a, b, c) => r[to] = within_unit(r[a] * r[b] + r[c])
    :mix(to, a, b, c) => r[to] = r[a] + (r[b] - r[a]) * r[c]
    :minimum(to, a, b) => r[to] = if r[a] < r[b] { r[a] } else { r[b] }
    :absolute(to, a) => r[to] = r[a].abs()
    :square_root(to, a) => r[to] = r[a].sqrt()
    :floor(to, a) => r[to] = r[a].floor()
    :sine(to, a) => r[to] = sine(r[a])
    :color(red, green, blue) => brush.color = Color { red: r[red], green: r[green], blue: r[blue] }
    :brush(radius, opacity) => (brush.radius, brush.opacity) = (r[radius], r[opacity])
    :stroke(_, _, _, _) | :repeat(_) => {}
  }

  State { r, brush }
}

// The stroke that an instruction makes, if it makes one.
pub spec fn State.made(self, instruction: Instruction) -> [Dab] {
  :stroke(x, y, dx, dy) = instruction else return []
  [@dab(x, y, dx, dy)]
}

pub spec fn State.dab(self, x: Register, y: Register, dx: Register, dy: Register) -> Dab {
  Dab { brush: @brush, stroke: Stroke { x: @r[x], y: @r[y], dx: @r[dx], dy: @r[dy] } }
}

// The state after some code that has no jumps.
pub spec fn State.after(self, code: [Instruction], turn: Turn) -> State {
  if code.size == 0 { return self }
  @after(code[..code.size - 1], turn).step(code[code.size - 1], turn)
}

// The strokes that such code makes.
pub spec fn State.dabs(self, code: [Instruction], turn: Turn) -> [Dab] {
  if code.size == 0 { return [] }
  earlier = code[..code.size - 1]
  @dabs(earlier, turn) + @after(earlier, turn).made(code[code.size - 1])
}

// A run that has got part of the way through a program.
pub spec data Run { state: State, dabs: List<Dab> }

pub spec fn Run.then(self, code: [Instruction], turn: Turn) -> Run {
  Run { state: @state.after(code, turn), dabs: @dabs + @state.dabs(code, turn) }
}

// Adds the first `done` iterations of a loop.
pub spec fn Run.looped(self, body: [Instruction], count: Count, kept: Count, done: Int) -> Run {
  if done <= 0 { return self }
  @looped(body, count, kept, done - 1).then(body, turn_of(count, kept, done - 1))
}

// Adds the code from the end of the previous loop to the first iteration of this one.
pub spec fn Run.entered(self, program: Program, id: Int, kept: Count) -> Run {
  each = program.loops.get(id) else return self
  @then(between(program.code, after_loops(program.loops, id), each.begin), outside())
    .then(between(program.code, each.begin, each.start), turn_of(each.count, kept, 0))
}

// The run up to the end of the first `n` loops.
pub spec fn past_loops(program: Program, plan: Plan, n: Int) -> Run {
  if n <= 0 or n > program.loops.size or n > plan.kept.size {
    return Run { state: first_state(), dabs: [] }
  }

  (each, kept) = (program.loops[n - 1], plan.kept[n - 1])
  past_loops(program, plan, n - 1)
    .entered(program, n - 1, kept)
    .looped(between(program.code, each.start, each.end()), each.count, kept, kept)
}

pub spec fn between(code: [Instruction], from: Int, to: Int) -> [Instruction] {
  if 0 <= from <= to <= code.size { code[from..to] } else { [] }
}

pub proof fn one_more_step(state: State, code: [Instruction], from: Int, at: Int, turn: Turn) {
  require 0 <= from <= at < code.size

  spec (shorter, longer) = (between(code, from, at), between(code, from, at + 1))
  claim identical(state.after(longer, turn), state.after(shorter, turn).step(code[at], turn))
  claim identical(
    state.dabs(longer, turn),
    state.dabs(shorter, turn) + state.after(shorter, turn).made(code[at]),
  )
}
