// Which earlier instructions a stretch of code relies on, and why running just those is enough.
// This is a step in the proofs of `stages`.
import ../canvas { Brush }
import ../program { Instruction }
import ../stages { brush_color, brush_shape, output }
import ../definitions/meaning { State, Turn, between, first_state, one_more_step }

pub spec fn reads(instruction: Instruction, place: Int) -> Bool {
  match instruction {
    :constant(_, _) | :begin(_, _) | :scatter(_, _) | :noise(_, _) | :repeat(_) => false
    :absolute(_, a) | :square_root(_, a) | :floor(_, a) | :sine(_, a) => place == a
    :add(_, a, b) | :subtract(_, a, b) | :multiply(_, a, b) | :minimum(_, a, b) | :brush(a, b) =>
      place == a or place == b
    :multiply_add(_, a, b, c) | :ramp(_, a, b, c) | :mix(_, a, b, c) | :color(a, b, c) =>
      place == a or place == b or place == c
    :stroke(x, y, dx, dy) => place == x
      or place == y
      or place == dx
      or place == dy
      or place == brush_color
      or place == brush_shape
  }
}

spec fn agree_on(a: State, b: State, place: Int) -> Bool {
  if 0 <= place < 256 { return identical(a.r[place], b.r[place]) }
  if place == brush_color { return identical(a.brush.color, b.brush.color) }
  identical(a.brush.radius, b.brush.radius) and identical(a.brush.opacity, b.brush.opacity)
}

// The instruction does the same in either turn.
pub spec fn is_alike_in(instruction: Instruction, a: Turn, b: Turn) -> Bool {
  if instruction is :begin(_, _) { return identical(a.stretch, b.stretch) }
  instruction is not :scatter(_, _) | :noise(_, _) or a.countdown == b.countdown
}

proof fn writes_only_output(state: State, instruction: Instruction, turn: Turn, place: Int) {
  require 0 <= place <= brush_shape, output(instruction) != place
  claim agree_on(state.step(instruction, turn), state, place)
}

proof fn reads_only_inputs(
  a: State,
  b: State,
  instruction: Instruction,
  a_turn: Turn,
  b_turn: Turn,
) {
  require every place in 0..=brush_shape {
    if reads(instruction, place) { agree_on(a, b, place) }
  }

  require is_alike_in(instruction, a_turn, b_turn)
  claim if output(instruction) is some(place) {
    agree_on(a.step(instruction, a_turn), b.step(instruction, b_turn), place)
  }

  claim identical(a.made(instruction), b.made(instruction))

  if instruction is :stroke(x, y, dx, dy) {
    prove agree_on(a, b, brush_color), agree_on(a, b, brush_shape)
  }
}

// A program's code, of which `start..end` is a stage's body.
pub spec data Source { code: List<Instruction>, start: Int, end: Int }

pub spec fn Source.is_valid(self) -> Bool { 0 <= @start <= @end <= @code.size }

// The body relies on what the place holds just before this address.
pub spec fn Source.needs(self, at: Int, place: Int) -> Bool {
  decreases @code.size - at

  if not (0 <= at < @end <= @code.size) { return false }
  if at >= @start or (output(@code[at]) is some(written) and @needs(at + 1, written)) {
    reads(@code[at], place) or (output(@code[at]) != place and @needs(at + 1, place))
  } else {
    @needs(at + 1, place)
  }
}

// The instruction at this address is in the body or its setup.
pub spec fn Source.keeps(self, at: Int) -> Bool {
  0 <= at < @end <= @code.size
    and (at >= @start or (output(@code[at]) is some(written) and @needs(at + 1, written)))
}

// The instructions that are kept from before this address.
pub spec fn Source.slice(self, at: Int) -> [Instruction] {
  if at <= 0 { return [] }
  if @keeps(at - 1) { @slice(at - 1) + [@code[at - 1]] } else { @slice(at - 1) }
}

// Sets each of the first `n` registers to 0, if it's read before it's written.
pub spec fn Source.zeroing(self, n: Int) -> [Instruction] {
  if not (0 < n <= 256) { return [] }
  if @needs(0, n - 1) {
    @zeroing(n - 1) + [Instruction.constant(u8(n - 1), 0.0)]
  } else {
    @zeroing(n - 1)
  }
}

pub spec fn Source.agree(self, at: Int, a: State, b: State) -> Bool {
  opaque
  every place in 0..=brush_shape {
    if @needs(at, place) { agree_on(a, b, place) }
  }
}

// The state that the slice leaves on a new machine.
pub spec fn Source.prepared(self, at: Int, stretch: F32) -> State {
  first_state().after(@slice(at), Turn { stretch, countdown: 0 })
}

pub spec fn Source.is_ready(self, at: Int, state: State, stretch: F32) -> Bool {
  @agree(at, state, @prepared(at, stretch))
}

// The setup doesn't use the countdown.
pub spec fn Source.is_steady(self) -> Bool {
  every at in 0..@start {
    if @keeps(at) { @code[at] is not :scatter(_, _) | :noise(_, _) }
  }
}

// The body doesn't write anything that it relies on.
pub spec fn Source.can_repeat(self) -> Bool {
  @is_valid() and every at in @start..@end {
    if output(@code[at]) is some(place) { not @needs(@start, place) }
  }
}

proof fn kept_step(source: Source, at: Int, a: State, b: State, a_turn: Turn, b_turn: Turn) {
  require source.keeps(at) and is_alike_in(source.code[at], a_turn, b_turn), source.agree(at, a, b)
  claim source.agree(at + 1, a.step(source.code[at], a_turn), b.step(source.code[at], b_turn))
  claim identical(a.made(source.code[at]), b.made(source.code[at]))

  instruction = source.code[at]
  reads_only_inputs(a, b, instruction, a_turn, b_turn)
  prove every place in 0..=brush_shape {
    if source.needs(at + 1, place) {
      agree_on(a.step(instruction, a_turn), b.step(instruction, b_turn), place)
    }
  } by {
    if output(instruction) != place {
      writes_only_output(a, instruction, a_turn, place)
      writes_only_output(b, instruction, b_turn, place)
    }
  }
}

proof fn dropped_step(source: Source, at: Int, a: State, b: State, turn: Turn) {
  require source.is_valid(), 0 <= at < source.end, not source.keeps(at), source.agree(at, a, b)
  claim source.agree(at + 1, a.step(source.code[at], turn), b)
}

// Running all of the earlier code leaves what the slice does.
pub proof fn stays_ready(
  source: Source,
  from: Int,
  to: Int,
  state: State,
  turn: Turn,
  stretch: F32,
) {
  require source.is_valid(),
    source.is_steady(),
    0 <= from <= to <= source.start,
    source.is_ready(from, state, stretch)
  require identical(turn.stretch, stretch)
    or every at in from..to { not (source.keeps(at) and source.code[at] is :begin(_, _)) }
  claim source.is_ready(to, state.after(between(source.code, from, to), turn), stretch)

  if from == to { return }
  at = to - 1
  stays_ready(source, from, at, state, turn, stretch)
  now = state.after(between(source.code, from, at), turn)
  if source.keeps(at) {
    kept_step(source, at, now, source.prepared(at, stretch), turn, Turn { stretch, countdown: 0 })
  } else {
    dropped_step(source, at, now, source.prepared(at, stretch), turn)
  }
}

// Nothing changes across code that's all dropped, so it doesn't matter how often that runs.
pub proof fn ready_across(source: Source, from: Int, to: Int, state: State, stretch: F32) {
  require source.is_valid(),
    0 <= from <= to <= source.start,
    every at in from..to { not source.keeps(at) }
  claim source.is_ready(from, state, stretch) == source.is_ready(to, state, stretch)

  if from == to { return }
  ready_across(source, from, to - 1, state, stretch)
}

proof fn zeroes(source: Source, n: Int, state: State, turn: Turn) {
  require 0 <= n <= 256

  spec now = state.after(source.zeroing(n), turn)
  claim identical(now.brush, state.brush)
  claim every place in 0..n {
    if source.needs(0, place) { identical(now.r[place], 0.0) }
  }

  if n > 0 { zeroes(source, n - 1, state, turn) }
}

// The setup works whatever other stages left in the registers.
pub proof fn setup_prepares(source: Source, at: Int, state: State, turn: Turn) {
  require source.is_valid(),
    source.is_steady(),
    0 <= at <= source.start,
    identical(state.brush, Brush {})
  claim source.is_ready(at, state.after(source.zeroing(256) + source.slice(at), turn), turn.stretch)

  if at == 0 {
    zeroes(source, 256, state, turn)
    return
  }

  setup_prepares(source, at - 1, state, turn)
  earlier = source.zeroing(256) + source.slice(at - 1)
  if source.keeps(at - 1) {
    kept_step(
      source,
      at - 1,
      state.after(earlier, turn),
      source.prepared(at - 1, turn.stretch),
      turn,
      Turn { stretch: turn.stretch, countdown: 0 },
    )
  }
}

// Two states that agree on what the body needs make the same strokes.
pub proof fn same_strokes(source: Source, to: Int, a: State, b: State, turn: Turn) {
  require source.is_valid(), source.start <= to <= source.end, source.agree(source.start, a, b)

  spec code = between(source.code, source.start, to)
  claim source.agree(to, a.after(code, turn), b.after(code, turn))
  claim identical(a.dabs(code, turn), b.dabs(code, turn))

  if to == source.start { return }
  same_strokes(source, to - 1, a, b, turn)
  earlier = between(source.code, source.start, to - 1)
  kept_step(source, to - 1, a.after(earlier, turn), b.after(earlier, turn), turn, turn)
}

// An iteration leaves what the next one needs.
pub proof fn leaves_needs(source: Source, to: Int, a: State, b: State, turn: Turn) {
  require source.can_repeat(), source.start <= to <= source.end, source.agree(source.start, a, b)
  claim source.agree(source.start, a.after(between(source.code, source.start, to), turn), b)

  if to == source.start { return }
  leaves_needs(source, to - 1, a, b, turn)
  one_more_step(a, source.code, source.start, to - 1, turn)
  now = a.after(between(source.code, source.start, to - 1), turn)
  unfold source.agree(source.start, now, b)
}
