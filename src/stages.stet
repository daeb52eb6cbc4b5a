// Splits a program into stages that can be painted apart from each other. That lets the painter run
// many iterations at once, and try a cut by repainting just one loop.
part proofs/stages

import bitset { BitSet }
import ./canvas { Brush }
import ./program {
  Change, Count, Instruction, Loop, LoopId, Plan, Program, Register, after_loops, repeated_work,
}
import ./definitions/dabs { Dab }
import ./definitions/meaning { Run, State, Turn, all_dabs, between, outside, past_loops, turn_of }
import ./proofs/slicing {
  Source, leaves_needs, reads, ready_across, same_strokes, setup_prepares, stays_ready,
}

// A program with more stages than this is still painted, but its trials aren't measured in layers.
// `sheaf` has a bit for each stage in a 16-bit mask, `rounding`'s bounds are for a stack no higher,
// and a pool could run out of slots.
pub const most_stages = 16

// A loop, or a run of code between loops that has strokes. A stage's strokes depend on nothing in
// the plan but its own loop's count, and no iteration uses what another computed.
pub type Stage {
  pub readonly loop_id: LoopId?,
  pub readonly count: Count,              // its iterations when none are skipped
  pub readonly setup: List<Instruction>,  // the earlier instructions that the body relies on
  pub readonly body: List<Instruction>,   // one iteration, without its `repeat`
  source: ProofOnly<Source>,
}
  claim @source.is_valid(), @source.is_steady(), @loop_id is none or @source.can_repeat()
  claim identical(@setup, @source.zeroing(256) + @source.slice(@source.start))
  claim identical(@body, between(@source.code, @source.start, @source.end))
  claim has_no_jumps(@setup), has_no_jumps(@body)

pub spec fn has_no_jumps(code: [Instruction]) -> Bool {
  every instruction in code { instruction is not :repeat(_) }
}

pub fn Stage.kept(self, plan: Plan) -> Count {
  if @loop_id is some(id) { plan.kept[id] } else { 1 }
}

pub fn Stage.stretch(self, kept: Count) -> F32 { F32(@count) / F32(kept) }

// Returns the number of instructions in an iteration, including its `repeat`.
pub fn Stage.size(self) -> Int { @body.size + 1 }

// The number of times that a plan has a stage run, for claims.
pub spec fn Stage.iterations(self, plan: Plan) -> Count {
  if @loop_id is some(id) and id < plan.kept.size { plan.kept[id] } else { 1 }
}

// The instructions that the stages run after their first iterations.
pub spec fn repeated_in(stages: [Stage], plan: Plan) -> Int {
  stages.sum(stage => (stage.iterations(plan) - 1) * (stage.body.size + 1))
}

pub fn Stage.is_for(self, change: Change) -> Bool { @loop_id is some(id) and id == change.loop_id }

// The state has all that the body relies on, as the setup leaves it.
pub spec fn Stage.is_ready(self, state: State, kept: Count) -> Bool {
  @source.is_ready(@source.start, state, @stretch(kept))
}

// The strokes of the first `done` iterations, when `kept` are run.
pub spec fn Stage.dabs(self, kept: Count, done: Int) -> [Dab] {
  if done <= 0 { return [] }
  prepared = @source.prepared(@source.start, @stretch(kept))
  @dabs(kept, done - 1) + prepared.dabs(@body, turn_of(@count, kept, done - 1))
}

// The strokes of each stage in turn.
pub spec fn dabs_of(stages: [Stage], plan: Plan) -> [Dab] {
  last = stages.last() else return []
  dabs_of(stages[..stages.size - 1], plan) + last.dabs(last.iterations(plan), last.iterations(plan))
}

pub proof fn setup_makes_ready(stage: Stage, kept: Count, state: State, turn: Turn) {
  require identical(state.brush, Brush {}), identical(turn.stretch, stage.stretch(kept))
  claim stage.is_ready(state.after(stage.setup, turn), kept)

  setup_prepares(stage.source, stage.source.start, state, turn)
}

pub proof fn one_more_iteration(stage: Stage, kept: Count, done: Int, state: State) {
  require stage.is_ready(state, kept), done >= 0

  spec turn = turn_of(stage.count, kept, done)
  claim identical(stage.dabs(kept, done + 1), stage.dabs(kept, done) + state.dabs(stage.body, turn))
  claim if stage.loop_id is not none { stage.is_ready(state.after(stage.body, turn), kept) }

  prepared = stage.source.prepared(stage.source.start, stage.stretch(kept))
  same_strokes(stage.source, stage.source.end, state, prepared, turn)
  if stage.loop_id is not none {
    leaves_needs(stage.source, stage.source.end, state, prepared, turn)
  }
}

// On any plan, the stages run as many instructions as the program does, and make the same strokes.
pub spec fn is_split_of(stages: [Stage], program: Program) -> Bool {
  are_within(stages, program.loops.size) and every plan: Plan {
    if plan.kept.size == program.loops.size {
      program.code.size + repeated_in(stages, plan) == program.work(plan)
        and identical(dabs_of(stages, plan), all_dabs(program, plan))
    }
  }
}

// Each stage's loop is one of the first `loop_count`, and no two stages have the same loop.
pub spec fn are_within(stages: [Stage], loop_count: Int) -> Bool {
  every at, stage in stages {
    if stage.loop_id is some(id) {
      id < loop_count and every earlier in 0..at { stages[earlier].loop_id != id }
    }
  }
}

// Returns the stages in the order that they paint, or none if the program can't be split. Each loop
// is one of them.
pub fn split(program: Program) -> List<Stage>? {
  claim if result is some(stages) { is_split_of(stages, program) }

  code = program.code[..]
  var stages = List<Stage>(), varies = List.filled(code.size, false), at: Size = 0
  for id, each in program.loops {
    invariant at == after_loops(program.loops, id) and are_past_loops(stages, program, id)
    invariant every i in 0..code.size { varies[i] == varies_with(program, id, i) }

    if code[at..each.begin].any(is_stroke) {
      gap = try stage_of(none, 1, code, varies, at, each.begin)
      proof gap_is_added(stages, program, id, gap)
      stages.push(gap)
    } else {
      proof gap_is_skipped(stages, program, id, each.begin)
    }

    (start, end) = (each.start, each.end())
    if code[each.begin..start].any(is_stroke) { return none }
    stage = try stage_of(LoopId(id), each.count, code, varies, start, end)
    proof loop_is_added(stages, program, id, stage)
    stages.push(stage)
    varies[each.begin] = true
    varies[start..end].fill(true)
    at = end + 1
  }

  if code[at..].any(is_stroke) {
    gap = try stage_of(none, 1, code, varies, at, code.size)
    proof gap_is_added(stages, program, program.loops.size, gap)
    stages.push(gap)
  } else {
    // Code with no strokes needs no stage.
    proof gap_is_skipped(stages, program, program.loops.size, code.size)
  }

  proof split_is_whole(stages, program)
  stages
}

fn is_stroke(instruction: Instruction) -> Bool { instruction is :stroke(_, _, _, _) }

// Works backward from the body, which is `code[start..end]`, and collects the instructions that set
// what it reads. Those can't include one that `varies` with an earlier loop's count.
fn stage_of(
  loop_id: LoopId?,
  count: Count,
  code: [Instruction],
  varies: [Bool],
  start: Size,
  end: Size,
) -> Stage? {
  spec source = Source { code, start, end }
  proved require source.is_valid() and has_no_jumps(code[start..end]), varies.size == code.size
  claim if result is some(stage) {
    stage.loop_id == loop_id
      and stage.count == count
      and identical(stage.source, source)
      and every at in 0..start { not (source.keeps(at) and varies[at]) }
  }

  (inputs, written) = uses_of(code, start, end)
  if loop_id is not none and inputs.has_any(written) { return none }

  var needed = inputs, is_kept = List.filled(start, false)
  for at in reverse 0..start {
    invariant every place in 0..=brush_shape { needed.has(place) == source.needs(at, place) }
    invariant every i in 0..start { is_kept[i] == (i >= at and source.keeps(i)) }
    invariant every i in at..start {
      if source.keeps(i) {
        not varies[i] and code[i] is not :scatter(_, _) | :noise(_, _)
      }
    }

    place = output(code[at]) else continue
    if not needed.remove(place) { continue }
    if varies[at] or code[at] is :scatter(_, _) | :noise(_, _) { return none }
    is_kept[at] = true
    add_inputs(edit needed, code[at])
  }

  // A register starts at 0, but another stage may have left something in it.
  var setup = List<Instruction>()
  for register in 0..256 {
    invariant identical(setup, source.zeroing(register)) and has_no_jumps(setup)

    if needed.has(register) { setup.push(:constant(Register(register), 0.0)) }
  }

  for at in 0..start {
    invariant identical(setup, source.zeroing(256) + source.slice(at)) and has_no_jumps(setup)

    if is_kept[at] { setup.push(code[at]) }
  }

  Stage { loop_id, count, setup, body: copy code[start..end], source: proof_only(source) }
}

// Returns the places that a body reads before it writes them, and the places that it writes.
fn uses_of(code: [Instruction], start: Size, end: Size) -> (BitSet, BitSet) {
  spec source = Source { code, start, end }
  proved require source.is_valid()
  claim every place in 0..=brush_shape { result.0.has(place) == source.needs(start, place) }
  claim every at in start..end {
    if output(code[at]) is some(place) { result.1.has(place) }
  }

  var needed = BitSet(), written = BitSet()
  for at in reverse start..end {
    invariant every place in 0..=brush_shape { needed.has(place) == source.needs(at, place) }
    invariant every i in at..end {
      if output(code[i]) is some(place) { written.has(place) }
    }

    if output(code[at]) is some(place) {
      needed.remove(place)
      written.add(place)
    }

    add_inputs(edit needed, code[at])
  }

  (needed, written)
}

// A place is a register, or one of these parts of the brush.
pub const brush_color = 256
pub const brush_shape = 257

pub fn output(instruction: Instruction) -> Size? {
  match instruction {
    :constant(to, _) | :begin(to, _) | :scatter(to, _) | :noise(to, _) => to
    :absolute(to, _) | :square_root(to, _) | :floor(to, _) | :sine(to, _) => to
    :add(to, _, _) | :subtract(to, _, _) | :multiply(to, _, _) | :minimum(to, _, _) => to
    :multiply_add(to, _, _, _) | :ramp(to, _, _, _) | :mix(to, _, _, _) => to
    :color(_, _, _) => brush_color
    :brush(_, _) => brush_shape
    :stroke(_, _, _, _) | :repeat(_) => none
  }
}

fn add_inputs(edit places: BitSet, instruction: Instruction) {
  claim every place in 0..=brush_shape {
    places.has(place) == ((old places).has(place) or reads(instruction, place))
  }

  match instruction {
    :constant(_, _) | :begin(_, _) | :scatter(_, _) | :noise(_, _) | :repeat(_) => {}
    :absolute(_, a) | :square_root(_, a) | :floor(_, a) | :sine(_, a) => places.add(a)
    :add(_, a, b)
      | :subtract(_, a, b)
      | :multiply(_, a, b)
      | :minimum(_, a, b)
      | :brush(a, b) => for place in [a, b] { places.add(place) }
    :multiply_add(_, a, b, c)
      | :ramp(_, a, b, c)
      | :mix(_, a, b, c)
      | :color(a, b, c) => for place in [a, b, c] { places.add(place) }
    :stroke(x, y, dx, dy) => for place in [Int(x), y, dx, dy, brush_color, brush_shape] {
      places.add(place)
    }
  }
}
