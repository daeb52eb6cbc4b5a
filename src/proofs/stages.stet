// Why running the stages in turn makes the strokes that the whole program does.
part of stages

// Nothing that the source keeps depends on the count of one of the first `n` loops.
spec fn is_apart(source: Source, program: Program, n: Int) -> Bool {
  identical(source.code, program.code)
    and source.is_valid()
    and source.is_steady()
    and 0 <= n <= program.loops.size
    and after_loops(program.loops, n) <= source.start
    and every at in 0..source.start { not (source.keeps(at) and varies_with(program, n, at)) }
}

spec fn varies_with(program: Program, n: Int, at: Int) -> Bool {
  if not (0 < n <= program.loops.size) { return false }
  last = program.loops[n - 1]
  at == last.begin or last.start <= at < last.end() or varies_with(program, n - 1, at)
}

proof fn ready_in_dropped_loop(
  source: Source,
  each: Loop,
  run: Run,
  kept: Count,
  done: Int,
  stretch: F32,
) {
  require source.is_valid(), source.is_steady(), each.end() <= source.start
  require every at in each.start..each.end() { not source.keeps(at) }
  require source.is_ready(each.start, run.state, stretch)

  spec body = between(source.code, each.start, each.end())
  claim source.is_ready(each.start, run.looped(body, each.count, kept, done).state, stretch)

  if done <= 0 { return }
  ready_in_dropped_loop(source, each, run, kept, done - 1, stretch)
  was = run.looped(body, each.count, kept, done - 1).state
  turn = turn_of(each.count, kept, done - 1)
  stays_ready(source, each.start, each.end(), was, turn, stretch)
  ready_across(source, each.start, each.end(), was.after(body, turn), stretch)
}

proof fn ready_past_loops(source: Source, program: Program, plan: Plan, n: Int, stretch: F32) {
  require is_apart(source, program, n), plan.kept.size == program.loops.size
  claim source.is_ready(after_loops(program.loops, n), past_loops(program, plan, n).state, stretch)

  if n == 0 { return }
  (each, kept) = (program.loops[n - 1], plan.kept[n - 1])
  ready_past_loops(source, program, plan, n - 1, stretch)

  (past, from) = (past_loops(program, plan, n - 1), after_loops(program.loops, n - 1))
  stays_ready(source, from, each.begin, past.state, outside(), stretch)
  at_begin = past.state.after(between(program.code, from, each.begin), outside())
  stays_ready(source, each.begin, each.start, at_begin, turn_of(each.count, kept, 0), stretch)

  ready_in_dropped_loop(source, each, past.entered(program, n - 1, kept), kept, kept, stretch)
  ready_across(source, each.start, each.end() + 1, past_loops(program, plan, n).state, stretch)
}

proof fn loops_as_stage(stage: Stage, run: Run, kept: Count, done: Int) {
  require stage.loop_id is not none, stage.is_ready(run.state, kept), 0 <= done

  spec now = run.looped(stage.body, stage.count, kept, done)
  claim stage.is_ready(now.state, kept), identical(now.dabs, run.dabs + stage.dabs(kept, done))

  if done == 0 { return }
  loops_as_stage(stage, run, kept, done - 1)
  one_more_iteration(
    stage,
    kept,
    done - 1,
    run.looped(stage.body, stage.count, kept, done - 1).state,
  )
}

proof fn makes_no_dabs(state: State, code: [Instruction], turn: Turn) {
  require every instruction in code { not is_stroke(instruction) }
  claim state.dabs(code, turn).size == 0

  if code.size > 0 { makes_no_dabs(state, code[..code.size - 1], turn) }
}

// The strokes up to an address that's after the first `n` loops, and not in another.
spec fn dabs_to(program: Program, plan: Plan, n: Int, to: Int) -> [Dab] {
  opaque
  gap = between(program.code, after_loops(program.loops, n), to)
  past_loops(program, plan, n).then(gap, outside()).dabs
}

spec fn is_loop_of(stage: Stage, program: Program, n: Int) -> Bool {
  each = program.loops.get(n) else return false
  is_apart(stage.source, program, n)
    and (stage.source.start, stage.source.end) == (each.start, each.end())
    and stage.loop_id is some(id)
    and id == n
    and stage.count == each.count
    and not program.code[each.begin..each.start].any(is_stroke)
}

proof fn loop_is_stage(program: Program, plan: Plan, n: Int, stage: Stage) {
  require is_loop_of(stage, program, n), plan.kept.size == program.loops.size

  spec (each, kept) = (program.loops[n], plan.kept[n])
  claim identical(
    past_loops(program, plan, n + 1).dabs,
    dabs_to(program, plan, n, each.begin) + stage.dabs(kept, kept),
  )

  (past, from) = (past_loops(program, plan, n), after_loops(program.loops, n))
  turn = turn_of(each.count, kept, 0)
  ready_past_loops(stage.source, program, plan, n, turn.stretch)
  stays_ready(stage.source, from, each.begin, past.state, outside(), turn.stretch)

  at_begin = past.state.after(between(program.code, from, each.begin), outside())
  stays_ready(stage.source, each.begin, each.start, at_begin, turn, turn.stretch)
  makes_no_dabs(at_begin, between(program.code, each.begin, each.start), turn)
  loops_as_stage(stage, past.entered(program, n, kept), kept, kept)
}

// The stages do the work of the first `n` loops and all that comes before them.
spec fn are_past_loops(stages: [Stage], program: Program, n: Int) -> Bool {
  opaque
  are_within(stages, n) and every plan: Plan {
    if plan.kept.size == program.loops.size {
      repeated_in(stages, plan) == repeated_work(program, plan, n)
        and identical(dabs_of(stages, plan), past_loops(program, plan, n).dabs)
    }
  }
}

// They do the work of the code that follows too, up to the address `to`.
spec fn are_past_gap(stages: [Stage], program: Program, n: Int, to: Int) -> Bool {
  opaque
  are_within(stages, n) and every plan: Plan {
    if plan.kept.size == program.loops.size {
      repeated_in(stages, plan) == repeated_work(program, plan, n)
        and identical(dabs_of(stages, plan), dabs_to(program, plan, n, to))
    }
  }
}

proof fn gap_is_skipped(stages: [Stage], program: Program, n: Int, to: Int) {
  spec from = after_loops(program.loops, n)

  require are_past_loops(stages, program, n), 0 <= from <= to <= program.code.size
  require not program.code[from..to].any(is_stroke)

  claim are_past_gap(stages, program, n, to)

  prove every plan: Plan {
    identical(dabs_to(program, plan, n, to), past_loops(program, plan, n).dabs)
  } by {
    makes_no_dabs(past_loops(program, plan, n).state, between(program.code, from, to), outside())
  }
}

proof fn gap_is_added(stages: [Stage], program: Program, n: Int, gap: Stage) {
  require are_past_loops(stages, program, n), is_apart(gap.source, program, n)
  require gap.source.start == after_loops(program.loops, n), gap.loop_id is none, gap.count == 1
  claim are_past_gap(stages + [gap], program, n, gap.source.end)

  prove every plan: Plan {
    if plan.kept.size == program.loops.size {
      identical(dabs_of(stages + [gap], plan), dabs_to(program, plan, n, gap.source.end))
    }
  } by {
    ready_past_loops(gap.source, program, plan, n, gap.stretch(1))
    one_more_iteration(gap, 1, 0, past_loops(program, plan, n).state)
  }
}

proof fn loop_is_added(stages: [Stage], program: Program, n: Int, stage: Stage) {
  require is_loop_of(stage, program, n), are_past_gap(stages, program, n, program.loops[n].begin)
  claim are_past_loops(stages + [stage], program, n + 1)

  prove every plan: Plan {
    if plan.kept.size == program.loops.size {
      identical(dabs_of(stages + [stage], plan), past_loops(program, plan, n + 1).dabs)
    }
  } by {
    loop_is_stage(program, plan, n, stage)
  }
}

proof fn split_is_whole(stages: [Stage], program: Program) {
  require are_past_gap(stages, program, program.loops.size, program.code.size)
  claim is_split_of(stages, program)
}
