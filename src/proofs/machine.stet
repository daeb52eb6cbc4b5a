// Where the machine has got to in a program's meaning.
part of machine

// `finished` is the number of loops that are behind it.
spec data Position { finished: Int, next: Int, countdown: u32 }

spec fn Position.is_in_loop(self, program: Program) -> Bool {
  0 <= @finished < program.loops.size and @next > program.loops[@finished].begin
}

spec fn Position.is_valid(self, program: Program, plan: Plan) -> Bool {
  plan.kept.size == program.loops.size
    and 0 <= @finished <= program.loops.size
    and after_loops(program.loops, @finished) <= @next <= program.code.size
    and if @is_in_loop(program) {
      (current, kept) = (program.loops[@finished], plan.kept[@finished])
      @next <= current.end()
        and @countdown < kept
        and (@next >= current.start or @countdown == kept - 1)
    } else {
      @countdown == 0
    }
}

spec fn Position.executed(self, program: Program, plan: Plan) -> Int {
  require @is_valid(program, plan)

  @next
    + repeated_work(program, plan, @finished)
    + if @is_in_loop(program) {
      (plan.kept[@finished] - 1 - @countdown) * program.loops[@finished].size
    } else {
      0
    }
}

spec fn Position.so_far(self, program: Program, plan: Plan) -> Run {
  opaque

  require @is_valid(program, plan)

  past = past_loops(program, plan, @finished)
  from = after_loops(program.loops, @finished)
  if not @is_in_loop(program) {
    return past.then(between(program.code, from, @next), outside())
  }

  (current, kept) = (program.loops[@finished], plan.kept[@finished])
  done = kept - 1 - @countdown
  turn = turn_of(current.count, kept, done)
  if @next < current.start {
    past
      .then(between(program.code, from, current.begin), outside())
      .then(between(program.code, current.begin, @next), turn)
  } else {
    past.entered(program, @finished, kept)
      .looped(between(program.code, current.start, current.end()), current.count, kept, done)
      .then(between(program.code, current.start, @next), turn)
  }
}

// The turn that the next instruction is run in.
spec fn Position.turn(self, program: Program, plan: Plan) -> Turn {
  require @is_valid(program, plan)

  current = program.loops.get(@finished) else return outside()
  kept = plan.kept[@finished]
  if @next < current.begin { return outside() }
  turn_of(current.count, kept, if @next == current.begin { 0 } else { kept - 1 - @countdown })
}

spec fn Position.following(self, program: Program, plan: Plan) -> Position {
  require @is_valid(program, plan), @next < program.code.size

  :repeat(start) = program.code[@next] else return Position {
    finished: @finished,
    next: @next + 1,
    countdown: @turn(program, plan).countdown,
  }

  if @countdown > 0 {
    Position { finished: @finished, next: start, countdown: @countdown - 1 }
  } else {
    Position { finished: @finished + 1, next: @next + 1, countdown: 0 }
  }
}

proof fn step_is_counted(program: Program, plan: Plan, at: Position) {
  require at.is_valid(program, plan), at.next < program.code.size
  claim at.following(program, plan).is_valid(program, plan)
  claim at.following(program, plan).executed(program, plan) == at.executed(program, plan) + 1
  claim at.executed(program, plan) < program.work(plan)

  if at.finished < program.loops.size {
    work_grows(program, plan, at.finished + 1, program.loops.size)
  }
}

proof fn step_is_meant(program: Program, plan: Plan, at: Position) {
  require at.is_valid(program, plan), at.next < program.code.size
  require at.following(program, plan).is_valid(program, plan)

  spec (was, now) = (at.so_far(program, plan), at.following(program, plan).so_far(program, plan))
  claim identical(now.state, was.state.step(program.code[at.next], at.turn(program, plan)))
  claim identical(now.dabs, was.dabs + was.state.made(program.code[at.next]))

  unfold at.so_far(program, plan)
  unfold at.following(program, plan).so_far(program, plan)
  past = past_loops(program, plan, at.finished)
  from = after_loops(program.loops, at.finished)
  turn = at.turn(program, plan)
  if at.finished == program.loops.size or at.next < program.loops[at.finished].begin {
    one_more_step(past.state, program.code, from, at.next, turn)
    return
  }

  (current, kept) = (program.loops[at.finished], plan.kept[at.finished])
  if at.next < current.start {
    one_more_step(
      past.then(between(program.code, from, current.begin), outside()).state,
      program.code,
      current.begin,
      at.next,
      turn,
    )
  } else {
    looped = past.entered(program, at.finished, kept).looped(
      between(program.code, current.start, current.end()),
      current.count,
      kept,
      kept - 1 - at.countdown,
    )
    one_more_step(looped.state, program.code, current.start, at.next, turn)
    cases at.next == current.end(), at.countdown > 0
  }
}
