// The fast way to run a program, a stage at a time.
import parallel
import ./canvas { Brush }
import ./layers
import ./machine { OutOfFuel, Painting }
import ./marks { Interpreter, Marks, WildPaint, dabs_in }
import ./panel { DryPanel, Panel, dry_shows, with_batch }
import ./picture { Picture }
import ./program { Count, Plan, Program }
import ./stages { Stage, are_within, dabs_of, is_split_of, repeated_in }
import ./definitions/dabs { Dab }
import ./definitions/meaning { State, all_dabs, is_painting, turn_of }

// The memory is used again from one painting to the next.
pub type Painter {
  pub readonly program: read Program,
  pub readonly stages: List<Stage>?,
  pub easels: Easels,
}
  claim if @stages is some(split) { is_split_of(split, @program) }

// Each easel has the panel with its own number.
pub spec fn Painter.is_in_order(self) -> Bool {
  every id, easel in @easels { easel.panel.id == id }
}

type Easels = List<Easel> where it.size == layers.panels

pub fn Painter.new(program: Program) -> Painter {
  claim identical(result.program, program), result.is_in_order()

  // This small job also gets the threads started, so that all of them join the first long one.
  easels = parallel.filled_by(layers.panels, id => Easel {
    panel: Panel(id),
    interpreter: Box.of(Interpreter()),
  })

  Painter { program, stages: stages.split(program), easels }
}

// Does just what `machine.run` does, and leaves the job to it if the program can't be split into
// stages or uses wild paint.
pub fn Painter.run(edit self, plan: Plan, fuel: Size) -> Painting fails OutOfFuel {
  require plan.kept.size == @program.loops.size
  proved require @is_in_order()
  claim if succeeds { result.executed <= fuel }
  claim if succeeds { result.executed == @program.work(plan) }
  claim fails == (fuel < @program.work(plan))
  claim if succeeds { is_painting(result.picture, @program, plan) }
  claim identical(@program, old @program), @is_in_order()
  claim terminates

  split = @stages else return machine.run(@program, plan, fuel)

  // The stages run exactly the plan's price, so the fuel can be checked before they start.
  if @program.price(plan) > fuel { fail OutOfFuel {} }
  @paint(split, plan) catch WildPaint(_) { machine.run(@program, plan, fuel) }
}

pub fn Painter.picture(edit self, plan: Plan) -> Picture {
  proved require @is_in_order()
  claim is_painting(result, @program, plan)
  claim identical(@program, old @program), @is_in_order()

  painting = @run(plan, @program.price(plan)) catch _ { never }
  take painting.picture
}

// Instructions are counted in a Size. Any plan that has enough fuel is within this, so the count
// can't overflow.
const most_work = Size.largest()

fn Painter.paint(edit self, split: [Stage], plan: Plan) -> Painting fails WildPaint {
  proved require plan.kept.size == @program.loops.size, is_split_of(split, @program)
  proved require @program.work(plan) <= most_work, @is_in_order()
  claim if succeeds { is_painting(result.picture, @program, plan) }
  claim @is_in_order()
  claim if succeeds { result.executed == @program.work(plan) }
  claim never panics
  claim terminates

  var parts = List<Part?>.filled(layers.panels, none)
  edit easels = @easels[..]
  parallel.each_index(layers.panels, id => {
    invariant every done in 0..id {
      if parts[done] is some(part) {
        part.repeated == repeated_in(split, plan)
          and dry_shows(part.dried, done, dabs_of(split, plan))
      }
    }

    invariant every each in 0..layers.panels { easels[each].panel.id == each }

    parts[id] = easels[id].paint_all(split, plan) catch _ { none }
  })

  if parts.any(part => part is none) { fail WildPaint {} }

  // Each instruction in the code counts once for its first run. The panels run the same iterations,
  // each for its own columns, so any one of them has the count of the rest.
  Painting {
    picture: panel.assemble(
      parts.map(part => (part else never).dried),
      proof_only(dabs_of(split, plan)),
    ),
    executed: @program.code.size + (parts[0] else never).repeated,
  }
}

// What it takes to paint one panel.
pub type Easel { pub panel: Panel, interpreter: Box<Interpreter> }

// A finished panel, and the instructions that its loops ran after their first iterations.
data Part { dried: DryPanel, repeated: Int }

fn Easel.paint_all(edit self, split: [Stage], plan: Plan) -> Part fails WildPaint {
  proved require are_within(split, plan.kept.size), repeated_in(split, plan) <= most_work
  claim never panics
  claim terminates
  claim if succeeds { result.repeated == repeated_in(split, plan) }
  claim if succeeds { Easel.paint.calls.size == split.size }
  claim if succeeds { dry_shows(result.dried, @panel.id, dabs_of(split, plan)) }
  claim @panel.id == old @panel.id

  @panel.prime()
  var repeated = 0
  for at, stage in split {
    invariant @panel.shows(dabs_of(split[..at], plan)), @panel.beneath is some([])

    painted = @paint(stage, stage.kept(plan), proof_only(dabs_of(split[..at], plan)))
    repeated += (painted - 1) * stage.size()
  }

  Part { dried: @panel.dry(proof_only([]), proof_only(dabs_of(split, plan))), repeated }
}

// Returns the number of iterations that it painted.
pub fn Easel.paint(
  edit self,
  stage: Stage,
  kept: Count,
  under: ProofOnly<List<Dab>> = panel.untracked(),
) -> ignorable Size fails WildPaint {
  proved require stage.loop_id is not none or kept == 1
  claim if succeeds and (old @panel).shows(under) { @panel.shows(under + stage.dabs(kept, kept)) }
  claim @panel.id == old @panel.id, identical(@panel.beneath, old @panel.beneath)
  claim if succeeds { result == kept }

  // The interpreter runs the setup once, and the body for no more batches than it takes.
  claim if succeeds { Interpreter.execute.calls.size == 1 + (kept + 31) / 32 }
  claim never panics
  claim terminates

  @interpreter.set_up(stage, kept, @panel.id)
  var painted: Size = 0
  while painted < kept {
    invariant painted == kept or (painted < kept and painted % 32 == 0)
    invariant Interpreter.execute.calls.size == 1 + (painted + 31) / 32
    invariant painted == kept or @interpreter.is_ready(stage, kept)
    invariant if (old @panel).shows(under) { @panel.shows(under + stage.dabs(kept, painted)) }

    used = min(kept - painted, marks.lanes)
    strokes = @interpreter.run_batch(stage, kept, painted, @panel.id)
    proof batch_is_iterations(under, @interpreter.marks[..strokes], stage, kept, painted, used)
    @panel.paint(@interpreter.marks[..strokes], used, proof_only(under + stage.dabs(kept, painted)))
    painted += used
  }

  painted
}

proof fn batch_is_iterations(
  under: [Dab],
  strokes: [Marks],
  stage: Stage,
  kept: Count,
  done: Int,
  used: Int,
) {
  require used >= 0,
    every k in 0..used {
      identical(stage.dabs(kept, done + k + 1), stage.dabs(kept, done + k) + dabs_in(strokes, k))
    }

  claim identical(
    with_batch(under + stage.dabs(kept, done), strokes, used),
    under + stage.dabs(kept, done + used),
  )

  if used > 0 {
    batch_is_iterations(under, strokes, stage, kept, done, used - 1)
  }
}
