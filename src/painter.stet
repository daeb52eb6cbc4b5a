// The fast way to run a program, a stage at a time.
import parallel
import ./layers
import ./machine { OutOfFuel, Painting }
import ./marks { Interpreter, WildPaint }
import ./panel { DryPanel, Panel }
import ./picture { Picture }
import ./program { Count, Plan, Program }
import ./stages { Stage, are_within, is_split_of, repeated_in }

// The memory is used again from one painting to the next.
pub type Painter {
  pub readonly program: read Program,
  pub readonly stages: List<Stage>?,
  pub easels: Easels,
}
  claim if @stages is some(split) { is_split_of(split, @program) }

type Easels = List<Easel> where it.size == layers.panels

pub fn Painter.new(program: Program) -> Painter {
  // This small job also gets the threads started, so that all of them join the first long one.
  easels = parallel.filled_by(layers.panels, id => Easel {
    panel: Panel(id),
    interpreter: Box.of(Interpreter()),
  })

  Painter { program, stages: stages.split(program), easels }
}

// Does just what `machine.run` does, and leaves the job to it if the program can't be split into
// stages or uses wild paint.
pub fn Painter.run(edit self, plan: Plan, fuel: Size) -> Painting fails OutOfFuel {
  require plan.kept.size == @program.loops.size
  claim if succeeds { result.executed <= fuel }
  claim if succeeds { result.executed == @program.work(plan) }
  claim fails == (fuel < @program.work(plan))
  claim identical(@program, old @program)
  claim terminates

  split = @stages else return machine.run(@program, plan, fuel)

  // The stages run exactly the plan's price, so the fuel can be checked before they start.
  if @program.price(plan) > fuel { fail OutOfFuel {} }
  @paint(split, plan) catch WildPaint(_) { machine.run(@program, plan, fuel) }
}

pub fn Painter.picture(edit self, plan: Plan) -> Picture {
  painting = @run(plan, @program.price(plan)) catch _ { never }
  take painting.picture
}

fn Painter.paint(edit self, split: [Stage], plan: Plan) -> Painting fails WildPaint {
  proved require plan.kept.size == @program.loops.size, is_split_of(split, @program)
  proved require @program.work(plan) <= 1 << 56
  claim if succeeds { result.executed == @program.work(plan) }
  claim never panics
  claim terminates

  var parts = List<Part?>.filled(layers.panels, none)
  edit easels = @easels[..]
  parallel.each_index(layers.panels, id => {
    invariant every done in 0..id {
      if parts[done] is some(part) { part.repeated == repeated_in(split, plan) }
    }

    parts[id] = easels[id].paint_all(split, plan) catch _ { none }
  })

  if parts.any(part => part is none) { fail WildPaint {} }

  // Each instruction in the code counts once for its first run. The panels run the same iterations,
  // each for its own columns, so any one of them has the count of the rest.
  Painting {
    picture: panel.assemble(parts.map(part => (part else never).dried)),
    executed: @program.code.size + (parts[0] else never).repeated,
  }
}

// Runs a job on every easel at once, and returns the results in order.
pub fn on_each<T: Owned, E>(edit easels: [Easel], job: pure fn(edit Easel) -> T fails E) -> List<T>
    fails E {
  bounds = List.filled_by(easels.size + 1, at => at)
  parallel.map_parts(edit easels, bounds, (_, edit part) => job(edit part[0]))
}

// What it takes to paint one panel.
pub type Easel { pub panel: Panel, interpreter: Box<Interpreter> }

// A finished panel, and the instructions that its loops ran after their first iterations.
data Part { dried: DryPanel, repeated: Int }

fn Easel.paint_all(edit self, split: [Stage], plan: Plan) -> Part fails WildPaint {
  proved require are_within(split, plan.kept.size), repeated_in(split, plan) <= 1 << 56
  claim never panics
  claim terminates
  claim if succeeds { result.repeated == repeated_in(split, plan) }
  claim if succeeds { Easel.paint.calls.size == split.size }

  @panel.fill(layers.bare_tile)
  var repeated = 0
  for stage in split {
    repeated += (@paint(stage, stage.kept(plan)) - 1) * stage.size()
  }

  Part { dried: @panel.dry(), repeated }
}

// Returns the number of iterations that it painted.
pub fn Easel.paint(edit self, stage: Stage, kept: Count) -> ignorable Size fails WildPaint {
  claim if succeeds { result == kept }

  // The interpreter runs the setup once, and the body for no more batches than it takes.
  claim if succeeds { Interpreter.execute.calls.size == 1 + (kept + 31) / 32 }
  claim never panics
  claim terminates

  @interpreter.set_up(stage, kept, @panel.id)
  var painted: Size = 0
  while painted < kept {
    invariant painted == kept or (painted < kept and painted % 32 == 0)
    invariant Interpreter.execute.calls.size == 1 + (painted + 31) / 32

    used = min(kept - painted, marks.lanes)
    strokes = @interpreter.run_batch(stage, kept, painted, @panel.id)
    @panel.paint(@interpreter.marks[..strokes], used, proof_only([]))
    painted += used
  }

  painted
}
