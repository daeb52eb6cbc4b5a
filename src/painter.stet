// The fast way to run a program, a stage at a time.
import parallel
import ./layers
import ./machine { OutOfFuel, Painting }
import ./marks { Interpreter, WildPaint }
import ./panel { Panel }
import ./picture { Picture }
import ./program { Count, Plan, Program }
import ./stages { Stage }

// The memory is used again from one painting to the next.
pub type Painter {
  pub readonly program: read Program,
  pub readonly stages: List<Stage>?,
  pub easels: List<Easel>,
}

pub fn Painter.new(program: Program) -> Painter {
  // This small job also gets the threads started, so that all of them join the first long one.
  easels = parallel.filled_by(layers.panels, id => Easel {
    panel: Panel(id),
    interpreter: Box.of(Interpreter(id)),
  })

  Painter { program, stages: stages.split(program), easels }
}

// Does just what `machine.run` does, and leaves the job to it if the program can't be split into
// stages or uses wild paint.
pub fn Painter.run(edit self, plan: Plan, fuel: Size) -> Painting fails OutOfFuel {
  require plan.kept.size == @program.loops.size
  claim if succeeds { result.executed <= fuel }

  split = @stages else return machine.run(@program, plan, fuel)

  // The stages have no jumps, so they can be charged for before they start.
  executed = @program.price(plan)
  if executed > fuel { fail OutOfFuel {} }
  picture = @paint(split, plan) catch WildPaint(_) { return machine.run(@program, plan, fuel) }
  Painting { picture, executed }
}

pub fn Painter.picture(edit self, plan: Plan) -> Picture {
  painting = @run(plan, @program.price(plan)) catch _ {
    panic("a plan runs as many instructions as its price")
  }

  take painting.picture
}

fn Painter.paint(edit self, split: [Stage], plan: Plan) -> Picture fails WildPaint {
  dried = on_each(edit @easels, (edit easel) => {
    easel.panel.fill(layers.bare_tile)
    for stage in split { easel.paint(stage, stage.kept(plan)) }
    easel.panel.dry()
  })

  panel.assemble(id => dried[id])
}

// Runs a job on every easel at once, and returns the results in order.
pub fn on_each<T: Owned, E>(edit easels: [Easel], job: pure fn(edit Easel) -> T fails E) -> List<T>
    fails E {
  bounds = List.filled_by(easels.size + 1, at => at)
  parallel.map_parts(edit easels, bounds, (_, edit part) => job(edit part[0]))
}

// What it takes to paint one panel.
pub type Easel { pub panel: Panel, interpreter: Box<Interpreter> }

pub fn Easel.paint(edit self, stage: Stage, kept: Count) fails WildPaint {
  claim terminates

  @interpreter.run(stage, kept, (strokes, used) => @panel.paint(strokes, used))
}
