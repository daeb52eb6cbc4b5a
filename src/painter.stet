// The fast way to run a program, a stage at a time.
import ./layers { Layer, Pool }
import ./machine { OutOfFuel, Painting }
import ./marks { Interpreter, WildPaint }
import ./picture { Picture }
import ./program { Count, Plan, Program }
import ./stages { Stage }

// The memory is used again from one painting to the next.
pub type Painter {
  pub readonly program: read Program,
  pub readonly stages: List<Stage>?,
  pub pool: Pool,
  interpreter: Interpreter = Interpreter(),
}

// The pool starts with room for this many tiles.
pub fn Painter.new(program: Program, capacity: Size = 1 + layers.columns * layers.rows) -> Painter {
  Painter { program, stages: stages.split(program), pool: Pool(capacity) }
}

// Does just what `machine.run` does, and leaves the job to it if the program can't be split into
// stages or uses wild paint.
pub fn Painter.run(edit self, plan: Plan, fuel: Size) -> Painting fails OutOfFuel {
  require plan.kept.size == @program.loops.size
  tested claim if succeeds { result.executed <= fuel }

  split = @stages else return machine.run(@program, plan, fuel)

  // The stages have no jumps, so they can be charged for before they start.
  executed = @program.price(plan)
  if executed > fuel { fail OutOfFuel {} }
  picture = @paint(split, plan) catch WildPaint(_) { return machine.run(@program, plan, fuel) }
  Painting { picture, executed }
}

pub fn Painter.picture(edit self, plan: Plan) -> Picture {
  painting = @run(plan, @program.price(plan)) catch _ {
    panic("a plan runs as many instructions as its price")
  }

  take painting.picture
}

fn Painter.paint(edit self, split: [Stage], plan: Plan) -> Picture fails WildPaint {
  var canvas = @pool.bare_canvas()
  for stage in split {
    kept = if stage.loop_id is some(id) { plan.kept[id] } else { 1 }
    @paint_stage(stage, kept, edit canvas, Layer {}) catch e {
      @pool.discard(canvas)
      fail e
    }
  }

  picture = @pool.dry(canvas)
  @pool.discard(canvas)
  picture
}

pub fn Painter.paint_stage(edit self, stage: Stage, kept: Count, edit layer: Layer, ground: Layer) {
  @interpreter.run(stage, kept, (strokes, used) => @pool.paint(edit layer, ground, strokes, used))
}
