// The fast way to run a program, a stage at a time.
import ./layers { Pool }
import ./machine { OutOfFuel, Painting }
import ./marks { Interpreter, WildPaint }
import ./picture { Picture }
import ./program { Plan, Program }
import ./stages { Stage }

// Does just what `machine.run` does, and leaves the job to it if the program can't be split into
// stages or uses wild paint.
pub fn run(program: Program, plan: Plan, fuel: Size) -> Painting fails OutOfFuel {
  require plan.kept.size == program.loops.size
  tested claim if succeeds { result.executed <= fuel }

  split = stages.split(program) else return machine.run(program, plan, fuel)

  // The stages have no jumps, so they can be charged for before they start.
  executed = program.price(plan)
  if executed > fuel { fail OutOfFuel {} }
  picture = paint(program, split, plan) catch WildPaint(_) {
    return machine.run(program, plan, fuel)
  }

  Painting { picture, executed }
}

fn paint(program: Program, split: [Stage], plan: Plan) -> Picture fails WildPaint {
  var pool = Pool(), interpreter = Interpreter()
  canvas = pool.bare_canvas()
  for stage in split {
    (count, kept) = if stage.loop_id is some(id) {
      (program.loops[id].count, plan.kept[id])
    } else {
      (1, 1)
    }

    interpreter.run(stage, count, kept, (strokes, used) => pool.paint(canvas, strokes, used))
  }

  pool.dry(canvas)
}
