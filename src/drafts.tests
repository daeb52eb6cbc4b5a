import random { Rng }
import ./builder
import ./doodles
import ./machine
import ./portrait
import ./program { Plan, Program }

fn plain_picture(program: Program, plan: Plan) -> Picture {
  machine.run(program, plan, 1_000_000).picture
}

// Picks up to two counts for each loop. Some are the last round's, whose drafts are then kept.
fn any_changes(edit rng: Rng, program: Program, last: [Change]) -> List<Change> {
  var changes = last.filter(_ => rng.below(4) > 0)
  for loop_id, each in program.loops {
    if changes.count(change => change.loop_id == loop_id) < 2 {
      changes.push_unique(Change { loop_id, kept: 1 + rng.below(each.count) })
    }
  }

  changes
}

test "each range holds the harm that the plain machine finds" (seed: u32, is_odd: Bool) {
  set_time_limit(120s)
  var rng = random.new(seed)
  program = doodles.program(edit rng, is_odd)
  var painter = Painter(program), drafts = Drafts(edit painter, [])
  var plan = program.full_plan(), changes = List<Change>()
  expect drafts.portrait(painter) == plain_picture(program, plan)

  for _ in 0..4 {
    changes = any_changes(edit rng, program, changes)
    damage = picture.damage(drafts.portrait(painter), plain_picture(program, plan))
    for at, range in drafts.weigh(edit painter, plan, changes) {
      trial = plain_picture(program, plan.after(changes[at]))
      expect range.least <= picture.damage(drafts.portrait(painter), trial) - damage <= range.most
    }

    if changes.is_empty() { break }
    chosen = changes.remove(rng.below(changes.size))
    plan = plan.after(chosen)
  }
}

test "a cat's ranges hold its harms too, and are narrow, as each loop is cut in turn" {
  set_time_limit(120s)
  program = portrait.program_for(:pewter)
  var changes =
    List.filled_by(9, loop_id => Change { loop_id, kept: program.loops[loop_id].count / 16 })
  var painter = Painter(program), drafts = Drafts(edit painter, changes), plan = program.full_plan()
  original = drafts.portrait(painter)
  for loop_id in [3, 0, 1, 4, 2, 8, 5, 7, 6] {
    damage = picture.damage(original, painter.picture(plan))
    for at, range in drafts.weigh(edit painter, plan, changes) {
      harm = picture.damage(original, painter.picture(plan.after(changes[at]))) - damage
      expect range.least <= harm <= range.most
      expect range.most - range.least < harm / 20
    }

    plan = plan.after(changes.first_where(change => change.loop_id == loop_id) else panic("uncut"))
    changes.retain(change => change.loop_id != loop_id)
  }
}

// Each of these strokes is too thin to change the machine's canvas, but they add up on a clear
// layer.
test "a range allows for rounding that always goes the same way" {
  program = builder.build((edit studio) => {
    studio.color(200.49, 0.0, 0.0)
    studio.stroke(0.0, 0.0, 1.0, 0.0)
    studio.repeat("glaze", 5000, 1, (edit b, _) => {
      b.color(384.0, 0.0, 0.0)
      b.brush(1.0, 2.5e-8)
      b.stroke(0.0, 0.0, 1.0, 0.0)
    })
  })

  var painter = Painter(program), drafts = Drafts(edit painter, [])
  change = Change { loop_id: 0, kept: 4000 }
  expect plain_picture(program, program.full_plan().after(change)) == drafts.portrait(painter)
  expect drafts.weigh(edit painter, program.full_plan(), [change]) == [Harm { least: 0, most: 1 }]
}

test "any harm is possible once the paint goes wild, or if there are too many stages" {
  (loops, growth) = each((1, 100.0), (17, 1.0))
  program = builder.build((edit studio) => {
    for _ in 0..loops {
      studio.repeat("dot", 8, 1, (edit b, stretch) => {
        b.color(b.multiply(stretch, growth), 0.0, 0.0)
        b.stroke(0.0, 0.0, 1.0, 0.0)
      })
    }
  })

  var painter = Painter(program), drafts = Drafts(edit painter, [])
  expect drafts.portrait(painter) == plain_picture(program, program.full_plan())
  expect drafts.weigh(edit painter, program.full_plan(), [Change { loop_id: 0, kept: 1 }])
    == [any_harm]
}
