import random
import ./builder
import ./doodles
import ./machine
import ./program { Count }

// A small loop, which paints `count` dots of one gray along a row of its own.
type Few = Int where 1 <= it <= 12
type Padding = Int where 0 <= it <= 5
data Row { count: Few, fewest: Few, gray: u8, padding: Padding }
type Rows = List<Row> where it.size <= 3

fn program_of(rows: [Row]) -> Program {
  builder.build((edit studio) => {
    for y, row in rows {
      studio.repeat("row {y}", row.count, min(row.fewest, row.count), (edit b, _) => {
        for _ in 0..row.padding { _ = b.noise() }
        b.color(F64(row.gray), F64(row.gray), F64(row.gray))
        b.stroke(b.multiply(b.scatter(), 159.0), F64(y), 2.0, 0.0)
      })
    }
  })
}

const bold = Row { count: 12, fewest: 2, gray: 0, padding: 0 }
const faint = Row { count: 12, fewest: 2, gray: 210, padding: 0 }

// Returns the plan for a budget that's this many instructions short of the full price.
fn kept_when_short(rows: List<Row>, shortfall: Int) -> List<Count> {
  program = program_of(rows)
  sitting = paint_within(program, program.full_price() - shortfall) catch _ { return [] }

  sitting.plan.kept
}

// An iteration is 5 instructions, and its padding.
test kept_when_short {
  [bold, faint], 0                       => [12, 12]
  [bold, faint], 1                       => [12, 11]
  [faint, bold], 1                       => [11, 12]
  [bold, faint], 50                      => [12, 2]
  [bold, faint], 51                      => [11, 2]
  [bold, faint], 100                     => [2, 2]
  [bold, faint], 101                     => []
  [bold, Row { ..bold, padding: 5 }], 20 => [12, 10]

  // A tie goes to the earlier loop.
  [bold, bold], 1                        => [11, 12]
}

test "a tie within a loop goes to the smaller cut" {
  program = builder.build((edit studio) => {
    studio.repeat("idle", 16, 1, (edit b, _) => { _ = b.noise() })
  })

  // No cut does harm. Halving goes by 8, 4 and 2 to 1, where quartering would take four trials.
  expect paint_within(program, program.cheapest_price()).trial_count == 7
}

test gentlest {
  [] => none
  [Trial { harm: 5, saved: 1 }, Trial { harm: 9, saved: 2 }] => 1
  [Trial { harm: 2, saved: 1 }, Trial { harm: 4, saved: 2 }] => 0
  [Trial { harm: 0, saved: 9 }, Trial { harm: -1, saved: 1 }] => 1
}

// Each cut saves as many instructions as its position, counting from 1.
fn contending(harms: List<(Int, Int)>) -> List<Int> {
  cuts =
    List.filled_by(harms.size, at => Cut { change: Change { loop_id: at, kept: 1 }, saved: at + 1 })
  contenders(cuts, harms.map(((least, most)) => Harm { least, most })).map(cut => Int(cut.saved))
}

test contending {
  []                         => []
  [(9, 10), (21, 22)]        => [1]
  [(9, 10), (20, 22)]        => [1, 2]
  [(9, 10), (2, 99), (6, 9)] => [2, 3]
  [(0, 0), (0, 0)]           => [1, 2]
  [(-2, -1), (-6, -5)]       => [2]
}

// Returns the loop that a run-off chooses, when each would be cut to half and save the same.
fn run_off_winner(rows: List<Row>) -> Size {
  program = program_of(rows)
  cuts =
    List.filled_by(rows.size, loop_id => Cut { change: Change { loop_id, kept: 6 }, saved: 30 })
  var painter = Painter(program)
  portrait = painter.picture(program.full_plan())
  run_off(edit painter, portrait, program.full_plan(), cuts).change.loop_id
}

test run_off_winner {
  [bold, faint]        => 1
  [faint, bold]        => 0
  [bold, faint, faint] => 1
}

// The model knows nothing of prices. It learns what a plan costs by running it.
fn model_run(program: Program, kept: List<Count>) -> Painting {
  machine.run(program, Plan { kept }, 9999) catch _ { panic("the programs are small") }
}

fn model_damage(a: Picture, b: Picture) -> Int {
  var total = 0
  for at, level in a.planes {
    if level != b.planes[at] { total += (Int(level) - b.planes[at]).pow(2) }
  }

  total
}

// Returns the greedy plan, or none if no cut is left to try.
fn model_plan(program: Program, budget: Int) -> List<Count>? {
  var kept: List<Count> = program.loops.map(each => each.count)
  full = model_run(program, kept)
  loop {
    now = model_run(program, kept)
    if now.executed <= budget { return kept }
    damage = model_damage(full.picture, now.picture)

    var options = List<(F64, List<Count>)>()
    for id, each in program.loops {
      for divisor in [2, 4] {
        var cut = copy kept
        while cut[id] > max(each.fewest, kept[id] / divisor)
            and model_run(program, cut).executed > budget {
          cut[id] -= 1
        }

        if cut == kept { continue }
        trial = model_run(program, cut)
        harm = model_damage(full.picture, trial.picture) - damage
        options.push((F64(harm) / F64(now.executed - trial.executed), cut))
      }
    }

    kept = (try options.min_by(option => option.0)).1
  }
}

test "the search matches a plain greedy model" (rows: Rows, shortfall: u8) {
  set_time_limit(120s)
  expect_model(program_of(rows), shortfall)
}

test "the search matches the model when the loops paint over each other" (
  seed: u32,
  is_odd: Bool,
  shortfall: u8,
) {
  set_time_limit(120s)
  var rng = random.new(seed)
  expect_model(doodles.program(edit rng, is_odd), 3 * Int(shortfall))
}

fn expect_model(program: Program, shortfall: Int) {
  full = model_run(program, program.loops.map(each => each.count))
  budget = max(full.executed - shortfall, 0)
  if model_plan(program, budget) is some(kept) {
    sitting = paint_within(program, budget)
    expect sitting.plan.kept == kept
    expect sitting.painting == model_run(program, kept)
    expect sitting.damage == model_damage(full.picture, sitting.painting.picture)
  } else {
    expect paint_within(program, budget) fails Declined {}
  }
}
