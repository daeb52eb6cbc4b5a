// The search for the cuts that bring a painting within a budget of instructions.
import parallel
import ./fees { Fee }
import ./machine { Painting }
import ./painter
import ./picture { Damage, Picture }
import ./program { Count, Plan, Program, fewer_is_cheaper }

pub data Sitting { painting: Painting, plan: Plan, damage: Damage, trial_count: Size }

pub data Declined {}

// The shares of a loop's remaining iterations that the painter tries skipping, in quarters.
const skipped_quarters = [2, 3]

// A plan that's cheaper than the current one by `saved` instructions.
data Cut { plan: Plan, saved: Saving }
type Saving = Int where it >= 1

// What a cut was found to do. `harm` is the damage that it adds, which can be less than none.
data Trial { harm: Int, saved: Saving }

// Paints as much of the program as the fee pays for.
pub fn commission(program: Program, fee: Fee) -> Sitting fails Declined {
  // The painting never runs more instructions than the fee covers, at 1,000 for a cent.
  claim if succeeds { result.painting.executed <= 1000 * fee.units }

  // A fee is declined exactly when it doesn't cover the cheapest sketch.
  claim fails == (1000 * fee.units < program.price(program.cheapest_plan()))

  // Paying in full gives the picture that the machine paints with nothing skipped.
  claim if 1000 * fee.units >= program.price(program.full_plan()) {
    succeeds and result.painting.picture == try_out(program, program.full_plan())
  }

  proof fewer_is_cheaper(program, program.cheapest_plan(), program.full_plan(), program.loops.size)
  paint_within(program, fees.covered(fee, program.price(program.full_plan())))
}

// Paints the program in at most `budget` instructions. The trial paintings don't count toward that.
fn paint_within(program: Program, budget: Size) -> Sitting fails Declined {
  claim if succeeds { result.painting.executed <= budget }
  claim fails == (budget < program.price(program.cheapest_plan()))
  claim if succeeds and budget == program.price(program.full_plan()) {
    result.painting.picture == try_out(program, program.full_plan())
  }

  if budget < program.price(program.cheapest_plan()) { fail Declined {} }

  var plan = program.full_plan(), damage: Damage = 0, trial_count: Size = 0
  portrait = try_out(program, plan)
  while program.price(plan) > budget {
    cuts = possible_cuts(program, plan, program.price(plan) - budget)
    trials = parallel.map(cuts, cut => Trial {
      harm: picture.damage(portrait, try_out(program, cut.plan)) - damage,
      saved: cut.saved,
    })

    best = gentlest(trials) else panic("a plan that costs more than the cheapest can be cut")
    plan = cuts[best].plan
    damage += trials[best].harm
    trial_count += trials.size
  }

  painting = painter.run(program, plan, budget) catch _ { panic("the plan is within the budget") }
  Sitting { painting, plan, damage, trial_count }
}

fn try_out(program: Program, plan: Plan) -> Picture {
  painting = painter.run(program, plan, program.price(plan)) catch _ {
    panic("a plan runs as many instructions as its price")
  }

  take painting.picture
}

// Lists each loop with each share skipped. No cut goes below a loop's fewest iterations, or skips
// more than it takes to save `excess` instructions.
fn possible_cuts(program: Program, plan: Plan, excess: Saving) -> List<Cut> {
  var cuts = List<Cut>()
  for id, each in program.loops {
    most = min(plan.kept[id] - each.fewest, excess.ceil_div(each.size))
    var previous = 0
    for quarters in skipped_quarters {
      skipped = min((plan.kept[id] * quarters).ceil_div(4), most)
      if skipped == previous { continue }
      previous = skipped

      var cheaper = copy plan
      cheaper.kept[id] -= skipped
      cuts.push(Cut { plan: cheaper, saved: skipped * each.size })
    }
  }

  cuts
}

// Returns the position of the first trial that does the least harm for each instruction saved.
fn gentlest(trials: [Trial]) -> Size? {
  claim (result is none) == trials.is_empty()
  claim if result is some(chosen) {
    chosen < trials.size and every other in trials {
      trials[chosen].harm * other.saved <= other.harm * trials[chosen].saved
    }
  }

  if trials.is_empty() { return none }
  var best: Size = 0
  for at, trial in trials {
    if i128(trial.harm) * trials[best].saved < i128(trials[best].harm) * trial.saved { best = at }
  }

  best
}
