// The search for the cuts that bring a painting within a budget of instructions.
import ./drafts { Drafts }
import ./fees { Fee }
import ./machine { Painting }
import ./meaning { all_dabs, damage_of, is_painting, one_painting }
import ./painter { Painter }
import ./picture { Damage, Picture }
import ./program { Change, Plan, Program, change_saves, fewer_is_cheaper }
import ./sheaf { Harm }

pub data Sitting { painting: Painting, plan: Plan, damage: Damage, trial_count: Size }

pub data Declined {}

// The shares of a loop's remaining iterations that the painter tries skipping, in quarters.
const skipped_quarters = [2, 3]

// A change that makes the current plan cheaper by `saved` instructions.
data Cut { change: Change, saved: Saving }
type Saving = Int where it >= 1

// What a cut was found to do. `harm` is the damage that it adds, which can be less than none.
data Trial { harm: Int, saved: Saving }

// Paints as much of the program as the fee pays for.
pub fn commission(program: Program, fee: Fee) -> Sitting fails Declined {
  // The painting never runs more instructions than the fee covers, at 1,000 for a cent.
  claim if succeeds { result.painting.executed <= 1000 * fee.units }

  // The count is that of the plan on the receipt, which leaves each loop its fewest iterations.
  claim if succeeds {
    program.allows(result.plan) and result.painting.executed == program.work(result.plan)
  }

  // Less than one iteration's worth of a short fee goes unspent.
  claim if succeeds and 1000 * fee.units < program.price(program.full_plan()) {
    is_nearly_spent(program, result.plan, 1000 * fee.units)
  }

  // A fee is declined exactly when it doesn't cover the cheapest sketch.
  claim fails == (1000 * fee.units < program.price(program.cheapest_plan()))

  // The picture is the one that the plan paints, and paying in full skips nothing.
  claim if succeeds { is_painting(result.painting.picture, program, result.plan) }
  claim if 1000 * fee.units >= program.price(program.full_plan()) {
    succeeds and result.plan == program.full_plan()
  }

  // The receipt's damage is the picture's distance from the full portrait.
  claim if succeeds { result.damage == damage_of(program, result.plan) }

  // So paying in full gives just what the plain machine paints with nothing skipped.
  claim if 1000 * fee.units >= program.price(program.full_plan()) {
    succeeds
      and result.painting
        == machine.run(program, program.full_plan(), program.price(program.full_plan()))
  }

  proof fewer_is_cheaper(program, program.cheapest_plan(), program.full_plan(), program.loops.size)
  proof one_painting(program, program.full_plan())
  paint_within(program, fees.covered(fee, program.price(program.full_plan())))
}

spec fn is_nearly_spent(program: Program, plan: Plan, budget: Int) -> Bool {
  any each in program.loops { budget - program.work(plan) < each.size }
}

// Paints the program in at most `budget` instructions. The trial paintings don't count toward that.
fn paint_within(program: Program, budget: Size) -> Sitting fails Declined {
  claim if succeeds { result.painting.executed <= budget }
  claim if succeeds {
    program.allows(result.plan) and result.painting.executed == program.work(result.plan)
  }

  claim if succeeds and budget < program.price(program.full_plan()) {
    is_nearly_spent(program, result.plan, budget)
  }

  claim fails == (budget < program.price(program.cheapest_plan()))
  claim if succeeds and budget == program.price(program.full_plan()) {
    result.plan == program.full_plan()
  }

  claim if succeeds { is_painting(result.painting.picture, program, result.plan) }
  claim if succeeds { result.damage == damage_of(program, result.plan) }

  if budget < program.price(program.cheapest_plan()) { fail Declined {} }

  var plan = program.full_plan(), trial_count: Size = 0
  if program.price(plan) <= budget {
    return Sitting { painting: paint_in_full(program), plan, damage: 0, trial_count }
  }

  var painter = Painter(program)
  var drafts =
    Drafts(edit painter, changes(possible_cuts(program, plan, program.price(plan) - budget)))
  while program.price(plan) > budget {
    invariant identical(painter.program, program) and painter.is_in_order() and program.allows(plan)
    invariant program.work(plan) > budget or is_nearly_spent(program, plan, budget)
    invariant drafts.are_of(program)
    decreases plan.kept.sum()

    proof can_be_cut(program, plan)
    cuts = possible_cuts(program, plan, program.price(plan) - budget)
    harms = drafts.weigh(edit painter, plan, changes(cuts))
    best = choose(edit painter, drafts, plan, cuts, harms)
    proof change_saves(program, plan, best.change, program.loops.size)
    plan = plan.after(best.change)
    trial_count += cuts.size
  }

  painting = painter.run(plan, budget) catch _ { never }
  Sitting {
    damage: measure(drafts.portrait(program), painting.picture, program, plan),
    painting,
    plan,
    trial_count,
  }
}

fn measure(portrait: Picture, painted: Picture, program: Program, plan: Plan) -> Damage {
  proved require is_painting(portrait, program, program.full_plan()),
    is_painting(painted, program, plan)
  claim result == damage_of(program, plan)

  picture.damage(portrait, painted)
}

fn changes(cuts: [Cut]) -> List<Change> { cuts.map(cut => cut.change) }

fn paint_in_full(program: Program) -> Painting {
  claim result.executed == program.work(program.full_plan())
  claim is_painting(result.picture, program, program.full_plan())

  var painter = Painter(program)
  painter.run(program.full_plan(), program.price(program.full_plan())) catch _ { never }
}

// Chooses by the ranges if they single out a cut, and otherwise by a run-off.
fn choose(edit painter: Painter, drafts: Drafts, plan: Plan, cuts: [Cut], harms: [Harm]) -> Cut {
  proved require harms.size == cuts.size, cuts.size > 0, painter.is_in_order()
  claim cuts.has(result)
  claim painter.is_in_order(), identical(painter.program, old painter.program)

  rivals = contenders(cuts, harms)
  if rivals is [only] {
    only
  } else {
    run_off(edit painter, drafts.portrait(painter.program), plan, rivals)
  }
}

// Returns the cuts that could be the gentlest, given the range of each one's harm.
fn contenders(cuts: [Cut], harms: [Harm]) -> List<Cut> {
  require harms.size == cuts.size
  claim result.is_empty() == cuts.is_empty()
  claim every cut in result { cuts.has(cut) }

  // A cut is left out only if another is gentler, wherever in their ranges their harms are.
  claim every at in 0..cuts.size {
    result.has(cuts[at]) or not every other in 0..cuts.size {
      harms[at].least * cuts[other].saved <= harms[other].most * cuts[at].saved
    }
  }

  worst_cases =
    List.filled_by(cuts.size, at => Trial { harm: harms[at].most, saved: cuts[at].saved })
  leader = worst_cases[gentlest(worst_cases) else return []]
  var found = List<Cut>()
  for at, cut in cuts {
    if i128(harms[at].least) * leader.saved <= i128(leader.harm) * cut.saved { found.push(cut) }
  }

  found
}

// Chooses among cuts by painting each of them stroke by stroke.
fn run_off(edit painter: Painter, portrait: Picture, plan: Plan, cuts: [Cut]) -> Cut {
  proved require cuts.size > 0, painter.is_in_order()
  claim cuts.has(result)
  claim painter.is_in_order(), identical(painter.program, old painter.program)

  damage = picture.damage(portrait, painter.picture(plan))
  trials = cuts.map(cut => Trial {
    harm: picture.damage(portrait, painter.picture(plan.after(cut.change))) - damage,
    saved: cut.saved,
  })

  cuts[gentlest(trials) else never]
}

// Lists each loop with each share skipped. No cut goes below a loop's fewest iterations, or skips
// more than it takes to save `excess` instructions.
fn possible_cuts(program: Program, plan: Plan, excess: Saving) -> List<Cut> {
  proved require program.allows(plan)
  claim every cut in result {
    is_cut_of(program, plan, cut) and cut.saved - program.loops[cut.change.loop_id].size < excess
  }

  claim if result.is_empty() {
    every id, each in program.loops { plan.kept[id] == each.fewest }
  }

  var cuts = List<Cut>()
  for id, each in program.loops {
    most = min(plan.kept[id] - each.fewest, excess.ceil_div(each.size))
    var previous = 0
    for quarters in skipped_quarters {
      skipped = min((plan.kept[id] * quarters).ceil_div(4), most)
      if skipped == previous { continue }
      previous = skipped

      cuts.push(Cut {
        change: Change { loop_id: id, kept: plan.kept[id] - skipped },
        saved: skipped * each.size,
      })
    }
  }

  cuts
}

spec fn is_cut_of(program: Program, plan: Plan, cut: Cut) -> Bool {
  Change { loop_id, kept } = cut.change
  program.loops.get(loop_id) is some(each)
    and plan.kept.get(loop_id) is some(before)
    and each.fewest <= kept < before
    and cut.saved == (before - kept) * each.size
}

proof fn can_be_cut(program: Program, plan: Plan) {
  require program.allows(plan), program.work(plan) > program.work(program.cheapest_plan())
  claim any id, each in program.loops { plan.kept[id] > each.fewest }

  if every id, each in program.loops { plan.kept[id] <= each.fewest } {
    fewer_is_cheaper(program, plan, program.cheapest_plan(), program.loops.size)
  }
}

// Returns the position of the first trial that does the least harm for each instruction saved.
fn gentlest(trials: [Trial]) -> Size? {
  claim (result is none) == trials.is_empty()
  claim if result is some(chosen) {
    chosen < trials.size and every other in trials {
      trials[chosen].harm * other.saved <= other.harm * trials[chosen].saved
    }
  }

  if trials.is_empty() { return none }
  var best: Size = 0
  for at, trial in trials {
    if i128(trial.harm) * trials[best].saved < i128(trials[best].harm) * trial.saved { best = at }
  }

  best
}
