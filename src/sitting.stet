// The search for the cuts that bring a painting within a budget of instructions.
part proofs/sitting

import ./drafts { Drafts }
import ./fees { Fee }
import ./machine { Painting }
import ./painter { Painter }
import ./picture { Damage, Picture }
import ./program { Change, Plan, Program, change_saves, fewer_is_cheaper }
import ./scores { Harm }
import ./sheaf { most_drafts }
import ./definitions/greedy {
  comes_before, is_greedy, is_preferred, is_tried, one_more_round, plan_after,
}
import ./definitions/meaning { all_dabs, damage_of, harm_of, is_painting, one_painting }

pub data Sitting {
  painting: Painting,
  plan: Plan,
  damage: Damage,
  trial_count: Size,
  changes: ProofOnly<List<Change>> = proof_only([]),  // the cuts that were taken
}

pub data Declined {}

// The shares of a loop's remaining iterations that the painter tries skipping, in quarters. Each
// one needs a draft.
const skipped_quarters: [Int; most_drafts] = [2, 3]

// A change that makes the current plan cheaper by `saved` instructions.
data Cut { change: Change, saved: Saving }
type Saving = Int where it >= 1

// What a cut was found to do. `harm` is the damage that it adds, which can be less than none.
data Trial { harm: Int, saved: Saving }

// Paints as much of the program as the fee pays for.
pub fn commission(program: Program, fee: Fee) -> Sitting fails Declined {
  // The painting never runs more instructions than the fee covers, at 1,000 for a cent.
  claim if succeeds { result.painting.executed <= 1000 * fee.units }

  // The count is that of the plan on the receipt, which leaves each loop its fewest iterations.
  claim if succeeds {
    program.allows(result.plan) and result.painting.executed == program.work(result.plan)
  }

  // Less than one iteration's worth of a short fee goes unspent.
  claim if succeeds and 1000 * fee.units < program.full_price() {
    is_nearly_spent(program, result.plan, 1000 * fee.units)
  }

  // A fee is declined exactly when it doesn't cover the cheapest sketch.
  claim fails == (1000 * fee.units < program.cheapest_price())

  // The picture is the one that the plan paints, and paying in full skips nothing.
  claim if succeeds { is_painting(result.painting.picture, program, result.plan) }
  claim if 1000 * fee.units >= program.full_price() {
    succeeds and result.plan == program.full_plan()
  }

  // Each cut is the gentlest of its round.
  claim if succeeds { result.plan == plan_after(program, result.changes) }
  claim if succeeds { is_greedy(program, 1000 * fee.units, result.changes) }

  // The receipt's damage is the picture's distance from the full portrait.
  claim if succeeds { result.damage == damage_of(program, result.plan) }

  // It's zero only if the picture is the full portrait.
  claim if succeeds and result.damage == 0 {
    is_painting(result.painting.picture, program, program.full_plan())
  }

  // So paying in full gives just what the plain machine paints with nothing skipped.
  claim if 1000 * fee.units >= program.full_price() {
    succeeds and result.painting == machine.run(program, program.full_plan(), program.full_price())
  }

  // The machine and the fast painter both give the plan's picture, and there's only one.
  proof one_painting(program, program.full_plan())
  paint_within(program, fees.covered(fee, program.full_price()))
}

spec fn is_nearly_spent(program: Program, plan: Plan, budget: Int) -> Bool {
  any each in program.loops { budget - program.work(plan) < each.size }
}

// Paints the program in at most `budget` instructions. The trial paintings don't count toward that.
fn paint_within(program: Program, budget: Size) -> Sitting fails Declined {
  claim if succeeds { result.painting.executed <= budget }
  claim if succeeds {
    program.allows(result.plan) and result.painting.executed == program.work(result.plan)
  }

  claim if succeeds and budget < program.full_price() {
    is_nearly_spent(program, result.plan, budget)
  }

  claim fails == (budget < program.cheapest_price())
  claim if succeeds and budget == program.full_price() { result.changes.is_empty() }

  claim if succeeds { is_painting(result.painting.picture, program, result.plan) }
  claim if succeeds { result.damage == damage_of(program, result.plan) }
  claim if succeeds { result.plan == plan_after(program, result.changes) }
  claim if succeeds { is_greedy(program, budget, result.changes) }
  claim if succeeds and result.damage == 0 {
    is_painting(result.painting.picture, program, program.full_plan())
  }

  if budget < program.cheapest_price() { fail Declined {} }

  var plan = program.full_plan(), trial_count: Size = 0
  if program.price(plan) <= budget {
    return Sitting { painting: paint_in_full(program), plan, damage: 0, trial_count }
  }

  var painter = Painter(program)
  var drafts =
    Drafts(edit painter, changes(possible_cuts(program, plan, program.price(plan) - budget)))
  spec var taken = List<Change>()
  while program.price(plan) > budget {
    invariant identical(painter.program, program) and painter.is_in_order() and program.allows(plan)
    invariant program.work(plan) > budget or is_nearly_spent(program, plan, budget)
    invariant drafts.are_of(painter)
    invariant plan == plan_after(program, taken)
    invariant is_greedy(program, budget, taken)
    decreases program.work(plan) - budget

    proof can_be_cut(program, plan)
    cuts = possible_cuts(program, plan, program.price(plan) - budget)
    harms = drafts.weigh(edit painter, plan, changes(cuts))
    best = choose(edit painter, drafts, plan, cuts, harms)
    proof change_saves(program, plan, best.change, program.loops.size)
    proof one_more_round(program, budget, taken, best.change)
    spec taken = taken + [best.change]
    plan = plan.after(best.change)
    trial_count += cuts.size
  }

  painting = painter.run(plan, budget) catch _ { never }
  Sitting {
    damage: measure(drafts.portrait(painter), painting.picture, program, plan),
    painting,
    plan,
    trial_count,
    changes: proof_only(taken),
  }
}

fn measure(portrait: Picture, painted: Picture, program: Program, plan: Plan) -> Damage {
  proved require is_painting(portrait, program, program.full_plan()),
    is_painting(painted, program, plan)
  claim result == damage_of(program, plan)
  claim if result == 0 { is_painting(painted, program, program.full_plan()) }

  picture.damage(portrait, painted)
}

fn changes(cuts: [Cut]) -> List<Change> { cuts.map(cut => cut.change) }

fn paint_in_full(program: Program) -> Painting {
  claim result.executed == program.work(program.full_plan())
  claim is_painting(result.picture, program, program.full_plan())

  var painter = Painter(program)
  painter.run(program.full_plan(), program.full_price()) catch _ { never }
}

// Chooses by the ranges if they single out a cut, and otherwise by a run-off.
fn choose(edit painter: Painter, drafts: Drafts, plan: Plan, cuts: [Cut], harms: [Harm]) -> Cut {
  proved require harms.size == cuts.size, cuts.size > 0, are_cuts_of(painter.program, plan, cuts)
  proved require painter.is_in_order(), drafts.are_of(painter)
  proved require are_harms_of(painter.program, plan, cuts, harms)

  spec program = (old painter).program
  claim cuts.has(result)
  claim is_best_of(program, plan, cuts, result)
  claim painter.is_in_order(), identical(painter.program, old painter.program)

  rivals = contenders(cuts, harms)
  best = if rivals is [only] {
    only
  } else {
    run_off(edit painter, drafts.portrait(painter), plan, rivals)
  }

  proof best_rival_is_best(program, plan, cuts, harms, rivals, best)

  best
}

spec fn are_harms_of(program: Program, plan: Plan, cuts: [Cut], harms: [Harm]) -> Bool {
  harms.size == cuts.size and every at, cut in cuts {
    harms[at].least <= harm_of(program, plan, cut.change) <= harms[at].most
  }
}

spec fn is_best_of(program: Program, plan: Plan, cuts: [Cut], best: Cut) -> Bool {
  every other in cuts { is_preferred(program, plan, best.change, other.change) }
}

spec fn are_cuts_of(program: Program, plan: Plan, cuts: [Cut]) -> Bool {
  are_in_order(cuts) and every cut in cuts { is_cut_of(program, plan, cut) }
}

spec fn are_in_order(cuts: [Cut]) -> Bool {
  every later in 0..cuts.size {
    every earlier in 0..later { comes_before(cuts[earlier].change, cuts[later].change) }
  }
}

// The leader is one of the rivals, and is sure to be gentler than any cut that isn't.
spec fn is_leader(cuts: [Cut], harms: [Harm], rivals: [Cut], leader: Int) -> Bool {
  0 <= leader < cuts.size == harms.size and rivals.has(cuts[leader]) and every at, cut in cuts {
    rivals.has(cut) or harms[leader].most * cut.saved < harms[at].least * cuts[leader].saved
  }
}

// Returns the cuts that could be the gentlest, given the range of each one's harm.
fn contenders(cuts: [Cut], harms: [Harm]) -> List<Cut> {
  require harms.size == cuts.size
  claim result.is_empty() == cuts.is_empty()
  claim every cut in result { cuts.has(cut) }
  claim if are_in_order(cuts) { are_in_order(result) }
  claim cuts.is_empty() or any leader in 0..cuts.size { is_leader(cuts, harms, result, leader) }

  // A cut is left out only if another is gentler, wherever in their ranges their harms are.
  claim every at in 0..cuts.size {
    result.has(cuts[at]) or not every other in 0..cuts.size {
      harms[at].least * cuts[other].saved <= harms[other].most * cuts[at].saved
    }
  }

  worst_cases =
    List.filled_by(cuts.size, at => Trial { harm: harms[at].most, saved: cuts[at].saved })
  first = gentlest(worst_cases) else return []
  leader = worst_cases[first]
  var found = List<Cut>()
  for at, cut in cuts {
    invariant every each in found { cuts[..at].has(each) }
    invariant every done in 0..at {
      found.has(cuts[done])
        or harms[first].most * cuts[done].saved < harms[done].least * cuts[first].saved
    }

    if i128(harms[at].least) * leader.saved <= i128(leader.harm) * cut.saved { found.push(cut) }
  }

  prove harms[first].least * cuts[first].saved <= harms[first].most * cuts[first].saved
  found
}

// Chooses among cuts by painting each of them stroke by stroke.
fn run_off(edit painter: Painter, portrait: Picture, plan: Plan, cuts: [Cut]) -> Cut {
  proved require cuts.size > 0, are_cuts_of(painter.program, plan, cuts)
  proved require painter.is_in_order(),
    is_painting(portrait, painter.program, painter.program.full_plan())

  spec program = (old painter).program
  claim cuts.has(result), is_best_of(program, plan, cuts, result)
  claim painter.is_in_order(), identical(painter.program, old painter.program)

  damage = measure(portrait, painter.picture(plan), painter.program, plan)
  var trials = List<Trial>()
  for at, cut in cuts {
    invariant trials.size == at and every done in 0..at {
      trials[done].harm == harm_of(program, plan, cuts[done].change)
        and trials[done].saved == cuts[done].saved
    }

    changed = plan.after(cut.change)
    harm = measure(portrait, painter.picture(changed), painter.program, changed) - damage
    trials.push(Trial { harm, saved: cut.saved })
  }

  cuts[gentlest(trials) else never]
}

// Lists each loop with each share skipped. No cut goes below a loop's fewest iterations, or skips
// more than it takes to save `excess` instructions.
fn possible_cuts(program: Program, plan: Plan, excess: Saving) -> List<Cut> {
  proved require program.allows(plan)
  claim every cut in result {
    is_cut_of(program, plan, cut) and cut.saved - program.loops[cut.change.loop_id].size < excess
  }

  claim are_in_order(result)
  claim every change: Change {
    is_tried(program, plan, excess, change) == result.any(cut => cut.change == change)
  }

  claim if result.is_empty() {
    every id, each in program.loops { plan.kept[id] == each.fewest }
  }

  var cuts = List<Cut>()
  for id, each in program.loops {
    invariant are_in_order(cuts),
      every cut in cuts {
        cut.change.loop_id < id and is_tried(program, plan, excess, cut.change)
      }

    invariant every change: Change {
      if change.loop_id < id and is_tried(program, plan, excess, change) {
        cuts.any(cut => cut.change == change)
      }
    }

    most = min(plan.kept[id] - each.fewest, excess.ceil_div(each.size))
    var previous = 0
    for quarters in skipped_quarters {
      skipped = min((plan.kept[id] * quarters).ceil_div(4), most)
      if skipped == previous { continue }
      previous = skipped

      cuts.push(Cut {
        change: Change { loop_id: id, kept: plan.kept[id] - skipped },
        saved: skipped * each.size,
      })
    }
  }

  cuts
}

spec fn is_cut_of(program: Program, plan: Plan, cut: Cut) -> Bool {
  Change { loop_id, kept } = cut.change
  program.loops.get(loop_id) is some(each)
    and plan.kept.get(loop_id) is some(before)
    and each.fewest <= kept < before
    and cut.saved == (before - kept) * each.size
}

// Returns the position of the first trial that does the least harm for each instruction saved.
fn gentlest(trials: [Trial]) -> Size? {
  claim (result is none) == trials.is_empty()
  claim if result is some(chosen) {
    chosen < trials.size and every other in trials {
      trials[chosen].harm * other.saved <= other.harm * trials[chosen].saved
    }
  }

  claim if result is some(chosen) {
    every earlier in trials[..chosen] {
      trials[chosen].harm * earlier.saved < earlier.harm * trials[chosen].saved
    }
  }

  if trials.is_empty() { return none }
  var best: Size = 0
  for at, trial in trials {
    if i128(trial.harm) * trials[best].saved < i128(trials[best].harm) * trial.saved { best = at }
  }

  best
}
