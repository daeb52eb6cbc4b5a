// Which cuts a sitting has to take. This defines what the claims mean, and never runs. It knows
// nothing of drafts or ranges.
import ../program { Change, Plan, Program }
import ./meaning { harm_of }

// Each change is the gentlest of its round, starting from the full plan.
pub spec fn is_greedy(program: Program, budget: Int, changes: [Change]) -> Bool {
  last = changes.last() else return true
  earlier = changes[..changes.size - 1]
  is_greedy(program, budget, earlier)
    and is_gentlest(program, plan_after(program, earlier), budget, last)
}

pub spec fn plan_after(program: Program, changes: [Change]) -> Plan {
  last = changes.last() else return program.full_plan()
  plan = plan_after(program, changes[..changes.size - 1])
  if last.loop_id < plan.kept.size { plan.after(last) } else { plan }
}

pub spec fn is_gentlest(program: Program, plan: Plan, budget: Int, change: Change) -> Bool {
  excess = program.work(plan) - budget
  is_tried(program, plan, excess, change) and every other: Change {
    if is_tried(program, plan, excess, other) { is_preferred(program, plan, change, other) }
  }
}

// The painter tries keeping a half and a quarter of what's left of each loop. But it keeps a loop's
// fewest iterations, and skips no more than it takes to save `excess` instructions.
pub spec fn is_tried(program: Program, plan: Plan, excess: Int, change: Change) -> Bool {
  each = program.loops.get(change.loop_id) else return false
  left = plan.kept.get(change.loop_id) else return false
  floor = max(each.fewest, left - (excess + each.size - 1) / each.size)
  change.kept < left
    and (change.kept == max(left / 2, floor) or change.kept == max(left / 4, floor))
}

// `a` does less harm than `b` for each instruction that it saves, or wins a tie with it.
pub spec fn is_preferred(program: Program, plan: Plan, a: Change, b: Change) -> Bool {
  a_rate = harm_of(program, plan, a) * saved_by(program, plan, b)
  b_rate = harm_of(program, plan, b) * saved_by(program, plan, a)
  a_rate < b_rate or (a_rate == b_rate and not comes_before(b, a))
}

// A tie goes to the earlier loop, and then to the smaller cut.
pub spec fn comes_before(a: Change, b: Change) -> Bool {
  a.loop_id < b.loop_id or (a.loop_id == b.loop_id and a.kept > b.kept)
}

pub spec fn saved_by(program: Program, plan: Plan, change: Change) -> Int {
  each = program.loops.get(change.loop_id) else return 0
  left = plan.kept.get(change.loop_id) else return 0
  (left - change.kept) * each.size
}

pub proof fn one_more_round(program: Program, budget: Int, changes: [Change], next: Change) {
  require is_greedy(program, budget, changes),
    is_gentlest(program, plan_after(program, changes), budget, next)
  claim is_greedy(program, budget, changes + [next])
}
