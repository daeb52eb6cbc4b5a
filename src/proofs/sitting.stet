// Why the search can always go on, and why the ranges and a run-off find the gentlest cut.
part of sitting

proof fn can_be_cut(program: Program, plan: Plan) {
  require program.allows(plan), program.work(plan) > program.work(program.cheapest_plan())
  claim any id, each in program.loops { plan.kept[id] > each.fewest }
}

proof fn best_rival_is_best(
  program: Program,
  plan: Plan,
  cuts: [Cut],
  harms: [Harm],
  rivals: [Cut],
  best: Cut,
) {
  require are_cuts_of(program, plan, cuts), are_harms_of(program, plan, cuts, harms)
  require any leader in 0..cuts.size { is_leader(cuts, harms, rivals, leader) }
  require cuts.has(best), is_best_of(program, plan, rivals, best)
  claim is_best_of(program, plan, cuts, best)

  prove every leader in 0..cuts.size {
    every at in 0..cuts.size {
      if is_leader(cuts, harms, rivals, leader) and not rivals.has(cuts[at]) {
        is_preferred(program, plan, best.change, cuts[at].change)
      }
    }
  } by {
    prove is_preferred(program, plan, best.change, cuts[leader].change)
    rates_chain(
      harm_of(program, plan, best.change),
      best.saved,
      harm_of(program, plan, cuts[leader].change),
      harms[leader].most,
      cuts[leader].saved,
      harms[at].least,
      harm_of(program, plan, cuts[at].change),
      cuts[at].saved,
    )
  }
}

proof fn rates_chain(
  a: Int,
  a_saved: Int,
  b: Int,
  b_most: Int,
  b_saved: Int,
  c_least: Int,
  c: Int,
  c_saved: Int,
) {
  require a_saved > 0, b_saved > 0, c_saved > 0, b <= b_most, c_least <= c
  require a * b_saved <= b * a_saved, b_most * c_saved < c_least * b_saved
  claim a * c_saved < c * a_saved
}
