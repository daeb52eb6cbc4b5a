// What ties a sheaf's layers and scores to the stages.
part of sheaf

spec fn Level.is_of(self, stage: Stage, panel: Int) -> Bool {
  is_layer_of(@layer, stage, @kept, panel) and every draft in @drafts {
    if draft.kept is some(kept) { is_layer_of(draft.layer, stage, kept, panel) }
  }
}

spec fn is_layer_of(layer: Layer, stage: Stage, kept: Count, panel: Int) -> Bool {
  layer.is_whole()
    and layer.subject.panel == panel
    and identical(layer.subject.dabs, stage.dabs(kept, kept))
}

// Each level has a run of names to itself: one for its layer, and one for each of its drafts.
spec fn first_name(at: Int) -> Int { (1 + most_drafts) * at }

// The pool holds its three layers, whose names no others have.
spec fn Level.is_in(self, pool: Pool, at: Int) -> Bool {
  [first, second] = @drafts
  (a, b, c) = (@layer.subject.name, first.layer.subject.name, second.layer.subject.name)
  first_name(at) <= min(a, min(b, c))
    and max(a, max(b, c)) < first_name(at + 1)
    and a != b
    and b != c
    and a != c
    and pool.holds(@layer)
    and pool.holds(first.layer)
    and pool.holds(second.layer)
}

spec fn is_usable(layer: Layer, pool: Pool, panel: Int) -> Bool {
  pool.holds(layer) and layer.is_whole() and layer.subject.panel == panel
}

spec fn show_scene(levels: [Level], scene: Scene) -> Bool {
  levels.size == scene.stages.size
    and every at, level in levels { identical(level.layer.subject.dabs, scene.stages[at]) }
}

spec fn are_usable(levels: [Level], pool: Pool, panel: Int) -> Bool {
  every level in levels {
    is_usable(level.layer, pool, panel) and every d in 0..most_drafts {
      level.drafts[d].kept is none or is_usable(level.drafts[d].layer, pool, panel)
    }
  }
}

// Each draft's scores are of the scene with that draft swapped in.
spec fn Level.is_tried_in(self, trials: Trials, scene: Scene, at: Int) -> Bool {
  every d in 0..most_drafts {
    @drafts[d].kept is none
      or identical(trials[d].scene, scene.swapped(at, @drafts[d].layer.subject.dabs))
  }
}

spec fn are_tried_in(levels: [Level], trials: [Trials], scene: Scene) -> Bool {
  trials.size == levels.size
    and every at, level in levels { level.is_tried_in(trials[at], scene, at) }
}

proof fn layer_is_tame(layer: Layer, pool: Pool, panel: Int) {
  require is_usable(layer, pool, panel)
  claim is_tame_on(panel, layer.subject.dabs)

  prove every column in 0..columns {
    every row in 0..rows { site_of(panel, column, row).is_tame(layer.subject.dabs) }
  } by {
    tile_is_glazed(pool, layer, column, row)
  }
}

spec fn is_scene_of(scene: Scene, split: [Stage], plan: Plan) -> Bool {
  scene.stages.size == split.size and every at, stage in split {
    identical(scene.stages[at], stage.dabs(stage.iterations(plan), stage.iterations(plan)))
  }
}

proof fn scene_has_dabs(scene: Scene, split: [Stage], plan: Plan, n: Int) {
  require is_scene_of(scene, split, plan), 0 <= n <= split.size
  claim identical(scene.dabs(n), dabs_of(split[..n], plan))

  if n > 0 { scene_has_dabs(scene, split, plan, n - 1) }
}

proof fn swaps_commute(scene: Scene, a: Int, a_dabs: [Dab], b: Int, b_dabs: [Dab]) {
  require 0 <= a < scene.stages.size, 0 <= b < scene.stages.size

  spec both = scene.swapped(a, a_dabs).swapped(b, b_dabs)
  claim if a == b {
    identical(both, scene.swapped(b, b_dabs))
  } else {
    identical(both, scene.swapped(b, b_dabs).swapped(a, a_dabs))
  }
}

// The stack has what the first `n` stages leave on its tile.
spec fn is_stack_of(stack: Stack, scene: Scene, column: Int, row: Int, n: Int) -> Bool {
  stack.site == site_of(scene.panel, column, row)
    and stack.height <= n
    and stack.site.are_alike(stack.dabs, scene.dabs(n))
}

spec fn have_same_counts(a: [Level], b: [Level]) -> Bool {
  a.size == b.size and every at, level in a { level.kept == b[at].kept }
}

// A change alters just its own loop's stage.
proof fn change_is_swap(scene: Scene, split: [Stage], plan: Plan, change: Change, at: Int) {
  require is_scene_of(scene, split, plan), are_within(split, plan.kept.size)
  require 0 <= at < split.size, split[at].is_for(change)

  spec trial = scene.swapped(at, split[at].dabs(change.kept, change.kept))
  claim identical(scene.dabs(split.size), dabs_of(split, plan))
  claim identical(trial.dabs(split.size), dabs_of(split, plan.after(change)))

  scene_has_dabs(trial, split, plan.after(change), split.size)
}
