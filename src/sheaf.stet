// The layers and scores that `drafts` keeps for one panel.
part proofs/sheaf

import masks
import cpu/simd512
import ./layers {
  Layer, PanelId, Pool, Region, RowIndex, Subject, columns, each_row, rows, tile_is_glazed,
  tile_pixels,
}
import ./marks { WildPaint }
import ./painter { Easel }
import ./panel { DryPanel, dry_shows, is_ground }
import ./program { Change, Count, Plan }
import ./scores { Harm, Scores }
import ./stack { Score, Stack, Wholes, are_bytes_of, wholes }
import ./stages { Stage, are_within, dabs_of, most_stages }
import ./definitions/dabs { Dab }
import ./proofs/glaze { alike_are_as_far, glazed_is_tame, site_of, stay_alike }
import ./proofs/scene { Scene, is_inside, is_tame_on, same_below, skips_stages, swap_is_local }
import ./proofs/tiling { in_rows }

// How many changes to one loop can be weighed at once. Where the code lists a level's drafts one by
// one, it uses an array's literal or pattern, which has to be of this size.
pub const most_drafts = 2

// A stage with a count that's being tried. One with no count is blank.
type Draft { kept: Count? = none, layer: Layer }

// A stage as it is in the current plan, and the drafts that might replace it.
type Level { kept: Count, layer: Layer, drafts: [Draft; most_drafts] }

// The scores of the whole picture with each of a level's drafts swapped in.
type Trials = [Scores; most_drafts]

// The layers of one panel, with a level for each stage.
pub type Sheaf {
  pub readonly portrait: DryPanel,
  pool: Pool,
  levels: List<Level>,
  scores: Scores,
  trials: List<Trials>,
  pub readonly panel: ProofOnly<PanelId>,
  pub readonly original: ProofOnly<List<Dab>>,
  pub readonly split: ProofOnly<List<Stage>>,
}
  claim @levels.size == @split.size
    and every at, level in @levels { level.is_of(@split[at], @panel) }
  claim every at, level in @levels { level.is_in(@pool, at) }
  claim @levels.size <= most_stages, @scores.scene.panel == @panel, @scores.is_full()
  claim dry_shows(@portrait, @panel, @original), identical(@scores.scene.original, @original)
  claim show_scene(@levels, @scores.scene), are_tried_in(@levels, @trials, @scores.scene)

pub spec fn Sheaf.is_of(self, split: [Stage], id: Int, original: [Dab]) -> Bool {
  identical(@split, split) and @panel == id and identical(@original, original)
}

// Paints the full portrait, and keeps each stage's layer.
pub fn Sheaf.new(edit easel: Easel, split: [Stage], full: Plan) -> Sheaf fails WildPaint {
  proved require are_within(split, full.kept.size), split.size <= most_stages
  claim if succeeds { result.is_of(split, easel.panel.id, dabs_of(split, full)) }

  claim easel.panel.id == old easel.panel.id

  var pool = Pool(), ground = panel.bare_ground(), levels = List<Level>()
  easel.panel.prime()
  levels.reserve(split.size)
  for at, stage in split {
    invariant easel.panel.beneath is some(beneath)
      and identical(beneath, dabs_of(split[..at], full))
    invariant easel.panel.shows([]), is_ground(ground, easel.panel.id, easel.panel.beneath)
    invariant every done, level in levels { level.is_in(pool, done) }

    kept = stage.kept(full)
    spec subject = Subject {
      name: first_name(at),
      panel: easel.panel.id,
      dabs: stage.dabs(kept, kept),
    }

    easel.paint(stage, kept)
    layer = easel.panel.peel(edit pool, edit ground, proof_only(subject))
    drafts = [
      Draft { layer: Layer(proof_only(Subject { ..subject, name: first_name(at) + 1 })) },
      Draft { layer: Layer(proof_only(Subject { ..subject, name: first_name(at) + 2 })) },
    ]
    levels.push(Level { kept, layer, drafts })
  }

  portrait = easel.panel.dry(proof_only(dabs_of(split, full)), proof_only([]))
  spec scene = Scene {
    panel: easel.panel.id,
    original: dabs_of(split, full),
    stages: levels.map(level => level.layer.subject.dabs),
  }

  proof scene_has_dabs(scene, split, full, split.size)
  prove every level in levels { is_tame_on(scene.panel, level.layer.subject.dabs) } by {
    layer_is_tame(level.layer, pool, scene.panel)
  }

  scores = Scores.undamaged(proof_only(scene))
  Sheaf {
    portrait,
    pool,
    levels,
    scores,
    trials: List.filled(split.size, [scores; most_drafts]),
    panel: proof_only(scene.panel),
    original: proof_only(scene.original),
    split: proof_only(split),
  }
}

// Returns the harm that each change would do to this panel. See `Drafts.weigh`.
pub fn Sheaf.weigh(
  edit self,
  edit easel: Easel,
  split: [Stage],
  plan: Plan,
  changes: [Change],
) -> List<Harm> fails WildPaint {
  proved require identical(@split, split), @panel == easel.panel.id
  proved require are_within(split, plan.kept.size)
  claim if succeeds {
    are_panel_harms(result, @panel, @original, split, plan, changes)
  }

  claim easel.panel.id == old easel.panel.id

  for at, stage in split {
    invariant every done in 0..at { @levels[done].kept == split[done].iterations(plan) }

    if stage.kept(plan) != @levels[at].kept { @adopt(at, stage.kept(plan)) }
    for d in 0..most_drafts {
      kept = @levels[at].drafts[d].kept else continue
      if not changes.any(change => stage.is_for(change) and change.kept == kept) { @discard(at, d) }
    }
  }

  for change in changes {
    at = position(split, change)
    if @levels[at].find_draft(change.kept) is none {
      @draft(edit easel, split[at], at, change.kept)
    }
  }

  for column in 0..columns { @update_scores(column) }
  changes.map(change => @harm(split, plan, change))
}

pub spec fn are_panel_harms(
  harms: [Harm],
  panel: Int,
  original: [Dab],
  split: [Stage],
  plan: Plan,
  changes: [Change],
) -> Bool {
  harms.size == changes.size and every at, change in changes {
    is_panel_harm(harms[at], panel, original, split, plan, change)
  }
}

pub spec fn is_panel_harm(
  harm: Harm,
  panel: Int,
  original: [Dab],
  split: [Stage],
  plan: Plan,
  change: Change,
) -> Bool {
  change.loop_id < plan.kept.size
    and harm.holds(
      in_rows(original, dabs_of(split, plan.after(change)), panel, rows)
        - in_rows(original, dabs_of(split, plan), panel, rows)
    )
}

fn position(split: [Stage], change: Change) -> Size {
  split.find_where(stage => stage.is_for(change)) else panic("each loop is a stage")
}

fn Level.find_draft(self, kept: Count?) -> Size? { @drafts.find_where(draft => draft.kept == kept) }

fn Sheaf.discard(edit self, at: Size, d: Size) {
  claim have_same_counts(@levels, old @levels)

  edit draft = @levels[at].drafts[d]
  @pool.erase(edit draft.layer)
  draft.kept = none
}

// Paints one of a level's blank drafts.
fn Sheaf.draft(edit self, edit easel: Easel, stage: Stage, at: Size, kept: Count) {
  proved require at < @split.size, identical(stage, @split[at]), stage.loop_id is not none
  proved require @panel == easel.panel.id
  claim easel.panel.id == old easel.panel.id, have_same_counts(@levels, old @levels)

  d = @levels[at].find_draft(none) else panic("a loop has more changes than drafts")
  easel.panel.clear()
  easel.paint(stage, kept)

  edit blank = @levels[at].drafts[d]
  spec subject = Subject {
    name: blank.layer.subject.name,
    panel: @panel,
    dabs: stage.dabs(kept, kept),
  }

  blank.layer = easel.panel.lift(edit @pool, proof_only(subject))
  blank.kept = kept
  proof layer_is_tame(blank.layer, @pool, @panel)
  @trials[at][d].start_over(proof_only(@scores.scene.swapped(at, subject.dabs)))
}

// Makes a draft the level's current layer.
fn Sheaf.adopt(edit self, at: Size, kept: Count) {
  claim every i, level in @levels {
    level.kept == if i == at { kept } else { (old @levels)[i].kept }
  }

  d = @levels[at].find_draft(kept) else panic("the change was weighed")
  changed = @differing(at, d)
  spec (was, dabs) = (@scores.scene, @levels[at].drafts[d].layer.subject.dabs)
  proof swap_is_local(was, at, dabs, changed)
  @scores.adopt(@trials[at][d], changed)

  for other, level in @levels {
    invariant @trials.size == @levels.size and every i, each in @levels {
      if i < other {
        each.is_tried_in(@trials[i], was.swapped(at, dabs), i)
      } else {
        each.is_tried_in(@trials[i], was, i)
      }
    }

    [first, second] = level.drafts
    proof swaps_commute(was, at, dabs, other, first.layer.subject.dabs)
    proof swaps_commute(was, at, dabs, other, second.layer.subject.dabs)
    if other == at { continue }
    if first.kept is not none { @trials[other][0].forget(changed, at, proof_only(dabs)) }
    if second.kept is not none { @trials[other][1].forget(changed, at, proof_only(dabs)) }
  }

  edit level = @levels[at]
  @pool.erase(edit level.layer)
  swap(edit level.layer, edit level.drafts[d].layer)
  (level.kept, level.drafts[d].kept) = (kept, none)
}

// Returns the tiles of a draft and of the layer that it would replace.
fn Sheaf.differing(self, at: Size, d: Size) -> Region {
  proved require at < @levels.size, d < most_drafts, @levels[at].drafts[d].kept is not none
  claim @scores.scene.can_swap(at, @levels[at].drafts[d].layer.subject.dabs, result)

  tiles_of_either(@levels[at].layer, @levels[at].drafts[d].layer)
}

fn tiles_of_either(a: Layer, b: Layer) -> Region {
  proved require a.is_whole(), b.is_whole()
  claim is_inside(result, a.subject.panel, a.subject.dabs),
    is_inside(result, b.subject.panel, b.subject.dabs)

  var either = a.painted
  for column in 0..columns { either[column] |= b.painted[column] }
  either
}

fn Sheaf.harm(self, split: [Stage], plan: Plan, change: Change) -> Harm {
  proved require identical(@split, split), are_within(split, plan.kept.size)
  proved require every at, level in @levels { level.kept == split[at].iterations(plan) }
  claim is_panel_harm(result, @panel, @original, split, plan, change)

  at = position(split, change)
  d = @levels[at].find_draft(change.kept) else panic("it was just drafted")
  differing = @differing(at, d)
  proof swap_is_local(@scores.scene, at, split[at].dabs(change.kept, change.kept), differing)
  proof change_is_swap(@scores.scene, split, plan, change, at)
  @trials[at][d].harm(@scores, differing)
}

// Returns the tiles of a column where a draft differs from the current painting, and isn't scored.
inline fn Level.unscored(self, d: Size, scores: Scores, column: Size) -> u64 {
  if @drafts[d].kept is none { return 0 }
  (@drafts[d].layer.painted[column] | @layer.painted[column]) & ~scores.scored[column]
}

// The rows of a column that need scoring: for each draft, for any, and those where a level matters.
data Backlog {
  unscored: [[u64; most_drafts]; most_stages] = [[0; most_drafts]; most_stages],
  wanted: u64 = 0,
  relevant: [u64; most_stages] = [0; most_stages],
}

spec fn Backlog.is_for(self, levels: [Level], column: Size) -> Bool {
  column < columns and every at in 0..most_stages {
    if at < levels.size {
      [first, second] = @unscored[at]
      @relevant[at] == levels[at].layer.painted[column] | first | second
        and every d in 0..most_drafts {
          @unscored[at][d] == 0 or levels[at].drafts[d].kept is not none
        }
    } else {
      @relevant[at] == 0
    }
  }
}

inline fn Sheaf.backlog(self, column: Size) -> Backlog {
  proved require column < columns
  claim result.is_for(@levels, column)

  var backlog = Backlog {}
  for at, level in @levels {
    first = level.unscored(0, @trials[at][0], column)
    second = level.unscored(1, @trials[at][1], column)
    backlog.unscored[at] = [first, second]
    backlog.wanted |= first | second
    backlog.relevant[at] = level.layer.painted[column] | first | second
  }

  backlog
}

// Scores each draft wherever it's unscored in a column.
simd fn Sheaf.update_scores(edit self, column: Size) {
  require column < columns

  simd512.enable()
  backlog = @backlog(column)

  // The tiles may be in another core's cache, and it's quicker to ask for them all at once.
  for at, level in @levels {
    @pool.prefetch(level.layer, column, backlog.wanted)
    for d, draft in level.drafts { @pool.prefetch(draft.layer, column, backlog.unscored[at][d]) }
  }

  scene = @scores.scene
  prove are_usable(@levels, @pool, scene.panel)
  each_row(backlog.wanted, row => {
    target = target_at(@portrait, column, row, scene)
    score_tile(edit @trials, @levels, @pool, backlog, column, row, target, scene)
  })
}

inline fn target_at(
  portrait: DryPanel,
  column: Size,
  row: RowIndex,
  scene: ProofOnly<Scene>,
) -> [Wholes; 3] {
  proved require column < columns, dry_shows(portrait, scene.panel, scene.original)
  claim are_bytes_of(result, site_of(scene.panel, column, row), scene.original)

  tile = portrait[column][row]
  [wholes(k => tile[0][k]), wholes(k => tile[1][k]), wholes(k => tile[2][k])]
}

// Goes up through the levels, and stacks each unscored draft between those below and above it.
inline fn score_tile(
  edit trials: [Trials],
  levels: [Level],
  pool: Pool,
  backlog: Backlog,
  column: Size,
  row: RowIndex,
  target: [Wholes; 3],
  scene: ProofOnly<Scene>,
) {
  spec site = site_of(scene.panel, column, row)
  proved require levels.size <= most_stages, backlog.is_for(levels, column)
  proved require show_scene(levels, scene), are_usable(levels, pool, scene.panel)
  proved require are_tried_in(levels, trials, scene), are_bytes_of(target, site, scene.original)
  claim are_tried_in(levels, trials, scene)

  var below = Stack.bare(proof_only(site))
  var above = u64(masks.bitmask_x16(at => backlog.relevant[at] & (u64(1) << row) != 0))
  prove every at, level in levels {
    has_bit(backlog.relevant[at], row) or site.is_missed(scene.stages[at])
  } by {
    unfold level.layer.is_whole()
  }

  spec var next = 0
  while above != 0 {
    invariant scene.are_left(site, above, next), is_stack_of(below, scene, column, row, next)
    invariant are_tried_in(levels, trials, scene)

    at = masks.first_set_bit(above)
    proof skips_stages(scene, site, below.dabs, next, at)
    above = masks.clear_first_set_bit(above)
    prove scene.are_left(site, above, at + 1)
    for d in 0..most_drafts {
      if (backlog.unscored[at][d] >> row) & 1 == 0 { continue }
      draft = levels[at].drafts[d].layer
      spec trial = scene.swapped(at, draft.subject.dabs)
      proof same_below(scene, at, draft.subject.dabs, at)
      stack = add_layer(below, pool, draft, column, row, proof_only(trial), at)
      score =
        finish_stack(stack, levels, pool, above, column, row, target, proof_only(trial), at + 1)
      trials[at][d].set(column, row, score)
    }

    below = add_layer(below, pool, levels[at].layer, column, row, scene, at)
    spec next = at + 1
  }
}

inline fn add_layer(
  stack: Stack,
  pool: Pool,
  layer: Layer,
  column: Size,
  row: RowIndex,
  scene: ProofOnly<Scene>,
  at: Size,
) -> Stack {
  proved require column < columns,
    at < scene.stages.size <= most_stages,
    is_usable(layer, pool, scene.panel)
  proved require identical(layer.subject.dabs, scene.stages[at]),
    is_stack_of(stack, scene, column, row, at)
  claim is_stack_of(result, scene, column, row, at + 1)

  tile = pool.tile(layer, column, row)
  doubt = pool.doubt(layer, column, row)
  proof tile_is_glazed(pool, layer, column, row)
  proof glazed_is_tame(stack.site, tile, doubt, layer.subject.dabs)
  proof stay_alike(stack.site, stack.dabs, scene.dabs(at), layer.subject.dabs)
  stack.under(tile, doubt, proof_only(layer.subject.dabs))
}

// Adds the levels that are `above`, which are all from `first` on, and scores the result.
inline fn finish_stack(
  lower: Stack,
  levels: [Level],
  pool: Pool,
  above: u64,
  column: Size,
  row: RowIndex,
  target: [Wholes; 3],
  scene: ProofOnly<Scene>,
  first: Size,
) -> Score {
  spec site = site_of(scene.panel, column, row)
  proved require column < columns,
    levels.size == scene.stages.size,
    are_usable(levels, pool, scene.panel)
  proved require every at in first..levels.size {
    identical(levels[at].layer.subject.dabs, scene.stages[at])
  }

  proved require scene.are_left(site, above, first), is_stack_of(lower, scene, column, row, first)
  proved require are_bytes_of(target, site, scene.original)
  claim result.holds(scene.damage(column, row))

  var stack = lower, left = above
  spec var next: Int = first
  while left != 0 {
    invariant scene.are_left(site, left, next), is_stack_of(stack, scene, column, row, next)

    at = masks.first_set_bit(left)
    proof skips_stages(scene, site, stack.dabs, next, at)
    left = masks.clear_first_set_bit(left)
    stack = add_layer(stack, pool, levels[at].layer, column, row, scene, at)
    spec next = at + 1
  }

  proof skips_stages(scene, site, stack.dabs, next, levels.size)
  proof alike_are_as_far(site, scene.original, stack.dabs, scene.dabs(levels.size), tile_pixels)
  stack.score(target, proof_only(scene.original))
}
