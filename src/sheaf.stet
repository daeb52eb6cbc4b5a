// The layers and scores that `drafts` keeps for one panel.
import masks
import cpu/simd512
import ./dabs { Dab }
import ./layers { Label, Layer, PanelId, Pool, Region, Tile, channel, columns, each_row, rows }
import ./marks { WildPaint }
import ./painter { Easel }
import ./panel { DryPanel, dry_shows, is_ground }
import ./program { Change, Count, Plan }
import ./stack { Stack, wholes }
import ./stages { Stage, are_within, dabs_of }

// The damage that a cut adds is from `least` to `most`.
pub data Harm { least: Int, most: Int } where least <= most

// The range of each tile's damage.
type Scores { least: [[i32; rows]; columns], most: [[i32; rows]; columns] }

const no_damage = Scores { least: [[0; rows]; columns], most: [[0; rows]; columns] }

// A stage with a count that's being tried. Its scores are those of the whole picture with this
// layer swapped in, and are up to date in the `scored` tiles. One with no count is blank.
type Draft {
  kept: Count? = none,
  layer: Layer,
  scores: Scores = no_damage,
  scored: Region = [0; columns],
}

// A stage as it is in the current plan, and the drafts that might replace it.
type Level { kept: Count, layer: Layer, drafts: [Draft; 2] }

spec fn Level.is_of(self, stage: Stage, panel: Int) -> Bool {
  is_layer_of(@layer, stage, @kept, panel) and every draft in @drafts {
    if draft.kept is some(kept) { is_layer_of(draft.layer, stage, kept, panel) }
  }
}

spec fn is_layer_of(layer: Layer, stage: Stage, kept: Count, panel: Int) -> Bool {
  layer.is_whole()
    and layer.label.panel == panel
    and identical(layer.label.dabs, stage.dabs(kept, kept))
}

// The pool holds its three layers, whose names no others have.
spec fn Level.is_in(self, pool: Pool, at: Int) -> Bool {
  (a, b, c) = (@layer.label.name, @drafts[0].layer.label.name, @drafts[1].layer.label.name)
  3 * at <= min(a, min(b, c))
    and max(a, max(b, c)) < 3 * at + 3
    and a != b
    and b != c
    and a != c
    and pool.holds(@layer)
    and pool.holds(@drafts[0].layer)
    and pool.holds(@drafts[1].layer)
}

// The layers of one panel, with a level for each stage.
pub type Sheaf {
  pub readonly portrait: DryPanel,
  pool: Pool,
  levels: List<Level>,
  scores: Scores = no_damage,
  pub readonly panel: ProofOnly<PanelId>,
  pub readonly split: ProofOnly<List<Stage>>,
}
  claim @levels.size == @split.size
    and every at, level in @levels { level.is_of(@split[at], @panel) }
  claim every at, level in @levels { level.is_in(@pool, at) }

pub spec fn Sheaf.is_of(self, split: [Stage], id: Int, original: [Dab]) -> Bool {
  identical(@split, split) and @panel == id and dry_shows(@portrait, id, original)
}

// A tile's levels are kept as a bit each. That also keeps a pool's slots from running out.
pub const most_stages = 16

// Paints the full portrait, and keeps each stage's layer.
pub fn Sheaf.new(edit easel: Easel, split: [Stage], full: Plan) -> Sheaf fails WildPaint {
  proved require are_within(split, full.kept.size)
  claim if succeeds { result.is_of(split, easel.panel.id, dabs_of(split, full)) }

  claim easel.panel.id == old easel.panel.id

  var pool = Pool(), ground = panel.bare_ground(), levels = List<Level>()
  easel.panel.prime()
  levels.reserve(split.size)
  for at, stage in split {
    invariant easel.panel.beneath is some(beneath)
      and identical(beneath, dabs_of(split[..at], full))
    invariant easel.panel.shows([]), is_ground(ground, easel.panel.id, easel.panel.beneath)
    invariant levels.size == at
      and every done, level in levels { level.is_of(split[done], easel.panel.id) }
    invariant every done, level in levels { level.is_in(pool, done) }

    kept = stage.kept(full)
    spec label = Label { name: 3 * at, panel: easel.panel.id, dabs: stage.dabs(kept, kept) }
    easel.paint(stage, kept)
    layer = easel.panel.peel(edit pool, edit ground, proof_only(label))
    drafts = [
      Draft { layer: Layer(proof_only(Label { ..label, name: 3 * at + 1 })) },
      Draft { layer: Layer(proof_only(Label { ..label, name: 3 * at + 2 })) },
    ]
    levels.push(Level { kept, layer, drafts })
  }

  portrait = easel.panel.dry(proof_only(dabs_of(split, full)), proof_only([]))
  Sheaf { portrait, pool, levels, panel: proof_only(easel.panel.id), split: proof_only(split) }
}

// Returns the harm that each change would do to this panel. See `Drafts.weigh`.
pub fn Sheaf.weigh(
  edit self,
  edit easel: Easel,
  split: [Stage],
  plan: Plan,
  changes: [Change],
) -> List<Harm> fails WildPaint {
  proved require identical(@split, split), @panel == easel.panel.id
  claim easel.panel.id == old easel.panel.id

  for at, stage in split {
    if stage.kept(plan) != @levels[at].kept { @adopt(at, stage.kept(plan)) }
    for d in 0..2 {
      kept = @levels[at].drafts[d].kept else continue
      if not changes.any(change => stage.is_for(change) and change.kept == kept) { @discard(at, d) }
    }
  }

  for change in changes {
    at = position(split, change)
    if @levels[at].find_draft(change.kept) is none {
      @draft(edit easel, split[at], at, change.kept)
    }
  }

  for column in 0..columns { @update_scores(column) }
  changes.map(change => @levels[position(split, change)].harm(change.kept, @scores))
}

fn position(split: [Stage], change: Change) -> Size {
  split.find_where(stage => stage.is_for(change)) else panic("each loop is a stage")
}

fn Level.find_draft(self, kept: Count?) -> Size? { @drafts.find_where(draft => draft.kept == kept) }

fn Sheaf.discard(edit self, at: Size, d: Size) {
  edit draft = @levels[at].drafts[d]
  @pool.erase(edit draft.layer)
  draft.kept = none
}

// Paints one of a level's blank drafts.
fn Sheaf.draft(edit self, edit easel: Easel, stage: Stage, at: Size, kept: Count) {
  proved require at < @split.size, identical(stage, @split[at]), stage.loop_id is not none
  proved require @panel == easel.panel.id
  claim easel.panel.id == old easel.panel.id

  d = @levels[at].find_draft(none) else panic("a loop has two changes at most")
  easel.panel.clear()
  easel.paint(stage, kept)

  edit blank = @levels[at].drafts[d]
  spec label = Label { name: blank.layer.label.name, panel: @panel, dabs: stage.dabs(kept, kept) }
  blank.layer = easel.panel.lift(edit @pool, proof_only(label))
  (blank.kept, blank.scored) = (kept, [0; columns])
}

// Makes a draft the level's current layer.
fn Sheaf.adopt(edit self, at: Size, kept: Count) {
  edit level = @levels[at]
  edit draft =
    level.drafts.first_where(draft => draft.kept == kept) else panic("the change was weighed")
  var changed = copy level.layer.painted
  for column, edit bits in changed[..] {
    bits |= draft.layer.painted[column]
    each_row(bits, row => {
      @scores.least[column][row] = draft.scores.least[column][row]
      @scores.most[column][row] = draft.scores.most[column][row]
    })
  }

  @pool.erase(edit level.layer)
  swap(edit level.layer, edit draft.layer)
  (level.kept, draft.kept) = (kept, none)

  for other, edit each in @levels {
    if other == at { continue }
    for edit rival in each.drafts {
      for column in 0..columns { rival.scored[column] &= ~changed[column] }
    }
  }
}

// Returns the tiles of a column where a draft differs from the current painting, and isn't scored.
inline fn Draft.unscored(self, replaced: Layer, column: Size) -> u64 {
  if @kept is none { return 0 }
  (@layer.painted[column] | replaced.painted[column]) & ~@scored[column]
}

// Outside the two layers' tiles, the trial is the same as the current painting.
simd fn Level.harm(self, kept: Count, current: Scores) -> Harm {
  simd512.enable()
  draft = @drafts.first_where(draft => draft.kept == kept) else panic("it was just drafted")

  // A panel's damage is well within an i32.
  var least = [i32(0); rows], most = [i32(0); rows]
  for column, painted in @layer.painted[..] {
    differing = painted | draft.layer.painted[column]
    for row in 0..rows {
      differs = differing & (u64(1) << row) != 0
      low = draft.scores.least[column][row] -% current.most[column][row]
      high = draft.scores.most[column][row] -% current.least[column][row]
      least[row] = least[row] +% if differs { low } else { 0 }
      most[row] = most[row] +% if differs { high } else { 0 }
    }
  }

  var low: i32 = 0, high: i32 = 0
  for row in 0..rows { (low, high) = (low +% least[row], high +% most[row]) }
  Harm { least: low, most: high }
}

// Scores each draft wherever it's unscored in a column.
simd fn Sheaf.update_scores(edit self, column: Size) {
  require column < columns

  simd512.enable()
  var relevant = [u64(0); most_stages], unscored = [[u64(0); 2]; most_stages], wanted: u64 = 0
  for at, edit level in @levels {
    for d, edit draft in level.drafts {
      unscored[at][d] = draft.unscored(level.layer, column)
      draft.scored[column] |= unscored[at][d]
    }

    relevant[at] = level.layer.painted[column] | unscored[at][0] | unscored[at][1]
    wanted |= unscored[at][0] | unscored[at][1]
  }

  // The tiles may be in another core's cache, and it's quicker to ask for them all at once.
  for at, level in @levels {
    @pool.prefetch(level.layer, column, wanted)
    for d, draft in level.drafts { @pool.prefetch(draft.layer, column, unscored[at][d]) }
  }

  each_row(wanted, row => {
    var target = [wholes(_ => 0); 3]
    for c in 0..3 { target[c] = wholes(k => @portrait[column][row][c][k]) }

    var below = Stack.bare()
    var above = u64(masks.bitmask_x16(at => relevant[at] & (u64(1) << row) != 0))
    while above != 0 {
      at = masks.first_set_bit(above)
      above = masks.clear_first_set_bit(above)
      for d in 0..2 {
        if (unscored[at][d] >> row) & 1 == 0 { continue }
        var stack = below.under(@pool, @levels[at].drafts[d].layer, column, row)
        each_row(above, upper => {
          stack = stack.under(@pool, @levels[upper].layer, column, row)
        })

        edit scores = @levels[at].drafts[d].scores
        (scores.least[column][row], scores.most[column][row]) = stack.score(target)
      }

      below = below.under(@pool, @levels[at].layer, column, row)
    }
  })
}
