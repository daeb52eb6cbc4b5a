// The layers and scores that `drafts` keeps for one panel.
import masks
import cpu/simd512
import ./layers { Layer, Pool, Region, Tile, channel, columns, each_row, rows }
import ./marks { WildPaint }
import ./painter { Easel }
import ./panel { DryPanel, dry_shows }
import ./program { Change, Count, Plan }
import ./stack { Stack, wholes }
import ./stages { Stage, are_within, dabs_of }

// The damage that a cut adds is from `least` to `most`.
pub data Harm { least: Int, most: Int } where least <= most

// The range of each tile's damage.
type Scores { least: [[i32; rows]; columns], most: [[i32; rows]; columns] }

const no_damage = Scores { least: [[0; rows]; columns], most: [[0; rows]; columns] }

// A stage with a count that's being tried. Its scores are those of the whole picture with this
// layer swapped in, and are up to date in the `scored` tiles. One with no count is blank.
type Draft {
  kept: Count? = none,
  layer: Layer = layers.clear_layer,
  scores: Scores = no_damage,
  scored: Region = [0; columns],
}

// A stage as it is in the current plan, and the drafts that might replace it.
type Level { kept: Count, layer: Layer, drafts: [Draft; 2] = [Draft {}, Draft {}] }

// The layers of one panel, with a level for each stage.
pub type Sheaf {
  pub readonly portrait: DryPanel,
  pool: Pool,
  levels: List<Level>,
  scores: Scores = no_damage,
}

// A tile's levels are kept as a bit each. That also keeps a pool's slots from running out.
pub const most_stages = 16

// Paints the full portrait, and keeps each stage's layer.
pub fn Sheaf.new(edit easel: Easel, split: [Stage], full: Plan) -> Sheaf fails WildPaint {
  proved require are_within(split, full.kept.size)
  claim if succeeds {
    dry_shows(result.portrait, easel.panel.id, dabs_of(split, full))
  }

  claim easel.panel.id == old easel.panel.id

  var pool = Pool(), ground = layers.clear_layer, levels = List<Level>()
  for column in 0..columns {
    for row in 0..rows { pool.add(edit ground, column, row, layers.bare_tile, 0.0) }
  }

  easel.panel.fill(Tile { ..layers.clear_tile, color: layers.bare_tile.color })
  levels.reserve(split.size)
  for at, stage in split {
    invariant easel.panel.shows(dabs_of(split[..at], full))

    kept = stage.kept(full)
    easel.paint(stage, kept, proof_only(dabs_of(split[..at], full)))
    levels.push(Level { kept, layer: easel.panel.peel(edit pool, ground) })
  }

  pool.erase(edit ground)
  Sheaf { portrait: easel.panel.dry(proof_only(dabs_of(split, full))), pool, levels }
}

// Returns the harm that each change would do to this panel. See `Drafts.weigh`.
pub fn Sheaf.weigh(
  edit self,
  edit easel: Easel,
  split: [Stage],
  plan: Plan,
  changes: [Change],
) -> List<Harm> fails WildPaint {
  claim easel.panel.id == old easel.panel.id

  for at, stage in split {
    if stage.kept(plan) != @levels[at].kept { @adopt(at, stage.kept(plan)) }
    for edit draft in @levels[at].drafts {
      kept = draft.kept else continue
      if changes.any(change => stage.is_for(change) and change.kept == kept) { continue }
      @pool.erase(edit draft.layer)
      draft.kept = none
    }
  }

  for change in changes {
    at = position(split, change)
    edit drafts = @levels[at].drafts
    if drafts.any(draft => draft.kept == change.kept) { continue }
    edit blank =
      drafts.first_where(draft => draft.kept is none) else panic("a loop has two changes at most")
    easel.panel.clear()
    easel.paint(split[at], change.kept)
    (blank.kept, blank.layer, blank.scored) =
      (change.kept, easel.panel.lift(edit @pool), [0; columns])
  }

  for column in 0..columns { @update_scores(column) }
  changes.map(change => @levels[position(split, change)].harm(change.kept, @scores))
}

fn position(split: [Stage], change: Change) -> Size {
  split.find_where(stage => stage.is_for(change)) else panic("each loop is a stage")
}

// Makes a draft the level's current layer.
fn Sheaf.adopt(edit self, at: Size, kept: Count) {
  edit level = @levels[at]
  edit draft =
    level.drafts.first_where(draft => draft.kept == kept) else panic("the change was weighed")
  var changed = copy level.layer.painted
  for column, edit bits in changed[..] {
    bits |= draft.layer.painted[column]
    each_row(bits, row => {
      @scores.least[column][row] = draft.scores.least[column][row]
      @scores.most[column][row] = draft.scores.most[column][row]
    })
  }

  @pool.erase(edit level.layer)
  swap(edit level.layer, edit draft.layer)
  (level.kept, draft.kept) = (kept, none)

  for other, edit each in @levels {
    if other == at { continue }
    for edit rival in each.drafts {
      for column in 0..columns { rival.scored[column] &= ~changed[column] }
    }
  }
}

// Returns the tiles of a column where a draft differs from the current painting, and isn't scored.
inline fn Draft.unscored(self, replaced: Layer, column: Size) -> u64 {
  if @kept is none { return 0 }
  (@layer.painted[column] | replaced.painted[column]) & ~@scored[column]
}

// Outside the two layers' tiles, the trial is the same as the current painting.
simd fn Level.harm(self, kept: Count, current: Scores) -> Harm {
  simd512.enable()
  draft = @drafts.first_where(draft => draft.kept == kept) else panic("it was just drafted")

  // A panel's damage is well within an i32.
  var least = [i32(0); rows], most = [i32(0); rows]
  for column, painted in @layer.painted[..] {
    differing = painted | draft.layer.painted[column]
    for row in 0..rows {
      differs = differing & (u64(1) << row) != 0
      low = draft.scores.least[column][row] -% current.most[column][row]
      high = draft.scores.most[column][row] -% current.least[column][row]
      least[row] = least[row] +% if differs { low } else { 0 }
      most[row] = most[row] +% if differs { high } else { 0 }
    }
  }

  var low: i32 = 0, high: i32 = 0
  for row in 0..rows { (low, high) = (low +% least[row], high +% most[row]) }
  Harm { least: low, most: high }
}

// Scores each draft wherever it's unscored in a column.
simd fn Sheaf.update_scores(edit self, column: Size) {
  require column < columns

  simd512.enable()
  var relevant = [u64(0); most_stages], unscored = [[u64(0); 2]; most_stages], wanted: u64 = 0
  for at, edit level in @levels {
    for d, edit draft in level.drafts {
      unscored[at][d] = draft.unscored(level.layer, column)
      draft.scored[column] |= unscored[at][d]
    }

    relevant[at] = level.layer.painted[column] | unscored[at][0] | unscored[at][1]
    wanted |= unscored[at][0] | unscored[at][1]
  }

  // The tiles may be in another core's cache, and it's quicker to ask for them all at once.
  for at, level in @levels {
    @pool.prefetch(level.layer, column, wanted)
    for d, draft in level.drafts { @pool.prefetch(draft.layer, column, unscored[at][d]) }
  }

  each_row(wanted, row => {
    var target = [wholes(_ => 0); 3]
    for c in 0..3 { target[c] = wholes(k => @portrait[column][row][c][k]) }

    var below = Stack.bare()
    var above = u64(masks.bitmask_x16(at => relevant[at] & (u64(1) << row) != 0))
    while above != 0 {
      at = masks.first_set_bit(above)
      above = masks.clear_first_set_bit(above)
      for d in 0..2 {
        if (unscored[at][d] >> row) & 1 == 0 { continue }
        var stack = below.under(@pool, @levels[at].drafts[d].layer, column, row)
        each_row(above, upper => {
          stack = stack.under(@pool, @levels[upper].layer, column, row)
        })

        edit scores = @levels[at].drafts[d].scores
        (scores.least[column][row], scores.most[column][row]) = stack.score(target)
      }

      below = below.under(@pool, @levels[at].layer, column, row)
    }
  })
}
