// Measures trial paintings without painting each from the start. Each stage is painted once for
// each count that's tried, on a clear layer, and a trial is a stack of those layers. After a cut,
// only the tiles that it touched are measured again.
//
// Stacking rounds its numbers differently from painting stroke by stroke, so a color that's nearly
// halfway between two bytes could be either. A measurement is therefore a range, which always holds
// the true answer, and is nearly always narrow enough to choose by.
import hint
import masks
import parallel
import cpu/simd512
import ./layers {
  Channel, Layer, Pool, Region, Row, Tile, channel, columns, each_row, rows, tile_pixels,
}
import ./marks { WildPaint }
import ./painter { Easel, Painter, on_each }
import ./panel { DryPanel }
import ./picture { Picture }
import ./program { Change, Count, Plan }
import ./stages { Stage }

// The damage that a cut adds is from `least` to `most`.
pub data Harm { least: Int, most: Int }

const any_harm = Harm { least: -picture.worst_damage, most: picture.worst_damage }

pub type Drafts =
  | layered(List<Sheaf>)  // a sheaf for each panel
  | plain(Picture)        // just the portrait, if the program can't be measured in layers

// Paints the full portrait, and the drafts for the first changes that will be weighed. Doing both
// in one job keeps the cores from waiting for each other, and falling asleep.
pub fn Drafts.new(edit painter: Painter, changes: [Change]) -> Drafts {
  split = painter.stages else return without_layers(edit painter)
  if split.size > most_stages { return without_layers(edit painter) }

  plan = painter.program.full_plan()
  sheaves = on_each(edit painter.easels, (edit easel) => {
    var sheaf = Sheaf(edit easel, split)
    _ = sheaf.weigh(edit easel, split, plan, changes)
    sheaf
  }) catch WildPaint(_) {
    return without_layers(edit painter)
  }

  :layered(sheaves)
}

fn without_layers(edit painter: Painter) -> Drafts {
  :plain(painter.picture(painter.program.full_plan()))
}

pub fn Drafts.portrait(self) -> Picture {
  match self {
    :layered(sheaves) => panel.assemble(id => sheaves[id].portrait)
    :plain(picture) => picture
  }
}

// Returns the harm that each change would do to the plan, which is any harm if there are no layers.
// A loop may have two changes. The first plan is the full one, and each later one is the last with
// one of its changes made.
pub fn Drafts.weigh(edit self, edit painter: Painter, plan: Plan, changes: [Change]) -> List<Harm> {
  tested claim result.size == changes.size

  if edit self is :layered(sheaves) {
    if weigh_panels(edit sheaves, edit painter, plan, changes) is some(harms) { return harms }
    self = :plain(@portrait())
  }

  List.filled(changes.size, any_harm)
}

fn weigh_panels(
  edit sheaves: [Sheaf],
  edit painter: Painter,
  plan: Plan,
  changes: [Change],
) -> List<Harm>? {
  split = try painter.stages
  var harms = List.filled(sheaves.size, List<Harm>())
  edit easels = painter.easels[..]
  parallel.each_index(sheaves.size, id => {
    harms[id] = sheaves[id].weigh(edit easels[id], split, plan, changes)
  }) catch WildPaint(_) {
    return none
  }

  List.filled_by(changes.size, at => Harm {
    least: harms.sum(part => part[at].least),
    most: harms.sum(part => part[at].most),
  })
}

// The range of each tile's damage.
type Scores { least: [[i32; rows]; columns], most: [[i32; rows]; columns] }

const no_damage = Scores { least: [[0; rows]; columns], most: [[0; rows]; columns] }

// A stage with a count that's being tried. Its scores are those of the whole picture with this
// layer swapped in, and are up to date in the `scored` tiles. One with no count is blank.
type Draft {
  kept: Count? = none,
  layer: Layer = layers.clear_layer,
  scores: Scores = no_damage,
  scored: Region = [0; columns],
}

// A stage as it is in the current plan, and the drafts that might replace it.
type Level { kept: Count, layer: Layer, drafts: [Draft; 2] = [Draft {}, Draft {}] }

// The layers of one panel, with a level for each stage.
pub type Sheaf { portrait: DryPanel, pool: Pool, levels: List<Level>, scores: Scores = no_damage }

// A tile's levels are kept as a bit each. That also keeps a pool's slots from running out.
const most_stages = 16

// Paints the full portrait, and keeps each stage's layer.
fn Sheaf.new(edit easel: Easel, split: [Stage]) -> Sheaf fails WildPaint {
  var pool = Pool(), ground = layers.clear_layer, levels = List<Level>()
  for column in 0..columns {
    for row in 0..rows { pool.add(edit ground, column, row, layers.bare_tile, 0.0) }
  }

  easel.panel.fill(Tile { ..layers.clear_tile, color: layers.bare_tile.color })
  levels.reserve(split.size)
  for stage in split {
    easel.paint(stage, stage.count)
    levels.push(Level { kept: stage.count, layer: easel.panel.peel(edit pool, ground) })
  }

  pool.erase(edit ground)
  Sheaf { portrait: easel.panel.dry(), pool, levels }
}

fn Sheaf.weigh(
  edit self,
  edit easel: Easel,
  split: [Stage],
  plan: Plan,
  changes: [Change],
) -> List<Harm> fails WildPaint {
  for at, stage in split {
    if stage.kept(plan) != @levels[at].kept { @adopt(at, stage.kept(plan)) }
    for edit draft in @levels[at].drafts {
      kept = draft.kept else continue
      if changes.any(change => stage.is_for(change) and change.kept == kept) { continue }
      @pool.erase(edit draft.layer)
      draft.kept = none
    }
  }

  for change in changes {
    at = position(split, change)
    edit drafts = @levels[at].drafts
    if drafts.any(draft => draft.kept == change.kept) { continue }
    edit blank =
      drafts.first_where(draft => draft.kept is none) else panic("a loop has two changes at most")
    easel.panel.clear()
    easel.paint(split[at], change.kept)
    (blank.kept, blank.layer, blank.scored) =
      (change.kept, easel.panel.lift(edit @pool), [0; columns])
  }

  for column in 0..columns { @update_scores(column) }
  changes.map(change => @levels[position(split, change)].harm(change.kept, @scores))
}

fn position(split: [Stage], change: Change) -> Size {
  split.find_where(stage => stage.is_for(change)) else panic("each loop is a stage")
}

// Makes a draft the level's current layer.
fn Sheaf.adopt(edit self, at: Size, kept: Count) {
  edit level = @levels[at]
  edit draft =
    level.drafts.first_where(draft => draft.kept == kept) else panic("the change was weighed")
  var changed = copy level.layer.painted
  for column, edit bits in changed[..] {
    bits |= draft.layer.painted[column]
    each_row(bits, row => {
      @scores.least[column][row] = draft.scores.least[column][row]
      @scores.most[column][row] = draft.scores.most[column][row]
    })
  }

  @pool.erase(edit level.layer)
  swap(edit level.layer, edit draft.layer)
  (level.kept, draft.kept) = (kept, none)

  for other, edit each in @levels {
    if other == at { continue }
    for edit rival in each.drafts {
      for column in 0..columns { rival.scored[column] &= ~changed[column] }
    }
  }
}

// Returns the tiles of a column where a draft differs from the current painting, and isn't scored.
inline fn Draft.unscored(self, replaced: Layer, column: Size) -> u64 {
  if @kept is none { return 0 }
  (@layer.painted[column] | replaced.painted[column]) & ~@scored[column]
}

simd fn Level.harm(self, kept: Count, current: Scores) -> Harm {
  simd512.enable()
  draft = @drafts.first_where(draft => draft.kept == kept) else panic("it was just drafted")

  // A panel's damage is well within an i32.
  var least = [i32(0); rows], most = [i32(0); rows]
  for column, painted in @layer.painted[..] {
    differing = painted | draft.layer.painted[column]
    for row in 0..rows {
      differs = differing & (u64(1) << row) != 0
      low = draft.scores.least[column][row] -% current.most[column][row]
      high = draft.scores.most[column][row] -% current.least[column][row]
      least[row] = least[row] +% if differs { low } else { 0 }
      most[row] = most[row] +% if differs { high } else { 0 }
    }
  }

  var low: i32 = 0, high: i32 = 0
  for row in 0..rows { (low, high) = (low +% least[row], high +% most[row]) }
  Harm { least: low, most: high }
}

simd fn Sheaf.update_scores(edit self, column: Size) {
  require column < columns

  hint.no_inline()
  simd512.enable()
  var relevant = [u64(0); most_stages], unscored = [[u64(0); 2]; most_stages], wanted: u64 = 0
  for at, edit level in @levels {
    for d, edit draft in level.drafts {
      unscored[at][d] = draft.unscored(level.layer, column)
      draft.scored[column] |= unscored[at][d]
    }

    relevant[at] = level.layer.painted[column] | unscored[at][0] | unscored[at][1]
    wanted |= unscored[at][0] | unscored[at][1]
  }

  // The tiles may be in another core's cache, and it's quicker to ask for them all at once.
  for at, level in @levels {
    @pool.prefetch(level.layer, column, wanted)
    for d, draft in level.drafts { @pool.prefetch(draft.layer, column, unscored[at][d]) }
  }

  each_row(wanted, row => {
    var target = layers.bare_tile.color
    for c in 0..3 { target[c] = channel(k => F32(@portrait[column][row][c][k])) }

    var below = Stack { color: layers.bare_tile.color, doubt: [0.0; tile_pixels] }
    var above = u64(masks.bitmask_x16(at => relevant[at] & (u64(1) << row) != 0))
    while above != 0 {
      at = masks.first_set_bit(above)
      above = masks.clear_first_set_bit(above)
      for d in 0..2 {
        if (unscored[at][d] >> row) & 1 == 0 { continue }
        var stack = below.under(@pool, @levels[at].drafts[d].layer, column, row)
        each_row(above, upper => {
          stack = stack.under(@pool, @levels[upper].layer, column, row)
        })

        edit scores = @levels[at].drafts[d].scores
        (scores.least[column][row], scores.most[column][row]) = stack.score(target)
      }

      below = below.under(@pool, @levels[at].layer, column, row)
    }
  })
}

// A tile of some layers, stacked on the linen. Each of a pixel's channels is within
// `doubt * error_per_stroke` of what the machine gets by painting the same strokes in turn.
//
// Tame paint keeps every color below 512 in size, where rounding is off by at most h = 2^-16, and a
// later stroke only shrinks an error. Compare both results with exact arithmetic on the same
// covers:
// - Each stroke rounds the machine's sum, by h. It rounds the layer's sum too, and its clearness,
//   which is worth another h once it's multiplied by a color. That's 3h for each stroke.
// - A stroke's difference and product are off by 3h, but only in proportion to its cover. So they
//   add up to 3h for the machine's stage, and 3h for the layer.
// - Peeling, stacking and scoring add less than 6h in all.
type Stack { color: [Channel; 3], doubt: Channel }

const error_per_stroke: F32 = 3.0 / 65_536.0
const strokes_per_layer = 4  // the last two points, counted as strokes

inline fn Stack.under(self, pool: Pool, layer: Layer, column: Size, row: Row) -> Stack {
  tile = pool.tile(layer, column, row)
  depth = pool.depth(layer, column, row) + strokes_per_layer
  var color = @color
  for c in 0..3 {
    color[c] = channel(k => color[c][k].mul_add(tile.clearness[k], tile.color[c][k]))
  }

  Stack { color, doubt: channel(k => @doubt[k].mul_add(tile.clearness[k], depth)) }
}

// Returns the least and the most damage that the tile could have once it's rounded to bytes.
inline fn Stack.score(self, target: [Channel; 3]) -> (i32, i32) {
  var gaps = target, squares = [F32(0); tile_pixels], farthest = [F32(0); tile_pixels]
  for c in 0..3 {
    gaps[c] = channel(k => smaller(larger(@color[c][k], 0.0), 255.0) - target[c][k])
    whole = channel(k => nearest(gaps[c][k]))
    squares = channel(k => whole[k].mul_add(whole[k], squares[k]))
    farthest = channel(k => larger(farthest[k], (gaps[c][k] - whole[k]).abs()))
  }

  if masks.bitmask_x16(k => @doubt[k].mul_add(error_per_stroke, farthest[k]) >= 0.5) == 0 {
    damage = total(squares)
    return (damage, damage)
  }

  var least = [F32(0); tile_pixels], most = [F32(0); tile_pixels]
  for c in 0..3 {
    for k in 0..tile_pixels {
      low = nearest(larger(gaps[c][k].abs() - @doubt[k] * error_per_stroke, 0.0))
      high = nearest(smaller(gaps[c][k].abs() + @doubt[k] * error_per_stroke, 255.0))
      least[k] = low.mul_add(low, least[k])
      most[k] = high.mul_add(high, most[k])
    }
  }

  (total(least), total(most))
}

inline fn larger(a: F32, b: F32) -> F32 {
  if a > b { a } else { b }
}

inline fn smaller(a: F32, b: F32) -> F32 {
  if a < b { a } else { b }
}

inline fn nearest(n: F32) -> F32 { n.round_half_even() }

// The numbers are whole, and their sum is below 2^24, so it's exact.
inline fn total(squares: Channel) -> i32 {
  var sum: i32 = 0
  for k in 0..tile_pixels {
    sum = sum +% i32(squares[k].to_int_clamped(0, 3 * 255 * 255))
  }

  sum
}
