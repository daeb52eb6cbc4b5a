// Measures trial paintings without painting each from the start. Each stage is painted once for
// each count that's tried, on a clear layer, and a trial is a stack of those layers. After a cut,
// only the tiles that it touched are measured again.
//
// Stacking rounds its numbers differently from painting stroke by stroke, so a color that's nearly
// halfway between two bytes could be either. A measurement is therefore a range, which always holds
// the true answer, and is nearly always narrow enough to choose by.
import masks
import cpu/simd512
import ./layers {
  Channel, Layer, Pool, Region, Slot, channel, columns, each_row, rows, tile_pixels,
}
import ./marks { WildPaint }
import ./painter { Painter }
import ./picture { Picture }
import ./program { Change, Count }
import ./stages { Stage }

// The damage that a cut adds is from `least` to `most`.
pub data Harm { least: Int, most: Int }

// The range of each tile's damage.
type Scores { least: [[i32; rows]; columns], most: [[i32; rows]; columns] }

const no_damage = Scores { least: [[0; rows]; columns], most: [[0; rows]; columns] }

// A stage with a count that's being tried. Its scores are those of the whole picture with this
// layer swapped in, and are up to date in the `scored` tiles.
type Draft { kept: Count, layer: Layer, scores: Box<Scores>, scored: Region }

// A stage as it is in the current plan, and the drafts that might replace it.
type Level { stage: Stage, layer: Layer, drafts: List<Draft> = [] }

// There are no levels if the program can't be measured in layers. Any harm is then possible.
pub type Drafts { pub readonly portrait: Picture, levels: List<Level>, scores: Box<Scores> }

const any_harm = Harm { least: -picture.worst_damage, most: picture.worst_damage }

// With up to three layers for each of these stages, and a canvas, every tile has a Slot.
const most_stages = 16

// Paints the full portrait, which is the first current plan.
pub fn Drafts.new(edit painter: Painter) -> Drafts {
  if in_layers(edit painter) is some(layered) { return layered }

  painter.pool.clear()
  Drafts {
    portrait: painter.picture(painter.program.full_plan()),
    levels: [],
    scores: Box.of(no_damage),
  }
}

fn in_layers(edit painter: Painter) -> Drafts? {
  var levels = (try painter.stages).map(stage => Level { stage, layer: Layer {} })
  if levels.size > most_stages { return none }

  canvas = painter.pool.bare_canvas()
  for edit level in levels {
    painter.paint_stage(
      level.stage,
      level.stage.count,
      edit level.layer,
      canvas,
    ) catch WildPaint(_) {
      return none
    }

    painter.pool.peel(level.layer, canvas)
  }

  portrait = painter.pool.dry(canvas)
  painter.pool.discard(canvas)
  Drafts { portrait, levels, scores: Box.of(no_damage) }
}

// Returns the harm that each change would do to the current plan. There may be two for each loop.
pub fn Drafts.weigh(edit self, edit painter: Painter, changes: [Change]) -> List<Harm> {
  claim result.size == changes.size

  @paint_drafts(edit painter, changes) catch WildPaint(_) {
    @levels.clear()
    painter.pool.clear()
  }

  @update_scores(painter.pool)
  changes.map(change => {
    level = @levels.first_where(level => level.is_for(change)) else return any_harm
    harm(level.drafts[level.draft_for(change)], level.layer, @scores)
  })
}

// Leaves one draft for each change. The others go first, so that their tiles can be used again.
fn Drafts.paint_drafts(edit self, edit painter: Painter, changes: [Change]) fails WildPaint {
  for edit level in @levels {
    for at in reverse 0..level.drafts.size {
      kept = level.drafts[at].kept
      if changes.any(change => level.is_for(change) and change.kept == kept) { continue }
      painter.pool.discard(level.drafts.swap_remove(at).layer)
    }
  }

  for change in changes {
    edit level = @levels.first_where(level => level.is_for(change)) else continue
    if level.drafts.any(draft => draft.kept == change.kept) { continue }
    var layer = Layer {}
    painter.paint_stage(level.stage, change.kept, edit layer, Layer {})
    level.drafts.push(Draft {
      kept: change.kept,
      layer,
      scores: Box.of(no_damage),
      scored: [0; columns],
    })
  }
}

// Makes one of the changes that were last weighed.
pub fn Drafts.adopt(edit self, edit pool: Pool, change: Change) {
  at = @levels.find_where(level => level.is_for(change)) else return
  draft = @levels[at].drafts.swap_remove(@levels[at].draft_for(change))
  for column in 0..columns {
    changed = draft.layer.painted[column] | @levels[at].layer.painted[column]
    each_row(changed, row => {
      @scores.least[column][row] = draft.scores.least[column][row]
      @scores.most[column][row] = draft.scores.most[column][row]
    })

    for other, edit level in @levels {
      if other == at { continue }
      for edit rival in level.drafts { rival.scored[column] &= ~changed }
    }
  }

  pool.discard(replace(edit @levels[at].layer, draft.layer))
}

fn Level.is_for(self, change: Change) -> Bool {
  @stage.loop_id is some(id) and id == change.loop_id
}

fn Level.draft_for(self, change: Change) -> Size {
  @drafts.find_where(draft => draft.kept == change.kept) else panic("the change was weighed")
}

// Outside the two layers' tiles, the trial is the same as the current painting.
simd fn harm(draft: Draft, replaced: Layer, current: Scores) -> Harm {
  simd512.enable()
  var least = 0, most = 0
  for column in 0..columns {
    each_row(draft.layer.painted[column] | replaced.painted[column], row => {
      least += draft.scores.least[column][row] - current.most[column][row]
      most += draft.scores.most[column][row] - current.least[column][row]
    })
  }

  Harm { least, most }
}

// Scores each draft wherever it differs from the current painting and isn't up to date.
simd fn Drafts.update_scores(edit self, pool: Pool) {
  simd512.enable()
  var relevant = [u64(0); most_stages], present = [0; most_stages], slots = [Slot(0); most_stages]
  for column in 0..columns {
    var wanted: u64 = 0
    for at, level in @levels {
      relevant[at] = level.layer.painted[column]
      for draft in level.drafts {
        differing = draft.layer.painted[column] | level.layer.painted[column]
        relevant[at] |= differing
        wanted |= differing & ~draft.scored[column]
      }
    }

    each_row(wanted, row => {
      var count = 0
      for at, level in @levels {
        (present[count], slots[count]) = (at, level.layer.slots[column][row])
        count += Int((relevant[at] >> row) & 1)
      }

      target = layers.tile_of(@portrait, column, row)
      var below = Stack { color: layers.bare_tile.color, doubt: [0.0; tile_pixels] }
      for i in 0..count {
        for edit draft in @levels[present[i]].drafts {
          if (draft.scored[column] >> row) & 1 == 1 { continue }
          var stack = below.under(pool, draft.layer.slots[column][row])
          for slot in slots[i + 1..count] { stack = stack.under(pool, slot) }
          (draft.scores.least[column][row], draft.scores.most[column][row]) = stack.score(target)
          draft.scored[column] |= u64(1) << row
        }

        below = below.under(pool, slots[i])
      }
    })
  }
}

// A tile of some layers, stacked on the linen. Each of a pixel's channels is within
// `doubt * error_per_stroke` of what the machine gets by painting the same strokes in turn.
//
// Tame paint keeps every color below 512 in size, where rounding is off by at most h = 2^-16, and a
// later stroke only shrinks an error. Compare both results with exact arithmetic on the same
// covers:
// - Each stroke rounds the machine's sum, by h. It rounds the layer's sum too, and its clearness,
//   which is worth another h once it's multiplied by a color. That's 3h for each stroke.
// - A stroke's difference and product are off by 3h, but only in proportion to its cover. So they
//   add up to 3h for the machine's stage, and 3h for the layer.
// - Peeling, stacking and scoring add less than 6h in all.
type Stack { color: [Channel; 3], doubt: Channel }

const error_per_stroke: F32 = 3.0 / 65_536.0
const strokes_per_layer = 4  // the last two points, counted as strokes

inline fn Stack.under(self, pool: Pool, slot: Slot) -> Stack {
  tile = pool.tiles[slot]
  depth = F32(pool.depths[slot]) + strokes_per_layer
  var color = @color
  for c in 0..3 {
    color[c] = channel(k => color[c][k].mul_add(tile.clearness[k], tile.color[c][k]))
  }

  Stack { color, doubt: channel(k => @doubt[k].mul_add(tile.clearness[k], depth)) }
}

// Returns the least and the most damage that the tile could have once it's rounded to bytes.
inline fn Stack.score(self, target: [Channel; 3]) -> (i32, i32) {
  var gaps = target, squares = [F32(0); tile_pixels], farthest = [F32(0); tile_pixels]
  for c in 0..3 {
    gaps[c] = channel(k => smaller(larger(@color[c][k], 0.0), 255.0) - target[c][k])
    whole = channel(k => nearest(gaps[c][k]))
    squares = channel(k => whole[k].mul_add(whole[k], squares[k]))
    farthest = channel(k => larger(farthest[k], (gaps[c][k] - whole[k]).abs()))
  }

  if masks.bitmask_x16(k => @doubt[k].mul_add(error_per_stroke, farthest[k]) >= 0.5) == 0 {
    damage = total(squares)
    return (damage, damage)
  }

  var least = [F32(0); tile_pixels], most = [F32(0); tile_pixels]
  for c in 0..3 {
    for k in 0..tile_pixels {
      low = nearest(larger(gaps[c][k].abs() - @doubt[k] * error_per_stroke, 0.0))
      high = nearest(smaller(gaps[c][k].abs() + @doubt[k] * error_per_stroke, 255.0))
      least[k] = low.mul_add(low, least[k])
      most[k] = high.mul_add(high, most[k])
    }
  }

  (total(least), total(most))
}

inline fn larger(a: F32, b: F32) -> F32 {
  if a > b { a } else { b }
}

inline fn smaller(a: F32, b: F32) -> F32 {
  if a < b { a } else { b }
}

inline fn nearest(n: F32) -> F32 { n.round_half_even() }

// The numbers are whole, and their sum is below 2^24, so it's exact.
inline fn total(squares: Channel) -> i32 {
  var sum: i32 = 0
  for k in 0..tile_pixels {
    sum = sum +% i32(squares[k].to_int_clamped(0, 3 * 255 * 255))
  }

  sum
}
