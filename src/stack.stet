// Stacks one tile of several layers, and bounds its damage.
import masks
import ./layers { Channel, Layer, Pool, Row, channel, tile_pixels }

// A tile of some layers, stacked on the linen. Each of a pixel's channels is within
// `doubt * error_per_stroke` of what the machine gets by painting the same strokes in turn.
//
// Tame paint keeps every color below 512 in size, where rounding is off by at most h = 2^-16, and a
// later stroke only shrinks an error. Compare both results with exact arithmetic on the same
// covers:
// - Each stroke rounds the machine's sum, by h. It rounds the layer's sum too, and its clearness,
//   which is worth another h once it's multiplied by a color. That's 3h for each stroke.
// - A stroke's difference and product are off by 3h, but only in proportion to its cover. So they
//   add up to 3h for the machine's stage, and 3h for the layer.
// - Peeling, stacking and scoring add less than 6h in all.
pub type Stack { color: [Channel; 3], doubt: Channel }

const error_per_stroke: F32 = 3.0 / 65_536.0
const strokes_per_layer = 4  // the last two points, counted as strokes

pub inline fn Stack.bare() -> Stack {
  Stack { color: layers.bare_tile.color, doubt: [0.0; tile_pixels] }
}

pub inline fn Stack.under(self, pool: Pool, layer: Layer, column: Size, row: Row) -> Stack {
  tile = pool.tile(layer, column, row)
  depth = pool.depth(layer, column, row) + strokes_per_layer
  var color = @color
  for c in 0..3 {
    color[c] = channel(k => color[c][k].mul_add(tile.clearness[k], tile.color[c][k]))
  }

  Stack { color, doubt: channel(k => @doubt[k].mul_add(tile.clearness[k], depth)) }
}

// Returns the least and the most damage that the tile could have once it's rounded to bytes.
pub inline fn Stack.score(self, target: [Channel; 3]) -> (i32, i32) {
  var gaps = target, squares = [F32(0); tile_pixels], farthest = [F32(0); tile_pixels]
  for c in 0..3 {
    gaps[c] = channel(k => smaller(larger(@color[c][k], 0.0), 255.0) - target[c][k])
    whole = channel(k => nearest(gaps[c][k]))
    squares = channel(k => whole[k].mul_add(whole[k], squares[k]))
    farthest = channel(k => larger(farthest[k], (gaps[c][k] - whole[k]).abs()))
  }

  if masks.bitmask_x16(k => @doubt[k].mul_add(error_per_stroke, farthest[k]) >= 0.5) == 0 {
    damage = total(squares)
    return (damage, damage)
  }

  var least = [F32(0); tile_pixels], most = [F32(0); tile_pixels]
  for c in 0..3 {
    for k in 0..tile_pixels {
      low = nearest(larger(gaps[c][k].abs() - @doubt[k] * error_per_stroke, 0.0))
      high = nearest(smaller(gaps[c][k].abs() + @doubt[k] * error_per_stroke, 255.0))
      least[k] = low.mul_add(low, least[k])
      most[k] = high.mul_add(high, most[k])
    }
  }

  (total(least), total(most))
}

inline fn larger(a: F32, b: F32) -> F32 {
  if a > b { a } else { b }
}

inline fn smaller(a: F32, b: F32) -> F32 {
  if a < b { a } else { b }
}

inline fn nearest(n: F32) -> F32 { n.round_half_even() }

// The numbers are whole, and their sum is below 2^24, so it's exact.
inline fn total(squares: Channel) -> i32 {
  var sum: i32 = 0
  for k in 0..tile_pixels {
    sum = sum +% i32(squares[k].to_int_clamped(0, 3 * 255 * 255))
  }

  sum
}
