// Stacks one tile of several layers, and bounds its damage.
import masks
import ./layers { Channel, Layer, Pixel, Pool, Row, channel, tile_pixels }
import ./rounding { margin, stacked_doubt }

// A tile of some layers, stacked on the linen. A pixel's doubt limits how far it is from what the
// machine gets by painting the same strokes in turn.
pub type Stack { color: [Channel; 3], doubt: Channel }

pub inline fn Stack.bare() -> Stack {
  Stack { color: layers.bare_color, doubt: [0.0; tile_pixels] }
}

pub inline fn Stack.under(self, pool: Pool, layer: Layer, column: Size, row: Row) -> Stack {
  tile = pool.tile(layer, column, row)
  added = pool.doubt(layer, column, row)
  var color = @color
  for c in 0..3 {
    color[c] = channel(k => color[c][k].mul_add(tile.clearness[k], tile.color[c][k]))
  }

  Stack { color, doubt: channel(k => stacked_doubt(@doubt[k], tile.clearness[k], added)) }
}

// A whole number for each pixel.
pub type Wholes = [i32; tile_pixels]

pub inline fn wholes(value: fn(Pixel) -> i32) -> Wholes {
  var values = [i32(0); tile_pixels]
  for k in 0..tile_pixels { values[k] = value(k) }
  values
}

// Returns the least and the most damage that the tile could have once it's rounded to bytes.
pub inline fn Stack.score(self, target: [Wholes; 3]) -> (i32, i32) {
  var low = target, high = target
  for c in 0..3 {
    low[c] = wholes(k => byte(@color[c][k] + (0.5 - margin(@doubt[k]))) -% target[c][k])
    high[c] = wholes(k => byte(@color[c][k] + (0.5 + margin(@doubt[k]))) -% target[c][k])
  }

  unsure =
    wholes(k => (low[0][k] ^ high[0][k]) | (low[1][k] ^ high[1][k]) | (low[2][k] ^ high[2][k]))
  if masks.bitmask_x16(k => unsure[k] != 0) == 0 {
    damage = sum_of_squares(low)
    return (damage, damage)
  }

  var nearest = target, farthest = target
  for c in 0..3 {
    nearest[c] = wholes(k => max(low[c][k], min(high[c][k], 0)))
    farthest[c] = wholes(k => max(0 -% low[c][k], high[c][k]))
  }

  (sum_of_squares(nearest), sum_of_squares(farthest))
}

inline fn byte(level: F32) -> i32 { i32(level.to_int_clamped(0, 255)) }

inline fn sum_of_squares(gaps: [Wholes; 3]) -> i32 {
  [red, green, blue] = gaps
  squares = wholes(k => red[k] *% red[k] +% green[k] *% green[k] +% blue[k] *% blue[k])
  var sum: i32 = 0
  for k in 0..tile_pixels { sum = sum +% squares[k] }
  sum
}
