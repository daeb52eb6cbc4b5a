// Stacks one tile of several layers, and bounds its damage.
import masks
import ./layers { Channel, PixelIndex, Tile, channel, tile_pixels }
import ./picture
import ./rounding { is_near, margin, margin_is_enough, stacked_doubt, stacking_stays_near }
import ./stages { most_stages }
import ./definitions/dabs { Dab }
import ./proofs/glaze { Site, Spot, goes_over, worst_tile }

// A tile of some layers, stacked on the linen.
pub type Stack {
  color: [Channel; 3],
  doubt: Channel,
  pub readonly site: ProofOnly<Site>,
  pub readonly dabs: ProofOnly<List<Dab>> = proof_only([]),
  pub readonly height: ProofOnly<Int> = proof_only(0),  // the number of layers
}
  // Each pixel is within its doubt of what the machine gets by painting the same strokes in turn.
  claim @site.is_valid(),
    every c in 0..3 {
      every k in 0..tile_pixels {
        is_near(@color[c][k], @doubt[k], @height, @site.spot(c, k).level(@dabs))
      }
    }

pub inline fn Stack.bare(site: ProofOnly<Site>) -> Stack {
  proved require site.is_valid()
  claim result.site == site, result.dabs.size == 0, result.height == 0

  Stack { color: layers.bare_color, doubt: [0.0; tile_pixels], site }
}

pub inline fn Stack.under(self, tile: Tile, added: F32, dabs: ProofOnly<List<Dab>>) -> Stack {
  proved require @height < most_stages, @site.is_glazed(tile, added, dabs)
  claim result.site == @site, identical(result.dabs, @dabs + dabs), result.height == @height + 1

  var color = @color
  for c in 0..3 {
    color[c] = channel(k => @color[c][k].mul_add(tile.clearness[k], tile.color[c][k]))
  }

  doubt = channel(k => stacked_doubt(@doubt[k], tile.clearness[k], added))
  prove every c in 0..3 {
    every k in 0..tile_pixels {
      is_near(color[c][k], doubt[k], @height + 1, @site.spot(c, k).level(@dabs + dabs))
    }
  } by {
    spot_stays_near(
      @site.spot(c, k),
      @color[c][k],
      @doubt[k],
      @height,
      @dabs,
      tile.color[c][k],
      tile.clearness[k],
      added,
      dabs,
    )
  }

  Stack {
    color,
    doubt,
    site: @site,
    dabs: proof_only(@dabs + dabs),
    height: proof_only(@height + 1),
  }
}

proof fn spot_stays_near(
  spot: Spot,
  stacked: F32,
  doubt: F32,
  height: Int,
  below: [Dab],
  color: F32,
  clearness: F32,
  added: F32,
  dabs: [Dab],
) {
  require 0 <= spot.x < picture.width, 0 <= spot.y < picture.height, height < most_stages
  require is_near(stacked, doubt, height, spot.level(below)),
    spot.is_glazed(color, clearness, added, dabs)
  claim is_near(
    stacked.mul_add(clearness, color),
    stacked_doubt(doubt, clearness, added),
    height + 1,
    spot.level(below + dabs),
  )

  under = spot.level(below)
  goes_over(spot, below, dabs)
  stacking_stays_near(
    stacked,
    doubt,
    height,
    under,
    color,
    clearness,
    added,
    spot.over(under, dabs),
  )
}

// A whole number for each pixel.
pub type Wholes = [i32; tile_pixels]

pub inline fn wholes(value: fn(PixelIndex) -> i32) -> Wholes {
  var values = [i32(0); tile_pixels]
  for k in 0..tile_pixels { values[k] = value(k) }
  values
}

// The range of a tile's damage.
pub data Score { least: i32, most: i32 }

pub spec fn Score.holds(self, damage: Int) -> Bool { 0 <= @least <= damage <= @most <= worst_tile }

pub spec fn are_bytes_of(bytes: [Wholes; 3], site: Site, dabs: [Dab]) -> Bool {
  every c in 0..3 {
    every k in 0..tile_pixels { bytes[c][k] == site.spot(c, k).byte(dabs) }
  }
}

// Returns the damage that the tile could have once it's rounded to bytes.
pub inline fn Stack.score(self, target: [Wholes; 3], original: ProofOnly<List<Dab>>) -> Score {
  proved require are_bytes_of(target, @site, original)
  claim result.holds(@site.distance(original, @dabs))

  spec pair = Pair { site: @site, original, other: @dabs }
  red = @gaps(0, target[0], proof_only(pair))
  green = @gaps(1, target[1], proof_only(pair))
  blue = @gaps(2, target[2], proof_only(pair))
  score_gaps([red.0, green.0, blue.0], [red.1, green.1, blue.1], proof_only(pair))
}

// Returns the least and the most that each byte of one channel could be above its target.
inline fn Stack.gaps(self, c: Size, target: Wholes, pair: ProofOnly<Pair>) -> (Wholes, Wholes) {
  proved require c < 3, pair.site == @site, identical(pair.other, @dabs)
  proved require every k in 0..tile_pixels { target[k] == @site.spot(c, k).byte(pair.original) }
  claim every k in 0..tile_pixels { -255 <= result.0[k] <= pair.gap(c, k) <= result.1[k] <= 255 }

  low = wholes(k => byte(@color[c][k] + (0.5 - margin(@doubt[k]))))
  high = wholes(k => byte(@color[c][k] + (0.5 + margin(@doubt[k]))))
  prove every k in 0..tile_pixels {
    0 <= low[k] <= @site.spot(c, k).byte(@dabs) <= high[k] <= 255
  } by {
    margin_is_enough(@color[c][k], @doubt[k], @height, @site.spot(c, k).level(@dabs))
  }

  (wholes(k => low[k] -% target[k]), wholes(k => high[k] -% target[k]))
}

inline fn byte(level: F32) -> i32 { i32(level.to_int_clamped(0, 255)) }

// One tile of two pictures.
spec data Pair { site: Site, original: List<Dab>, other: List<Dab> }

spec fn Pair.gap(self, c: Int, k: Int) -> Int {
  opaque

  claim @site.spot(c, k).distance(@original, @other) == result * result

  Int(@site.spot(c, k).byte(@other)) - @site.spot(c, k).byte(@original)
}

inline fn score_gaps(low: [Wholes; 3], high: [Wholes; 3], pair: ProofOnly<Pair>) -> Score {
  proved require every c in 0..3 {
    every k in 0..tile_pixels { -255 <= low[c][k] <= pair.gap(c, k) <= high[c][k] <= 255 }
  }

  claim result.holds(pair.site.distance(pair.original, pair.other))

  unsure =
    wholes(k => (low[0][k] ^ high[0][k]) | (low[1][k] ^ high[1][k]) | (low[2][k] ^ high[2][k]))
  if masks.bitmask_x16(k => unsure[k] != 0) == 0 {
    prove every k in 0..tile_pixels {
      low[0][k] == high[0][k] and low[1][k] == high[1][k] and low[2][k] == high[2][k]
    }

    damage = sum_of_squares(low, pair)
    return Score { least: damage, most: damage }
  }

  nearest = [nearest_of(low[0], high[0]), nearest_of(low[1], high[1]), nearest_of(low[2], high[2])]
  farthest = [
    farthest_of(low[0], high[0]),
    farthest_of(low[1], high[1]),
    farthest_of(low[2], high[2]),
  ]
  prove pair.is_at_least(nearest), pair.is_at_most(farthest)
  Score { least: sum_of_squares(nearest, pair), most: sum_of_squares(farthest, pair) }
}

inline fn nearest_of(low: Wholes, high: Wholes) -> Wholes {
  wholes(k => max(low[k], min(high[k], 0)))
}

inline fn farthest_of(low: Wholes, high: Wholes) -> Wholes {
  wholes(k => max(0 -% low[k], high[k]))
}

spec fn Pair.is_at_least(self, gaps: [Wholes; 3]) -> Bool {
  every c in 0..3 {
    every k in 0..tile_pixels { Int(gaps[c][k]).abs() <= @gap(c, k).abs() }
  }
}

spec fn Pair.is_at_most(self, gaps: [Wholes; 3]) -> Bool {
  every c in 0..3 {
    every k in 0..tile_pixels { @gap(c, k).abs() <= Int(gaps[c][k]).abs() }
  }
}

inline fn sum_of_squares(gaps: [Wholes; 3], pair: ProofOnly<Pair>) -> i32 {
  proved require every c in 0..3 {
    every k in 0..tile_pixels { -255 <= gaps[c][k] <= 255 }
  }

  claim 0 <= result <= worst_tile
  claim if pair.is_at_least(gaps) { result <= pair.site.distance(pair.original, pair.other) }
  claim if pair.is_at_most(gaps) { result >= pair.site.distance(pair.original, pair.other) }

  squares = wholes(k => square(gaps[0][k]) +% square(gaps[1][k]) +% square(gaps[2][k]))
  var sum: i32 = 0
  for k in 0..tile_pixels {
    invariant 0 <= sum <= k * 3 * 255 * 255
    invariant if pair.is_at_least(gaps) {
      sum <= pair.site.distance_of_first(pair.original, pair.other, k)
    }

    invariant if pair.is_at_most(gaps) {
      sum >= pair.site.distance_of_first(pair.original, pair.other, k)
    }

    proof squares_keep_order(gaps[0][k], pair.gap(0, k))
    proof squares_keep_order(gaps[1][k], pair.gap(1, k))
    proof squares_keep_order(gaps[2][k], pair.gap(2, k))
    sum = sum +% squares[k]
  }

  sum
}

inline fn square(gap: i32) -> i32 { gap *% gap }

proof fn squares_keep_order(a: i32, b: Int) {
  require -255 <= a <= 255
  claim square(a) == a * a, 0 <= square(a) <= 255 * 255
  claim if Int(a).abs() <= b.abs() { square(a) <= b * b }
  claim if Int(a).abs() >= b.abs() { square(a) >= b * b }
}
