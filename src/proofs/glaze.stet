// What it means for a tile of a layer to stand for some strokes. This is a step in the proofs.
import ../canvas { to_byte }
import ../layers { Tile, clear_tile, tile_pixels }
import ../picture { height, squared_gap, width }
import ../rounding {
  Wet, blended, clear_glazes, glazes, ground_is_tracked, is_mild, lifting_is_tracked, most_doubt,
  peeled, stays_mild, stays_valid, stroke_is_tracked,
}
import ../definitions/dabs { Dab, channel_of, one_more_coat, oval_of, shade }

// Where a tile is. Its column counts across the whole canvas.
pub spec data Site { column: Int, row: Int }

pub spec fn site_of(panel: Int, column: Int, row: Int) -> Site {
  Site { column: column * layers.panels + panel, row }
}

pub spec fn Site.is_valid(self) -> Bool { 0 <= @column < width / 8 and 0 <= @row < height / 2 }

// One channel of one pixel.
pub spec data Spot { x: Int, y: Int, c: Int }

pub spec fn Site.spot(self, c: Int, k: Int) -> Spot {
  Spot { x: @column * 8 + k % 8, y: 2 * @row + k / 8, c }
}

// The level that the dabs leave on bare linen.
pub spec fn Spot.level(self, dabs: [Dab]) -> F32 { channel_of(shade(dabs, @x, @y), @c) }

// The level that they leave over any other.
pub spec fn Spot.over(self, under: F32, dabs: [Dab]) -> F32 {
  if dabs.size == 0 { return under }
  @coat(@over(under, dabs[..dabs.size - 1]), dabs[dabs.size - 1])
}

pub spec fn Spot.coat(self, under: F32, dab: Dab) -> F32 {
  oval = oval_of(dab)
  if not (0 <= @x < width and 0 <= @y < height and oval.reaches(@x / 8, @y)) { return under }
  blended(
    under,
    channel_of(dab.brush.color, @c),
    oval.strength(F32(@x), F32(@y)) * dab.brush.opacity,
  )
}

pub proof fn goes_over(spot: Spot, below: [Dab], dabs: [Dab]) {
  require 0 <= spot.x < width, 0 <= spot.y < height
  claim identical(spot.level(below + dabs), spot.over(spot.level(below), dabs))

  if dabs.size == 0 { return }
  (earlier, last) = (dabs[..dabs.size - 1], dabs[dabs.size - 1])
  goes_over(spot, below, earlier)
}

// Over any paint, this color and clearness give what the dabs would, to within the doubt.
pub spec fn Spot.is_glazed(self, color: F32, clearness: F32, doubt: F32, dabs: [Dab]) -> Bool {
  opaque
  every under: F32 {
    if is_mild(under) {
      is_mild(@over(under, dabs)) and glazes(color, clearness, doubt, under, @over(under, dabs))
    }
  }
}

pub spec fn Spot.is_missed(self, dabs: [Dab]) -> Bool {
  opaque
  every under: F32 {
    if is_mild(under) { identical(@over(under, dabs), under) }
  }
}

pub spec fn Site.is_glazed(self, tile: Tile, doubt: F32, dabs: [Dab]) -> Bool {
  opaque
  every c in 0..3 {
    every k in 0..tile_pixels {
      @spot(c, k).is_glazed(tile.color[c][k], tile.clearness[k], doubt, dabs)
    }
  }
}

pub spec fn Site.is_missed(self, dabs: [Dab]) -> Bool {
  opaque
  every c in 0..3 {
    every k in 0..tile_pixels { @spot(c, k).is_missed(dabs) }
  }
}

pub proof fn missed_is_clear(site: Site, dabs: [Dab]) {
  require site.is_missed(dabs)
  claim site.is_glazed(clear_tile, 0.0, dabs)

  unfold site.is_missed(dabs)
  prove every c in 0..3 {
    every k in 0..tile_pixels { site.spot(c, k).is_glazed(0.0, 1.0, 0.0, dabs) }
  }
}

// The dabs have gone over its ground, and it foretells what they'd do to any other.
pub spec fn Spot.is_wet(self, wet: Wet, dabs: [Dab]) -> Bool {
  opaque
  wet.is_valid()
    and identical(wet.level, @over(wet.ground, dabs))
    and (wet.doubt > 0.0 or wet.clearness == 1.0)
    and every under: F32 {
      if is_mild(under) { foretells(wet, under, @over(under, dabs)) }
    }
}

spec fn foretells(wet: Wet, under: F32, painted: F32) -> Bool {
  is_mild(painted) and wet.tracks(under, painted) and (wet.doubt > 0.0 or identical(painted, under))
}

pub proof fn starts_wet(spot: Spot, wet: Wet) {
  require is_mild(wet.ground),
    identical(wet.level, wet.ground),
    wet.clearness == 1.0,
    wet.doubt == 0.0
  claim spot.is_wet(wet, [])
}

pub proof fn stays_wet(spot: Spot, wet: Wet, dabs: [Dab], dab: Dab, strength: F32) {
  spec (oval, paint, cover) =
    (oval_of(dab), channel_of(dab.brush.color, spot.c), strength * dab.brush.opacity)

  require 0 <= spot.x < width, 0 <= spot.y < height, spot.is_wet(wet, dabs)
  require -128.0 <= paint <= 384.0, 0.0 <= dab.brush.opacity <= 1.0
  require identical(
    strength,
    if oval.reaches(spot.x / 8, spot.y) { oval.strength(F32(spot.x), F32(spot.y)) } else { 0.0 },
  )

  claim spot.is_wet(wet.after(paint, cover), dabs + [dab])

  prove 0.0 <= strength <= 1.0, 0.0 <= cover <= 1.0
  prove every level: F32 {
    if is_mild(level) {
      identical(spot.coat(level, dab), blended(level, paint, cover))
    }
  } by {
    stays_mild(level, paint, cover)
  }

  stays_valid(wet, paint, cover)
  prove every under: F32 {
    if is_mild(under) {
      foretells(wet.after(paint, cover), under, spot.over(under, dabs + [dab]))
    }
  } by {
    stays_mild(spot.over(under, dabs), paint, cover)
    stroke_is_tracked(wet, under, spot.over(under, dabs), paint, cover)
  }
}

pub proof fn misses_spot(spot: Spot, wet: Wet, dabs: [Dab], dab: Dab) {
  require spot.is_wet(wet, dabs), not oval_of(dab).reaches(spot.x / 8, spot.y)
  claim spot.is_wet(wet, dabs + [dab])
}

pub proof fn no_doubt_is_missed(spot: Spot, wet: Wet, dabs: [Dab]) {
  require spot.is_wet(wet, dabs), not (wet.doubt > 0.0)
  claim spot.is_missed(dabs), identical(wet.level, wet.ground), spot.is_wet(wet, [])
}

pub proof fn lifted_is_glazed(spot: Spot, wet: Wet, dabs: [Dab], most: i32) {
  require spot.is_wet(wet, dabs), wet.doubt.to_int_clamped(0, most_doubt) <= most <= most_doubt

  spec color = peeled(wet.level, wet.ground, wet.clearness)
  claim spot.is_glazed(color, wet.clearness, F32(most), dabs)

  prove every under: F32 {
    if is_mild(under) {
      glazes(color, wet.clearness, F32(most), under, spot.over(under, dabs))
    }
  } by {
    lifting_is_tracked(wet, under, spot.over(under, dabs), most)
  }
}

pub const worst_tile = 3 * tile_pixels * 255 * 255

// This tile's share of `dabs.distance`.
pub spec fn Site.distance(self, original: [Dab], other: [Dab]) -> Int {
  opaque

  claim 0 <= result <= worst_tile

  @distance_of_first(original, other, tile_pixels)
}

pub spec fn Site.distance_of_first(self, original: [Dab], other: [Dab], pixels: Int) -> Int {
  claim 0 <= result <= max(pixels, 0) * 3 * 255 * 255

  if pixels <= 0 { return 0 }
  @distance_of_first(original, other, pixels - 1)
    + @spot(0, pixels - 1).distance(original, other)
    + @spot(1, pixels - 1).distance(original, other)
    + @spot(2, pixels - 1).distance(original, other)
}

pub spec fn Spot.distance(self, original: [Dab], other: [Dab]) -> Int {
  opaque

  claim 0 <= result <= 255 * 255

  squared_gap(@byte(original), @byte(other))
}

pub spec fn Spot.byte(self, dabs: [Dab]) -> u8 { to_byte(@level(dabs)) }

// Both leave the same paint here, and it's mild.
pub spec fn Site.are_alike(self, a: [Dab], b: [Dab]) -> Bool {
  opaque
  @is_valid() and every c in 0..3 {
    every k in 0..tile_pixels {
      is_mild(@spot(c, k).level(a)) and identical(@spot(c, k).level(a), @spot(c, k).level(b))
    }
  }
}

// The dabs keep any mild paint mild.
pub spec fn Site.is_tame(self, dabs: [Dab]) -> Bool {
  opaque
  every c in 0..3 {
    every k in 0..tile_pixels { @spot(c, k).is_tame(dabs) }
  }
}

spec fn Spot.is_tame(self, dabs: [Dab]) -> Bool {
  every under: F32 {
    if is_mild(under) { is_mild(@over(under, dabs)) }
  }
}

pub proof fn glazed_is_tame(site: Site, tile: Tile, doubt: F32, dabs: [Dab]) {
  require site.is_glazed(tile, doubt, dabs)
  claim site.is_tame(dabs)

  unfold site.is_glazed(tile, doubt, dabs)
}

pub proof fn stay_alike(site: Site, a: [Dab], b: [Dab], more: [Dab]) {
  require site.are_alike(a, b), site.is_tame(more)
  claim site.are_alike(a + more, b + more)

  prove every c in 0..3 {
    every k in 0..tile_pixels {
      spot = site.spot(c, k)
      is_mild(spot.level(a + more)) and identical(spot.level(a + more), spot.level(b + more))
    }
  } by {
    goes_over(site.spot(c, k), a, more)
    goes_over(site.spot(c, k), b, more)
  }
}

pub proof fn missed_is_alike(site: Site, a: [Dab], b: [Dab], more: [Dab]) {
  require site.are_alike(a, b), site.is_missed(more)
  claim site.are_alike(a, b + more), site.are_alike(b + more, a)

  unfold site.are_alike(a, b)
  prove every c in 0..3 {
    every k in 0..tile_pixels {
      identical(site.spot(c, k).level(a), site.spot(c, k).level(b + more))
    }
  } by {
    goes_over(site.spot(c, k), b, more)
  }
}

pub proof fn alike_are_as_far(site: Site, original: [Dab], a: [Dab], b: [Dab], pixels: Int) {
  require site.are_alike(a, b), pixels <= tile_pixels
  claim site.distance_of_first(original, a, pixels) == site.distance_of_first(original, b, pixels)

  if pixels <= 0 { return }
  alike_are_as_far(site, original, a, b, pixels - 1)
}

pub proof fn no_distance(site: Site, dabs: [Dab], pixels: Int) {
  claim site.distance_of_first(dabs, dabs, pixels) == 0

  if pixels > 0 { no_distance(site, dabs, pixels - 1) }
}
