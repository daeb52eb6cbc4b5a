// How far a stack of layers can be from what the machine paints, in one channel of one pixel.
//
// Doubt is in millionths of a color's level. Tame paint keeps a level from -129 to 385, where a
// rounding is off by at most 23 of those, or by 31 for the difference of two levels.
// - A stroke rounds the machine's sum, the layer's sum and its clearness. That's 78 in all, and
//   each later stroke covers up its share of them.
// - A stroke's differences and products are off by 125, but only in proportion to its cover. So
//   that's counted just once for a whole stack.
// - Lifting a layer and stacking it add less than 60, and scoring less than 55.
part proofs/rounding

import ./stages { most_stages }

// This much leaves every color in doubt.
pub const most_doubt = 1 << 30

// A little more than the uncovered share is kept, to allow for this sum's own rounding.
pub inline fn doubt_after(doubt: F32, cover: F32) -> F32 {
  if cover > 0.0 { doubt * (1.000_001 - cover) + 78.0 } else { doubt }
}

pub inline fn clearness_after(clearness: F32, cover: F32) -> F32 {
  (-clearness).mul_add(cover, clearness)
}

// Takes the ground that shows through out of a wet color.
pub inline fn peeled(wet: F32, ground: F32, clearness: F32) -> F32 {
  (-clearness).mul_add(ground, wet)
}

pub inline fn stacked_doubt(below: F32, clearness: F32, added: F32) -> F32 {
  below.mul_add(clearness, added + 60.0)
}

// Returns the most that a stack's level can be off by.
pub inline fn margin(doubt: F32) -> F32 { doubt.mul_add(1.001e-6, 1.8e-4) }

// Tame paint keeps a level like this. Then blending with no cover changes nothing, so a tile can be
// painted whole when only one of its rows is in a stroke's box.
pub spec fn is_mild(level: F32) -> Bool { -129.0 <= level <= 385.0 and not identical(level, -0.0) }

// What some strokes have left over a ground.
pub spec data Wet { level: F32, ground: F32, clearness: F32, doubt: F32 }

pub spec fn Wet.is_valid(self) -> Bool {
  is_mild(@level) and is_mild(@ground) and 0.0 <= @clearness <= 1.0 and @doubt >= 0.0
}

pub spec fn blended(under: F32, paint: F32, cover: F32) -> F32 { under + (paint - under) * cover }

pub spec fn Wet.after(self, paint: F32, cover: F32) -> Wet {
  Wet {
    level: blended(@level, paint, cover),
    ground: @ground,
    clearness: clearness_after(@clearness, cover),
    doubt: doubt_after(@doubt, cover),
  }
}

// It foretells, to within its doubt, that the same strokes would take `under` to `painted`.
pub spec fn Wet.tracks(self, under: F32, painted: F32) -> Bool {
  opaque
  clearness = unsigned(@clearness)
  @doubt >= 1.0e20
    or gap(painted, under, @level, @ground, clearness).abs() <= allowance(@doubt, clearness)
}

// The same of a layer that has been lifted off its ground.
pub spec fn glazes(color: F32, clearness: F32, doubt: F32, under: F32, painted: F32) -> Bool {
  opaque
  -800.0 <= color <= 800.0
    and 0.0 <= clearness <= 1.0
    and 0.0 <= doubt <= 1.1e9
    and (F64(painted) - F64(color) - F64(clearness) * F64(under)).abs()
      <= 1.000_001e-6 * F64(doubt) + 3.3e-5 + 1.25e-4 * (1.0 - F64(clearness))
}

// A stack of this many layers is within its doubt of what the machine has painted.
pub spec fn is_near(stacked: F32, doubt: F32, layers: Int, painted: F32) -> Bool {
  opaque
  is_mild(painted)
    and 0 <= layers <= most_stages
    and -30_000.0 <= stacked <= 30_000.0
    and 0.0 <= doubt <= 2.0e10
    and F64(doubt) <= 1.2e9 * F64(layers)
    and (F64(stacked) - F64(painted)).abs()
      <= F64(doubt) * (1.000_01e-6 + 1.0e-11 * F64(layers)) + 1.25e-4
}

pub proof fn stays_mild(under: F32, paint: F32, cover: F32) {
  require is_mild(under), -128.0 <= paint <= 384.0, 0.0 <= cover <= 1.0
  claim is_mild(blended(under, paint, cover)) by {
    cases under > 384.0
    cases under < -128.0
  }

  claim if cover == 0.0 { identical(blended(under, paint, cover), under) }
}

pub proof fn stays_valid(wet: Wet, paint: F32, cover: F32) {
  require wet.is_valid(), -128.0 <= paint <= 384.0, 0.0 <= cover <= 1.0

  spec now = wet.after(paint, cover)
  claim now.is_valid()
  claim if cover > 0.0 { now.doubt > 0.0 } else { now.clearness == wet.clearness }

  stays_mild(wet.level, paint, cover)
  clearness_rounds(wet.clearness, cover)
}

pub proof fn ground_is_tracked(wet: Wet, under: F32) {
  require is_mild(wet.ground), is_mild(under), identical(wet.level, wet.ground)
  require wet.clearness == 1.0, wet.doubt == 0.0
  claim wet.tracks(under, under)
}

pub proof fn clear_glazes(color: F32, clearness: F32, doubt: F32, under: F32) {
  require color == 0.0, clearness == 1.0, doubt == 0.0, is_mild(under)
  claim glazes(color, clearness, doubt, under, under)
}

pub proof fn stroke_is_tracked(wet: Wet, under: F32, painted: F32, paint: F32, cover: F32) {
  require wet.is_valid(), is_mild(under), is_mild(painted), wet.tracks(under, painted)
  require -128.0 <= paint <= 384.0, 0.0 <= cover <= 1.0

  spec (now, repainted) = (wet.after(paint, cover), blended(painted, paint, cover))
  claim now.tracks(under, repainted)

  unfold wet.tracks(under, painted)
  unfold now.tracks(under, repainted)
  stays_mild(wet.level, paint, cover)
  stays_mild(painted, paint, cover)
  clearness_rounds(wet.clearness, cover)
  if not (cover > 0.0) { return }

  (clearness, dimmed) = (unsigned(wet.clearness), unsigned(now.clearness))

  // Both the layer and the machine round their blends.
  blend_rounds(wet.level, paint, cover)
  blend_rounds(painted, paint, cover)
  gap_is_small(painted, under, wet.level, wet.ground, clearness)
  gap_is_small(repainted, under, now.level, wet.ground, dimmed)
  gap_is_covered(
    painted, repainted, under, wet.level, now.level, wet.ground, clearness, dimmed, paint, cover,
  )
  doubt_keeps_up(
    gap(painted, under, wet.level, wet.ground, clearness),
    gap(repainted, under, now.level, wet.ground, dimmed),
    clearness,
    dimmed,
    wet.doubt,
    cover,
  )
}

pub proof fn lifting_is_tracked(wet: Wet, under: F32, painted: F32, most: i32) {
  require wet.is_valid(), is_mild(under), is_mild(painted), wet.tracks(under, painted)
  require wet.doubt.to_int_clamped(0, most_doubt) <= most <= most_doubt

  spec color = peeled(wet.level, wet.ground, wet.clearness)
  claim glazes(color, wet.clearness, F32(most), under, painted)

  Wet { level, ground, clearness, doubt } = wet
  unfold wet.tracks(under, painted)
  unfold glazes(color, clearness, F32(most), under, painted)
  gap_is_small(painted, under, level, ground, clearness)
  prove if doubt >= 1.05e9 { most >= 1_040_000_000 }
  prove if doubt < 1.05e9 { F64(doubt) <= 1.000_000_5 * F64(F32(most)) + 1.01 }
  prove gap(painted, under, level, ground, clearness).abs()
      <= 1.000_000_6e-6 * F64(F32(most)) + 1.1e-6 + 1.25e-4 * (1.0 - F64(clearness)) by {
    cases doubt < 1.05e9, clearness > 0.0
  }

  prove (F64(color) - (F64(level) - F64(clearness) * F64(ground))).abs() <= 3.1e-5 by {
    cases color >= 0.0
  }
}

pub proof fn stacking_stays_near(
  stacked: F32,
  doubt: F32,
  layers: Int,
  under: F32,
  color: F32,
  clearness: F32,
  added: F32,
  painted: F32,
) {
  require layers < most_stages, is_near(stacked, doubt, layers, under)
  require is_mild(painted), glazes(color, clearness, added, under, painted)

  spec (now, grown) = (stacked.mul_add(clearness, color), stacked_doubt(doubt, clearness, added))
  claim is_near(now, grown, layers + 1, painted) by {
    unfold is_near(stacked, doubt, layers, under)
    unfold glazes(color, clearness, added, under, painted)
    unfold is_near(now, grown, layers + 1, painted)
    cases now >= 0.0
  }
}

pub proof fn margin_is_enough(stacked: F32, doubt: F32, layers: Int, painted: F32) {
  require is_near(stacked, doubt, layers, painted)

  spec (low, high) = (stacked + (0.5 - margin(doubt)), stacked + (0.5 + margin(doubt)))
  claim low.to_int_clamped(0, 255)
    <= (painted + 0.5).to_int_clamped(0, 255)
    <= high.to_int_clamped(0, 255)

  unfold is_near(stacked, doubt, layers, painted)
  prove low <= painted + 0.5 by { cases low >= 0.0 }
  prove painted + 0.5 <= high by { cases high >= 0.0 }
}
