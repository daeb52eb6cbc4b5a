// The rounding of one stroke. Splitting on a result's sign gets a tight bound from the prover.
part of rounding

// Makes -0 the same as 0.
spec fn unsigned(n: F32) -> F32 {
  if n > 0.0 { n } else { 0.0 }
}

// With exact arithmetic this would be 0.
spec fn gap(painted: F32, under: F32, wet: F32, ground: F32, clearness: F32) -> F64 {
  F64(painted) - F64(wet) - F64(clearness) * (F64(under) - F64(ground))
}

spec fn allowance(doubt: F32, clearness: F32) -> F64 {
  1.0e-9 + 1.0e-6 * F64(doubt) + 1.25e-4 * (1.0 - F64(clearness))
}

spec fn is_blend(now: F32, was: F32, paint: F32, cover: F32) -> Bool {
  (F64(now) - (F64(was) + (F64(paint) - F64(was)) * F64(cover))).abs()
    <= 2.3e-5 + 6.2e-5 * F64(cover)
}

spec fn is_dimmed(now: F32, was: F32, cover: F32) -> Bool {
  0.0 <= now <= 1.0
    and 0.0 <= was <= 1.0
    and (F64(now) - F64(was) * (1.0 - F64(cover))).abs() <= 6.1e-8
}

spec fn is_covered(now: F64, was: F64, cover: F32) -> Bool {
  (now - was * (1.0 - F64(cover))).abs() <= 7.75e-5 + 1.245e-4 * F64(cover)
}

proof fn blend_rounds(under: F32, paint: F32, cover: F32) {
  require is_mild(under), -128.0 <= paint <= 384.0, 0.0 <= cover <= 1.0
  claim is_blend(blended(under, paint, cover), under, paint, cover) by {
    cases paint - under >= 0.0
    cases blended(under, paint, cover) >= 0.0
  }
}

proof fn clearness_rounds(clearness: F32, cover: F32) {
  require 0.0 <= clearness <= 1.0, 0.0 <= cover <= 1.0

  spec now = clearness_after(clearness, cover)
  claim 0.0 <= now <= 1.0
  claim if cover == 0.0 { now == clearness }
  claim if cover == 0.0 { identical(unsigned(now), unsigned(clearness)) }
  claim is_dimmed(unsigned(now), unsigned(clearness), cover)
}

proof fn gap_is_small(painted: F32, under: F32, wet: F32, ground: F32, clearness: F32) {
  require is_mild(painted), is_mild(under), is_mild(wet), is_mild(ground), 0.0 <= clearness <= 1.0
  claim gap(painted, under, wet, ground, clearness).abs() <= 1030.0
}

proof fn gap_is_covered(
  painted: F32,
  repainted: F32,
  under: F32,
  wet: F32,
  wetter: F32,
  ground: F32,
  clearness: F32,
  dimmed: F32,
  paint: F32,
  cover: F32,
) {
  require is_mild(painted), is_mild(repainted), is_mild(under), is_mild(wet), is_mild(wetter)
  require is_mild(ground), -128.0 <= paint <= 384.0, 0.0 <= cover <= 1.0
  require is_blend(repainted, painted, paint, cover), is_blend(wetter, wet, paint, cover)
  require is_dimmed(dimmed, clearness, cover)
  claim is_covered(
    gap(repainted, under, wetter, ground, dimmed),
    gap(painted, under, wet, ground, clearness),
    cover,
  )
}

proof fn doubt_keeps_up(was: F64, now: F64, clearness: F32, dimmed: F32, doubt: F32, cover: F32) {
  require was.abs() <= 1030.0, now.abs() <= 1030.0, is_covered(now, was, cover)
  require 0.0 < cover <= 1.0, is_dimmed(dimmed, clearness, cover), doubt >= 0.0
  require doubt >= 1.0e20 or was.abs() <= allowance(doubt, clearness)

  spec grown = doubt_after(doubt, cover)
  claim grown >= 1.0e20 or now.abs() <= allowance(grown, dimmed)

  if doubt >= 1.0e20 { prove grown >= 1.0e12 } else { prove now.abs() <= allowance(grown, dimmed) }
}
