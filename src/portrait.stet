// The drawing program. Lengths are in pixels, y goes down, and angles are in turns.
//
// Each loop scatters its strokes evenly over its part of the cat, and picks a bigger brush the more
// of its iterations are skipped. So a cheap cat is painted loosely, and isn't left full of holes.
import ./builder { Builder, Operand, Value }
import ./cats { Cat, Colors, Rgb }
import ./program { Program }

// The cat faces us, and this is its line of symmetry.
const middle = 79.5

pub fn program_for(cat: Cat) -> Program {
  colors = cat.colors()
  builder.build((edit studio) => {
    studio.repeat("backdrop", 4400, 40, (edit b, stretch) => backdrop(edit b, stretch, colors))
    studio.repeat("body fur", 5000, 20, (edit b, stretch) => body(edit b, stretch, colors))
    studio.repeat("ears", 1800, 14, (edit b, stretch) => ears(edit b, stretch, colors))
    studio.repeat("face fur", 10_500, 40, (edit b, stretch) => face(edit b, stretch, colors))
    studio.repeat("stripes", 1600, 8, (edit b, stretch) => stripes(edit b, stretch, colors))
    studio.repeat("muzzle", 800, 4, (edit b, stretch) => muzzle(edit b, stretch, colors))
    studio.repeat("eyes", 1000, 7, (edit b, stretch) => eyes(edit b, stretch, colors))
    pupils(edit studio)
    studio.repeat("nose", 160, 2, (edit b, stretch) => nose(edit b, stretch, colors))
    studio.repeat("whiskers", 400, 3, (edit b, stretch) => whiskers(edit b, stretch))
  })
}

// A color that the program computes.
type Paint { red: Value, green: Value, blue: Value }

fn paint(edit b: Builder, rgb: Rgb) -> Paint {
  Paint {
    red: b.constant(F64(rgb.red)),
    green: b.constant(F64(rgb.green)),
    blue: b.constant(F64(rgb.blue)),
  }
}

fn blend(edit b: Builder, from: Paint, into: Rgb, share: Value) -> Paint {
  Paint {
    red: b.mix(from.red, F64(into.red), share),
    green: b.mix(from.green, F64(into.green), share),
    blue: b.mix(from.blue, F64(into.blue), share),
  }
}

// Loads the brush with the paint. A light of 1 leaves it as it is. The looser the painting, the
// less the paint is mixed, so each stroke strays further toward warm or cool, and toward green or
// violet.
fn dip(edit b: Builder, mixed: Paint, light: Value, stretch: Value) {
  stray = b.minimum(loosened(edit b, stretch, 0.0, 4.5), 40.0)
  warmth = b.noise()
  b.color(
    b.multiply_add(warmth, stray, b.multiply(mixed.red, light)),
    b.multiply_add(b.noise(), b.multiply(stray, 0.55), b.multiply(mixed.green, light)),
    b.multiply_add(warmth, b.multiply(stray, -1.0), b.multiply(mixed.blue, light)),
  )
}

// Returns a coordinate that misses its mark by more, the more of the loop is skipped.
fn hurried(edit b: Builder, stretch: Value, mark: Value) -> Value {
  b.multiply_add(b.noise(), loosened(edit b, stretch, 0.0, 0.3), mark)
}

// Returns a different number in each iteration, up to `amount` away from the center.
fn jitter(edit b: Builder, center: any Operand, amount: F64) -> Value {
  b.multiply_add(b.noise(), amount, center)
}

// Returns a size for a stroke that shares an area with its loop's others. It's `full` when nothing
// is skipped.
fn loosened(edit b: Builder, stretch: Value, full: F64, growth: F64) -> Value {
  b.multiply_add(b.square_root(stretch), growth, full - growth)
}

// A point in a disc of radius 1, at (x, y). It's `radius` from the center, toward (cos, sin).
type Spot { x: Value, y: Value, radius: Value, cos: Value, sin: Value }

fn scatter_in_disc(edit b: Builder) -> Spot {
  (area, angle) = b.scatter_pair()
  radius = b.square_root(area)
  cos = b.sine(b.add(angle, 0.25))
  sin = b.sine(angle)
  Spot { x: b.multiply(radius, cos), y: b.multiply(radius, sin), radius, cos, sin }
}

// Paints a stroke on each side of the cat. `out` and `d_out` point away from the middle.
fn stroke_both_sides(
  edit b: Builder,
  out: any Operand,
  y: any Operand,
  d_out: any Operand,
  dy: any Operand,
) {
  b.stroke(b.add(middle, out), y, d_out, dy)
  b.stroke(b.subtract(middle, out), y, b.subtract(0.0, d_out), dy)
}

// The strokes swirl, and glow behind the cat's head.
fn backdrop(edit b: Builder, stretch: Value, colors: Colors) {
  (u, v) = b.scatter_pair()
  x = b.multiply_add(u, 2.0, -1.0)
  y = b.multiply_add(v, 2.0, -0.9)
  distance = b.multiply_add(x, x, b.multiply(y, y))
  glow = b.ramp(jitter(edit b, distance, 0.3), 1.6, 0.2)
  dip(
    edit b,
    blend(edit b, paint(edit b, colors.wall), colors.glow, glow),
    jitter(edit b, 1.0, 0.1),
    stretch,
  )

  swirl = b.multiply_add(b.sine(b.multiply_add(u, 1.3, v)), 0.1, -0.06)
  length = loosened(edit b, stretch, 6.0, 2.2)
  b.brush(loosened(edit b, stretch, 2.0, 1.15), 0.9)
  b.stroke(
    b.multiply_add(u, 168.0, -4.5),
    b.multiply_add(v, 136.0, -4.5),
    b.multiply(b.sine(b.add(swirl, 0.25)), length),
    b.multiply(b.sine(swirl), length),
  )
}

// The shoulders widen toward the bottom of the picture, and the chin shades the bib.
fn body(edit b: Builder, stretch: Value, colors: Colors) {
  (u, down) = b.scatter_pair()
  side = b.multiply_add(u, 2.0, -1.0)
  out = b.absolute(side)
  radius = loosened(edit b, stretch, 0.9, 0.55)
  half_width = b.multiply_add(b.square_root(down), 27.0, b.subtract(27.0, radius))

  band = b.ramp(b.sine(b.multiply_add(down, 3.2, b.multiply(out, 1.6))), 0.2, 0.9)
  coat = blend(edit b, paint(edit b, colors.coat), colors.stripes, b.multiply(band, 0.8))
  bib = b.ramp(b.multiply_add(down, 0.3, out), 0.75, 0.55)
  light = b.multiply_add(b.ramp(down, 0.25, 0.7), 0.36, b.multiply_add(side, -0.12, 0.58))
  dip(edit b, blend(edit b, coat, colors.bib, bib), jitter(edit b, light, 0.08), stretch)

  length = loosened(edit b, stretch, 3.6, 1.0)
  b.brush(radius, 0.9)
  b.stroke(
    b.multiply_add(side, half_width, middle),
    b.multiply_add(down, 48.0, 83.0),
    b.multiply(jitter(edit b, b.multiply(side, 0.4), 0.25), length),
    length,
  )
}

// Each ear is a triangle that's pink inside, and its strokes run toward the tip.
fn ears(edit b: Builder, stretch: Value, colors: Colors) {
  (u, area) = b.scatter_pair()
  side = b.multiply_add(u, 2.0, -1.0)
  down = b.square_root(area)
  from_edge = b.multiply(b.subtract(1.0, b.absolute(side)), down)
  inside = b.ramp(from_edge, 0.22, 0.4)
  rim = blend(edit b, paint(edit b, colors.coat), colors.points, b.constant(0.85))
  light = b.multiply_add(from_edge, -0.42, 0.98)
  dip(
    edit b,
    blend(edit b, rim, Rgb { red: 236, green: 150, blue: 150 }, inside),
    jitter(edit b, light, 0.08),
    stretch,
  )

  // These lead from the tip to a point on the ear's base.
  run_out = b.multiply_add(side, 16.5, -13.5)
  run_down = b.multiply_add(side, 11.0, 37.0)
  length = loosened(edit b, stretch, 0.07, 0.03)
  b.brush(loosened(edit b, stretch, 0.8, 0.32), 0.9)
  stroke_both_sides(
    edit b,
    hurried(edit b, stretch, b.multiply_add(run_out, down, 41.0)),
    b.multiply_add(run_down, down, 4.0),
    b.multiply(run_out, length),
    b.multiply(run_down, length),
  )
}

// The fur fans out from the middle of the face, which is lit from the upper left.
fn face(edit b: Builder, stretch: Value, colors: Colors) {
  spot = scatter_in_disc(edit b)
  mask = b.ramp(b.multiply_add(spot.y, -0.2, spot.radius), 0.75, 0.3)
  lit = b.multiply_add(spot.x, -0.12, b.multiply_add(spot.y, -0.05, 1.04))
  light = b.multiply_add(b.ramp(spot.radius, 0.7, 1.0), -0.14, lit)
  dip(
    edit b,
    blend(edit b, paint(edit b, colors.coat), colors.points, mask),
    jitter(edit b, light, 0.09),
    stretch,
  )

  // A long stroke starts further in, so that the head stays the same size.
  length = loosened(edit b, stretch, 3.0, 0.85)
  inset = b.multiply(length, 0.55)
  cheeks = b.multiply_add(spot.y, 6.0, b.subtract(47.0, inset))
  b.brush(loosened(edit b, stretch, 0.8, 0.55), 0.9)
  b.stroke(
    b.multiply_add(spot.x, cheeks, middle),
    b.multiply_add(spot.y, b.subtract(37.0, inset), 62.0),
    b.multiply(spot.cos, length),
    b.multiply(b.multiply_add(b.noise(), loosened(edit b, stretch, 0.3, 0.03), spot.sin), length),
  )
}

// Five stripes on each side fan out from between the eyes, from the forehead round to the cheek.
fn stripes(edit b: Builder, stretch: Value, colors: Colors) {
  (u, along) = b.scatter_pair()
  stripe = b.floor(b.multiply(u, 5.0))
  is_on_cheek = b.ramp(stripe, 2.0, 3.0)
  bend = b.multiply(b.sine(b.multiply(along, 0.5)), -0.006)
  angle = b.multiply_add(stripe, 0.052, b.multiply_add(is_on_cheek, 0.105, b.add(bend, 0.005)))
  out = b.sine(angle)
  down = b.sine(b.add(angle, 0.75))
  dip(edit b, paint(edit b, colors.stripes), jitter(edit b, 1.0, 0.2), stretch)

  // The stripes start clear of the eyes, and get wider toward the edge of the face.
  start = b.minimum(b.multiply_add(stripe, 7.5, 13.0), 33.0)
  end = b.minimum(b.multiply_add(stripe, b.multiply_add(stripe, 1.0, -0.5), 33.0), 46.0)
  distance = b.mix(start, end, along)
  aside = b.multiply(b.noise(), b.multiply_add(along, 1.3, 0.3))
  length = loosened(edit b, stretch, 2.0, 0.4)
  b.brush(
    loosened(edit b, stretch, 0.7, 0.2),
    b.minimum(loosened(edit b, stretch, 0.3, 0.12), 0.85),
  )
  stroke_both_sides(
    edit b,
    b.multiply_add(out, distance, b.multiply(down, aside)),
    b.multiply_add(down, distance, b.subtract(60.0, b.multiply(out, aside))),
    b.multiply(out, length),
    b.multiply(down, length),
  )
}

// Each iteration adds a hair to the chin, and one to each whisker pad.
fn muzzle(edit b: Builder, stretch: Value, colors: Colors) {
  spot = scatter_in_disc(edit b)
  light = jitter(edit b, b.multiply_add(spot.y, -0.06, 0.97), 0.04)
  dip(edit b, paint(edit b, colors.muzzle), light, stretch)
  b.brush(loosened(edit b, stretch, 0.9, 0.3), b.multiply_add(spot.radius, -0.5, 1.0))

  length = loosened(edit b, stretch, 2.2, 0.4)
  dx = b.multiply(spot.cos, length)
  dy = b.multiply(spot.sin, length)
  b.stroke(b.multiply_add(spot.x, 9.0, middle), b.multiply_add(spot.y, 5.0, 90.0), dx, dy)
  stroke_both_sides(
    edit b,
    b.multiply_add(spot.x, 9.0, 7.5),
    b.multiply_add(spot.y, 6.0, 82.0),
    dx,
    dy,
  )
}

const eye_out = 19.5
const eye_y = 61.0
const ink = Rgb { red: 20, green: 14, blue: 18 }

// Each eye slants up and out, and has a dark rim. Its strokes go round it.
fn eyes(edit b: Builder, stretch: Value, colors: Colors) {
  spot = scatter_in_disc(edit b)
  rim = b.ramp(b.multiply_add(spot.y, -0.08, spot.radius), 0.8, 0.88)
  light = jitter(edit b, b.multiply_add(spot.y, 0.3, 0.98), 0.1)
  dip(edit b, blend(edit b, paint(edit b, colors.eyes), ink, rim), light, stretch)

  length = loosened(edit b, stretch, 1.4, 0.5)
  b.brush(loosened(edit b, stretch, 0.8, 0.25), 0.95)
  stroke_both_sides(
    edit b,
    hurried(edit b, stretch, b.multiply_add(spot.x, 10.5, eye_out)),
    b.multiply_add(spot.y, 8.0, b.multiply_add(spot.x, -2.0, eye_y)),
    b.multiply(spot.sin, b.subtract(0.0, length)),
    b.multiply(spot.cos, length),
  )
}

// These four strokes aren't in a loop, so even the cheapest cat looks back at you.
fn pupils(edit b: Builder) {
  b.color(F64(ink.red), F64(ink.green), F64(ink.blue))
  b.brush(3.6, 1.0)
  stroke_both_sides(edit b, eye_out - 0.5, eye_y, 0.0, 7.2)

  b.color(255.0, 255.0, 255.0)
  b.brush(1.7, 0.95)
  for x in [middle - eye_out - 2.0, middle + eye_out - 3.0] { b.stroke(x, eye_y - 3.0, 1.8, 0.0) }
}

// Each iteration adds to the curl of the mouth, to the line above it, and to the nose.
fn nose(edit b: Builder, stretch: Value, colors: Colors) {
  (along, area) = b.scatter_pair()
  length = loosened(edit b, stretch, 0.9, 0.4)
  curl = b.multiply(along, 0.42)
  b.color(70.0, 40.0, 40.0)
  b.brush(0.8, b.minimum(loosened(edit b, stretch, 0.25, 0.15), 0.9))
  b.stroke(middle, b.multiply_add(along, 4.0, 79.5), 0.0, length)
  stroke_both_sides(
    edit b,
    b.multiply(along, 10.0),
    b.multiply_add(b.sine(curl), 3.2, 83.5),
    length,
    b.multiply(b.sine(b.add(curl, 0.25)), b.multiply(length, 0.8)),
  )

  up = b.square_root(area)
  dip(edit b, paint(edit b, colors.nose), b.multiply_add(up, 0.3, 0.75), stretch)
  b.brush(loosened(edit b, stretch, 0.9, 0.2), 0.9)
  stroke_both_sides(
    edit b,
    b.multiply(b.multiply(along, up), 5.0),
    b.multiply_add(up, -5.5, 79.0),
    length,
    0.0,
  )
}

// Four whiskers on each side droop and fade toward their tips.
fn whiskers(edit b: Builder, stretch: Value) {
  (u, along) = b.scatter_pair()
  whisker = b.floor(b.multiply(u, 4.0))
  reach = b.multiply_add(whisker, -3.0, 55.0)
  rise = b.multiply_add(whisker, 7.0, -17.0)
  root = b.multiply_add(whisker, 1.5, 79.5)
  droop = b.multiply(along, 10.0)
  share = b.minimum(loosened(edit b, stretch, 0.04, 0.05), b.add(along, 0.04))

  b.color(255.0, 252.0, 244.0)
  b.brush(
    0.7,
    b.multiply(
      b.multiply_add(along, -0.5, 1.0),
      b.minimum(loosened(edit b, stretch, 0.25, 0.14), 1.0),
    ),
  )
  stroke_both_sides(
    edit b,
    b.multiply_add(along, reach, 12.0),
    hurried(edit b, stretch, b.multiply_add(b.add(rise, droop), along, root)),
    b.multiply(reach, share),
    b.multiply(b.multiply_add(droop, 2.0, rise), share),
  )
}
