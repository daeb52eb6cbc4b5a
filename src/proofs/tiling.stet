// A picture's damage is the sum of its panels', and a panel's is the sum of its tiles'. This is a
// step in the proofs.
import ../layers { columns, rows }
import ../picture { height, squared_gap, width }
import ../definitions/dabs { Dab, byte_at, distance }
import ./glaze { Site, Spot, site_of }

const plane = width * height

// The damage in a panel's first `n` rows of tiles.
pub spec fn in_rows(a: [Dab], b: [Dab], panel: Int, n: Int) -> Int {
  if n <= 0 {
    0
  } else {
    in_rows(a, b, panel, n - 1) + in_row(a, b, panel, n - 1, columns)
  }
}

// The damage in the first `n` tiles of one of those.
pub spec fn in_row(a: [Dab], b: [Dab], panel: Int, row: Int, n: Int) -> Int {
  if n <= 0 {
    0
  } else {
    in_row(a, b, panel, row, n - 1) + site_of(panel, n - 1, row).distance(a, b)
  }
}

pub spec fn in_panels(a: [Dab], b: [Dab], n: Int) -> Int {
  in_rows(a, b, 0, n) + in_rows(a, b, 1, n) + in_rows(a, b, 2, n) + in_rows(a, b, 3, n)
}

pub proof fn panels_add_up(a: [Dab], b: [Dab]) {
  claim in_panels(a, b, rows) == distance(a, b)

  rows_add_up(a, b, rows)
  pixels_add_up(a, b, plane)
  prove distance(a, b) == in_bytes(a, b, 3 * plane)
}

spec fn in_bytes(a: [Dab], b: [Dab], n: Int) -> Int {
  opaque
  range_list(0, n).sum(at => squared_gap(byte_at(a, at), byte_at(b, at)))
}

spec fn in_pixels(a: [Dab], b: [Dab], n: Int) -> Int {
  if n <= 0 {
    0
  } else {
    in_pixels(a, b, n - 1) + in_pixel(a, b, (n - 1) % width, (n - 1) / width)
  }
}

spec fn in_pixel(a: [Dab], b: [Dab], x: Int, y: Int) -> Int {
  Spot { x, y, c: 0 }.distance(a, b)
    + Spot { x, y, c: 1 }.distance(a, b)
    + Spot { x, y, c: 2 }.distance(a, b)
}

// The damage in `n` pixels of a line, from x on.
spec fn in_run(a: [Dab], b: [Dab], x: Int, y: Int, n: Int) -> Int {
  in_pixels(a, b, y * width + x + n) - in_pixels(a, b, y * width + x)
}

proof fn one_more_byte(a: [Dab], b: [Dab], c: Int, pixel: Int) {
  require 0 <= c < 3, 0 <= pixel < plane

  spec (at, spot) = (c * plane + pixel, Spot { x: pixel % width, y: pixel / width, c })
  claim in_bytes(a, b, at + 1) == in_bytes(a, b, at) + spot.distance(a, b)

  prove at % width == spot.x, at / width % height == spot.y, at / plane == c
  prove spot.distance(a, b) == squared_gap(byte_at(a, at), byte_at(b, at))
}

proof fn pixels_add_up(a: [Dab], b: [Dab], n: Int) {
  require 0 <= n <= plane
  claim in_pixels(a, b, n) + in_bytes(a, b, plane) + in_bytes(a, b, 2 * plane)
    == in_bytes(a, b, n) + in_bytes(a, b, plane + n) + in_bytes(a, b, 2 * plane + n)

  if n == 0 { return }
  pixels_add_up(a, b, n - 1)

  // A pixel has a byte in each plane.
  one_more_byte(a, b, 0, n - 1)
  one_more_byte(a, b, 1, n - 1)
  one_more_byte(a, b, 2, n - 1)
}

proof fn tile_adds_up(a: [Dab], b: [Dab], site: Site, n: Int) {
  require site.is_valid(), 0 <= n <= 16

  spec (x, y) = (8 * site.column, 2 * site.row)
  claim site.distance_of_first(a, b, n)
    == in_run(a, b, x, y, min(n, 8)) + in_run(a, b, x, y + 1, max(n - 8, 0))

  if n == 0 { return }
  tile_adds_up(a, b, site, n - 1)
  last = site.spot(0, n - 1)
  prove in_run(a, b, last.x, last.y, 1) == in_pixel(a, b, last.x, last.y)
  cases n <= 8
}

proof fn row_adds_up(a: [Dab], b: [Dab], row: Int, n: Int) {
  require 0 <= row < rows, 0 <= n <= columns
  claim in_row(a, b, 0, row, n)
      + in_row(a, b, 1, row, n)
      + in_row(a, b, 2, row, n)
      + in_row(a, b, 3, row, n)
    == in_run(a, b, 0, 2 * row, 32 * n) + in_run(a, b, 0, 2 * row + 1, 32 * n)

  if n == 0 { return }
  row_adds_up(a, b, row, n - 1)

  // The four panels' tiles lie side by side.
  tile_is_runs(a, b, site_of(0, n - 1, row))
  tile_is_runs(a, b, site_of(1, n - 1, row))
  tile_is_runs(a, b, site_of(2, n - 1, row))
  tile_is_runs(a, b, site_of(3, n - 1, row))
}

proof fn tile_is_runs(a: [Dab], b: [Dab], site: Site) {
  require site.is_valid()

  spec (x, y) = (8 * site.column, 2 * site.row)
  claim site.distance(a, b) == in_run(a, b, x, y, 8) + in_run(a, b, x, y + 1, 8)

  tile_adds_up(a, b, site, 16)
}

proof fn rows_add_up(a: [Dab], b: [Dab], n: Int) {
  require 0 <= n <= rows
  claim in_panels(a, b, n) == in_pixels(a, b, 2 * n * width)

  if n == 0 { return }
  rows_add_up(a, b, n - 1)
  row_adds_up(a, b, n - 1, columns)
}
