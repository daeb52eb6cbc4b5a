// Why painting a panel's tiles gives each pixel the color that `dabs` says.
part of panel

// The panel has its share of what the dabs leave on bare linen.
pub spec fn Panel.shows(self, dabs: [Dab]) -> Bool { tiles_show(@tiles, @id, dabs) }

spec fn tiles_show(tiles: [[WetTile; rows]], id: PanelId, dabs: [Dab]) -> Bool {
  every column in 0..tiles.size {
    every row in 0..rows {
      tile_shows(tiles[column][row].paint.color, column * panels + id, row, dabs)
    }
  }
}

// Here `column` counts across the whole canvas.
spec fn tile_shows(color: [Channel; 3], column: Int, row: Int, dabs: [Dab]) -> Bool {
  opaque
  every k in 0..tile_pixels {
    is_mild(pixel_of(color, k))
      and identical(pixel_of(color, k), shade(dabs, column * 8 + k % 8, 2 * row + k / 8))
  }
}

spec fn pixel_of(color: [Channel; 3], k: Int) -> Color {
  require 0 <= k < tile_pixels

  Color { red: color[0][k], green: color[1][k], blue: color[2][k] }
}

// Tame paint keeps a pixel like this. Then blending with no cover changes nothing, so a tile can be
// painted whole when only one of its rows is in a stroke's box.
spec fn is_mild(color: Color) -> Bool {
  rounding.is_mild(color.red) and rounding.is_mild(color.green) and rounding.is_mild(color.blue)
}

proof fn stays_mild(under: Color, brush: Brush, strength: F32) {
  require is_mild(under), is_tame_paint(brush.color, brush.opacity), 0.0 <= strength <= 1.0
  claim is_mild(blend(under, brush.color, strength * brush.opacity))
  claim if strength == 0.0 {
    identical(blend(under, brush.color, strength * brush.opacity), under)
  }

  rounding.stays_mild(under.red, brush.color.red, strength * brush.opacity)
  rounding.stays_mild(under.green, brush.color.green, strength * brush.opacity)
  rounding.stays_mild(under.blue, brush.color.blue, strength * brush.opacity)
}

// A dab's strength on one pixel of a tile, in a column that its box reaches.
spec fn strength_in(oval: Oval, column: Int, row: Int, k: Int) -> F32 {
  require 0 <= column < columns * panels, 0 <= row < rows, 0 <= k < tile_pixels
  claim 0.0 <= result <= 1.0

  y = 2 * row + k / 8
  if oval.top <= y < oval.bottom { oval.strength(F32(column * 8 + k % 8), F32(y)) } else { 0.0 }
}

proof fn coats_tile(
  was: [Channel; 3],
  now: [Channel; 3],
  column: Int,
  row: Int,
  under: [Dab],
  dab: Dab,
) {
  require 0 <= column < columns * panels, 0 <= row < rows, tile_shows(was, column, row, under)
  require oval_of(dab).reaches(column, oval_of(dab).top),
    is_tame_paint(dab.brush.color, dab.brush.opacity)
  require every k in 0..tile_pixels {
    cover = strength_in(oval_of(dab), column, row, k) * dab.brush.opacity
    identical(pixel_of(now, k), blend(pixel_of(was, k), dab.brush.color, cover))
  }

  claim tile_shows(now, column, row, under + [dab])

  unfold tile_shows(was, column, row, under)
  prove every k in 0..tile_pixels {
    is_mild(pixel_of(now, k))
      and identical(pixel_of(now, k), shade(under + [dab], column * 8 + k % 8, 2 * row + k / 8))
  } by {
    stays_mild(pixel_of(was, k), dab.brush, strength_in(oval_of(dab), column, row, k))
    one_more_coat(under, dab, column * 8 + k % 8, 2 * row + k / 8)
  }
}

proof fn misses_tile(color: [Channel; 3], column: Int, row: Int, under: [Dab], dab: Dab) {
  require 0 <= column < columns * panels, 0 <= row < rows, tile_shows(color, column, row, under)
  require not oval_of(dab).reaches(column, 2 * row), not oval_of(dab).reaches(column, 2 * row + 1)
  claim tile_shows(color, column, row, under + [dab])
}

spec fn is_in_box(mark: Marks, lane: Int, column: Int, row: Int) -> Bool {
  0 <= lane < marks.lanes
    and mark.first_column[lane] <= column < mark.end_column[lane]
    and mark.top[lane] / 2 <= row < (mark.bottom[lane] + 1) / 2
}

// A dab has been painted on the tiles that come before this column and row.
spec fn is_painted_to(
  tiles: [[WetTile; rows]],
  id: PanelId,
  under: [Dab],
  mark: Marks,
  lane: Int,
  column: Int,
  row: Int,
) -> Bool {
  every i in 0..tiles.size {
    every j in 0..rows {
      color = tiles[i][j].paint.color
      if is_in_box(mark, lane, i, j) and (i > column or (i == column and j >= row)) {
        tile_shows(color, i * panels + id, j, under)
      } else {
        tile_shows(color, i * panels + id, j, under + [mark.dab(lane)])
      }
    }
  }
}

proof fn only_box_is_left(
  tiles: [[WetTile; rows]],
  id: PanelId,
  under: [Dab],
  mark: Marks,
  lane: Int,
) {
  require tiles.size == columns,
    0 <= lane < marks.lanes,
    mark.are_for(id),
    tiles_show(tiles, id, under)
  claim is_painted_to(tiles, id, under, mark, lane, 0, 0)

  unfold mark.are_for(id)
  prove every i in 0..columns {
    every j in 0..rows {
      if not is_in_box(mark, lane, i, j) {
        tile_shows(tiles[i][j].paint.color, i * panels + id, j, under + [mark.dab(lane)])
      }
    }
  } by {
    misses_tile(tiles[i][j].paint.color, i * panels + id, j, under, mark.dab(lane))
  }
}

// Adds the dabs of a batch's first `n` iterations.
pub spec fn with_batch(under: [Dab], strokes: [Marks], n: Int) -> [Dab] {
  if n <= 0 { under } else { with_batch(under, strokes, n - 1) + dabs_in(strokes, n - 1) }
}

spec fn is_off_panel(strokes: [Marks], lane: Int) -> Bool {
  0 <= lane < marks.lanes
    and every mark in strokes { mark.first_column[lane] >= mark.end_column[lane] }
}

proof fn skips_lane(
  tiles: [[WetTile; rows]],
  id: PanelId,
  under: [Dab],
  strokes: [Marks],
  lane: Int,
) {
  require tiles.size == columns, tiles_show(tiles, id, under)
  require is_off_panel(strokes, lane), every mark in strokes { mark.are_for(id) }
  claim tiles_show(tiles, id, under + dabs_in(strokes, lane))

  if strokes.last() is some(mark) {
    earlier = strokes[..strokes.size - 1]
    skips_lane(tiles, id, under, earlier, lane)
    only_box_is_left(tiles, id, under + dabs_in(earlier, lane), mark, lane)
    prove identical(
      under + dabs_in(strokes, lane),
      under + dabs_in(earlier, lane) + [mark.dab(lane)],
    )
  }
}

proof fn skips_lanes(
  tiles: [[WetTile; rows]],
  id: PanelId,
  under: [Dab],
  strokes: [Marks],
  from: Int,
  to: Int,
) {
  require tiles.size == columns,
    0 <= from <= to,
    tiles_show(tiles, id, with_batch(under, strokes, from))
  require every lane in from..to { is_off_panel(strokes, lane) }
  require every mark in strokes { mark.are_for(id) }
  claim tiles_show(tiles, id, with_batch(under, strokes, to))

  if from < to {
    skips_lanes(tiles, id, under, strokes, from, to - 1)
    skips_lane(tiles, id, with_batch(under, strokes, to - 1), strokes, to - 1)
  }
}

pub spec fn dry_shows(dried: [[DryTile; rows]], id: Int, dabs: [Dab]) -> Bool {
  every column in 0..dried.size {
    every row in 0..rows {
      dry_tile_shows(dried[column][row], column * panels + id, row, dabs)
    }
  }
}

spec fn dry_tile_shows(tile: DryTile, column: Int, row: Int, dabs: [Dab]) -> Bool {
  every c in 0..3 {
    every k in 0..tile_pixels {
      tile[c][k] == to_byte(channel_of(shade(dabs, column * 8 + k % 8, 2 * row + k / 8), c))
    }
  }
}

// The column of the whole canvas, and the row of tiles, that one of a picture's bytes is in.
spec fn column_at(at: Int) -> Int { at % width / 8 }
spec fn row_at(at: Int) -> Int { at / width % height / 2 }

spec fn byte_in(tile: DryTile, at: Int) -> u8 {
  require 0 <= at < 3 * width * height

  tile[at / (width * height)][at / width % 2 * 8 + at % 8]
}

proof fn byte_is_right(tile: DryTile, at: Int, dabs: [Dab]) {
  require 0 <= at < 3 * width * height, dry_tile_shows(tile, column_at(at), row_at(at), dabs)
  claim byte_in(tile, at) == byte_at(dabs, at)

  k = at / width % 2 * 8 + at % 8
  prove column_at(at) * 8 + k % 8 == at % width, 2 * row_at(at) + k / 8 == at / width % height
}

// The panel's tiles that come before this column and row have been copied into the planes.
spec fn is_placed_to(
  planes: [u8],
  was: [u8],
  dried: [[DryTile; rows]],
  id: Int,
  column: Int,
  row: Int,
) -> Bool {
  planes.size == 3 * width * height
    and was.size == planes.size
    and dried.size == columns
    and every at in 0..planes.size {
      (i, j) = (column_at(at) / panels, row_at(at))
      is_placed = column_at(at) % panels == id and (i < column or (i == column and j < row))
      planes[at] == if is_placed { byte_in(dried[i][j], at) } else { was[at] }
    }
}
