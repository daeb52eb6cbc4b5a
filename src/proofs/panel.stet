// Why painting a panel's tiles gives each pixel the color that `dabs` says.
part of panel

// Which panel this is, and the dabs that make its ground. With none, its ground is black.
spec data Bed { id: PanelId, beneath: List<Dab>? }

spec fn Panel.bed(self) -> Bed { Bed { id: @id, beneath: @beneath } }

spec fn Bed.ground(self, spot: Spot) -> F32 {
  if @beneath is some(dabs) { spot.level(dabs) } else { 0.0 }
}

// The panel has its share of what the dabs leave on its ground.
pub spec fn Panel.shows(self, dabs: [Dab]) -> Bool { tiles_show(@tiles, @bed(), dabs) }

spec fn tiles_show(tiles: [[WetTile; rows]], bed: Bed, dabs: [Dab]) -> Bool {
  every column in 0..tiles.size {
    every row in 0..rows { tiles[column][row].shows(bed, column, row, dabs) }
  }
}

spec fn WetTile.shows(self, bed: Bed, column: Int, row: Int, dabs: [Dab]) -> Bool {
  opaque
  every c in 0..3 {
    every k in 0..tile_pixels {
      spot = site_of(bed.id, column, row).spot(c, k)
      spot.is_wet(@wet(c, k, bed.ground(spot)), dabs)
    }
  }
}

spec fn WetTile.wet(self, c: Int, k: Int, ground: F32) -> Wet {
  require 0 <= c < 3, 0 <= k < tile_pixels

  Wet { level: @paint.color[c][k], ground, clearness: @paint.clearness[k], doubt: @doubt[k] }
}

proof fn has_levels(tile: WetTile, bed: Bed, column: Int, row: Int, below: [Dab], dabs: [Dab]) {
  require 0 <= column < columns, 0 <= row < rows, tile.shows(bed, column, row, dabs)
  require bed.beneath is some(beneath) and identical(beneath, below)

  spec site = site_of(bed.id, column, row)
  claim every c in 0..3 {
    every k in 0..tile_pixels {
      identical(tile.paint.color[c][k], site.spot(c, k).level(below + dabs))
        and is_mild(tile.paint.color[c][k])
    }
  } by {
    unfold site.spot(c, k).is_wet(tile.wet(c, k, bed.ground(site.spot(c, k))), dabs)
    goes_over(site.spot(c, k), below, dabs)
  }
}

spec fn Bed.has_ground(self, color: [Channel; 3], column: Int, row: Int) -> Bool {
  opaque
  every c in 0..3 {
    every k in 0..tile_pixels {
      is_mild(color[c][k]) and identical(color[c][k], @ground(site_of(@id, column, row).spot(c, k)))
    }
  }
}

proof fn fresh_shows_nothing(color: [Channel; 3], bed: Bed, column: Int, row: Int) {
  require bed.has_ground(color, column, row)
  claim fresh(color).shows(bed, column, row, [])

  site = site_of(bed.id, column, row)
  prove every c in 0..3 {
    every k in 0..tile_pixels {
      site.spot(c, k).is_wet(fresh(color).wet(c, k, bed.ground(site.spot(c, k))), [])
    }
  } by {
    starts_wet(site.spot(c, k), fresh(color).wet(c, k, bed.ground(site.spot(c, k))))
  }
}

spec fn are_terms_of_x(u: Channel, v: Channel, oval: Oval, column: Int) -> Bool {
  0 <= column < columns * panels and every k in 0..tile_pixels {
    offset_x = F32(column * 8 + k % 8) - oval.x
    identical(u[k], offset_x * oval.u_per_x) and identical(v[k], offset_x * oval.v_per_x)
  }
}

// A dab's strength on one pixel of a tile, in a column that its box reaches.
spec fn strength_in(oval: Oval, column: Int, row: Int, k: Int) -> F32 {
  require 0 <= column < columns * panels, 0 <= row < rows, 0 <= k < tile_pixels
  claim 0.0 <= result <= 1.0

  y = 2 * row + k / 8
  if oval.top <= y < oval.bottom { oval.strength(F32(column * 8 + k % 8), F32(y)) } else { 0.0 }
}

proof fn coats_tile(
  was: WetTile,
  now: WetTile,
  bed: Bed,
  column: Int,
  row: Int,
  under: [Dab],
  dab: Dab,
  cover: Channel,
) {
  spec (site, oval, paint) = (site_of(bed.id, column, row), oval_of(dab), dab.brush.color)

  require 0 <= column < columns, 0 <= row < rows, was.shows(bed, column, row, under)
  require oval.reaches(site.column, oval.top), is_tame_paint(paint, dab.brush.opacity)
  require now.is_blend_of(was, paint, cover),
    every k in 0..tile_pixels {
      identical(cover[k], strength_in(oval, site.column, row, k) * dab.brush.opacity)
    }

  claim now.shows(bed, column, row, under + [dab])

  unfold now.is_blend_of(was, paint, cover)
  prove every c in 0..3 {
    every k in 0..tile_pixels {
      site.spot(c, k).is_wet(now.wet(c, k, bed.ground(site.spot(c, k))), under + [dab])
    }
  } by {
    ground = bed.ground(site.spot(c, k))
    stays_wet(
      site.spot(c, k),
      was.wet(c, k, ground),
      under,
      dab,
      strength_in(oval, site.column, row, k),
    )
  }
}

spec fn WetTile.is_blend_of(self, was: WetTile, paint: Color, cover: Channel) -> Bool {
  opaque
  every k in 0..tile_pixels {
    identical(@doubt[k], doubt_after(was.doubt[k], cover[k]))
      and identical(@paint.clearness[k], clearness_after(was.paint.clearness[k], cover[k]))
      and every c in 0..3 {
        identical(
          @paint.color[c][k],
          blended(was.paint.color[c][k], channel_of(paint, c), cover[k]),
        )
      }
  }
}

proof fn misses_tile(tile: WetTile, bed: Bed, column: Int, row: Int, under: [Dab], dab: Dab) {
  spec site = site_of(bed.id, column, row)

  require 0 <= column < columns, 0 <= row < rows, tile.shows(bed, column, row, under)
  require not oval_of(dab).reaches(site.column, 2 * row),
    not oval_of(dab).reaches(site.column, 2 * row + 1)

  claim tile.shows(bed, column, row, under + [dab])

  prove every c in 0..3 {
    every k in 0..tile_pixels {
      site.spot(c, k).is_wet(tile.wet(c, k, bed.ground(site.spot(c, k))), under + [dab])
    }
  } by {
    misses_spot(site.spot(c, k), tile.wet(c, k, bed.ground(site.spot(c, k))), under, dab)
  }
}

spec fn WetTile.has_paint(self) -> Bool {
  opaque
  any k in 0..tile_pixels { @doubt[k] > 0.0 }
}

spec fn has_all_paint(touched: Region, tiles: [[WetTile; rows]]) -> Bool {
  tiles.size == columns and every column in 0..columns {
    every row in 0..rows {
      has_bit(touched[column], row) or not tiles[column][row].has_paint()
    }
  }
}

spec fn is_in_box(mark: Marks, lane: Int, column: Int, row: Int) -> Bool {
  0 <= lane < marks.lanes
    and mark.first_column[lane] <= column < mark.end_column[lane]
    and mark.top[lane] / 2 <= row < (mark.bottom[lane] + 1) / 2
}

// A dab has been painted on the tiles that come before this column and row.
spec fn is_painted_to(
  tiles: [[WetTile; rows]],
  bed: Bed,
  under: [Dab],
  mark: Marks,
  lane: Int,
  column: Int,
  row: Int,
) -> Bool {
  every i in 0..tiles.size {
    every j in 0..rows {
      if is_in_box(mark, lane, i, j) and (i > column or (i == column and j >= row)) {
        tiles[i][j].shows(bed, i, j, under)
      } else {
        tiles[i][j].shows(bed, i, j, under + [mark.dab(lane)])
      }
    }
  }
}

proof fn only_box_is_left(
  tiles: [[WetTile; rows]],
  bed: Bed,
  under: [Dab],
  mark: Marks,
  lane: Int,
) {
  require tiles.size == columns,
    0 <= lane < marks.lanes,
    mark.are_for(bed.id),
    tiles_show(tiles, bed, under)
  claim is_painted_to(tiles, bed, under, mark, lane, 0, 0)

  prove every i in 0..columns {
    every j in 0..rows {
      if not is_in_box(mark, lane, i, j) { tiles[i][j].shows(bed, i, j, under + [mark.dab(lane)]) }
    }
  } by {
    misses_tile(tiles[i][j], bed, i, j, under, mark.dab(lane))
  }
}

// Adds the dabs of a batch's first `n` iterations.
pub spec fn with_batch(under: [Dab], strokes: [Marks], n: Int) -> [Dab] {
  if n <= 0 { under } else { with_batch(under, strokes, n - 1) + dabs_in(strokes, n - 1) }
}

spec fn is_off_panel(strokes: [Marks], lane: Int) -> Bool {
  0 <= lane < marks.lanes
    and every mark in strokes { mark.first_column[lane] >= mark.end_column[lane] }
}

proof fn skips_lane(tiles: [[WetTile; rows]], bed: Bed, under: [Dab], strokes: [Marks], lane: Int) {
  require tiles.size == columns, tiles_show(tiles, bed, under)
  require is_off_panel(strokes, lane), every mark in strokes { mark.are_for(bed.id) }
  claim tiles_show(tiles, bed, under + dabs_in(strokes, lane))

  if strokes.last() is some(mark) {
    earlier = strokes[..strokes.size - 1]
    skips_lane(tiles, bed, under, earlier, lane)
    only_box_is_left(tiles, bed, under + dabs_in(earlier, lane), mark, lane)
    prove identical(
      under + dabs_in(strokes, lane),
      under + dabs_in(earlier, lane) + [mark.dab(lane)],
    )
  }
}

proof fn skips_lanes(
  tiles: [[WetTile; rows]],
  bed: Bed,
  under: [Dab],
  strokes: [Marks],
  from: Int,
  to: Int,
) {
  require tiles.size == columns,
    0 <= from <= to,
    tiles_show(tiles, bed, with_batch(under, strokes, from))
  require every lane in from..to { is_off_panel(strokes, lane) }
  require every mark in strokes { mark.are_for(bed.id) }
  claim tiles_show(tiles, bed, with_batch(under, strokes, to))

  if from < to {
    skips_lanes(tiles, bed, under, strokes, from, to - 1)
    skips_lane(tiles, bed, with_batch(under, strokes, to - 1), strokes, to - 1)
  }
}

pub spec fn dry_shows(dried: [[DryTile; rows]], id: Int, dabs: [Dab]) -> Bool {
  every column in 0..dried.size {
    every row in 0..rows {
      dry_tile_shows(dried[column][row], column * panels + id, row, dabs)
    }
  }
}

spec fn dry_tile_shows(tile: DryTile, column: Int, row: Int, dabs: [Dab]) -> Bool {
  every c in 0..3 {
    every k in 0..tile_pixels {
      tile[c][k] == to_byte(channel_of(shade(dabs, column * 8 + k % 8, 2 * row + k / 8), c))
    }
  }
}

// The column of the whole canvas, and the row of tiles, that one of a picture's bytes is in.
spec fn column_at(at: Int) -> Int { at % width / 8 }
spec fn row_at(at: Int) -> Int { at / width % height / 2 }

spec fn byte_in(tile: DryTile, at: Int) -> u8 {
  require 0 <= at < 3 * width * height

  tile[at / (width * height)][at / width % 2 * 8 + at % 8]
}

proof fn byte_is_right(tile: DryTile, at: Int, dabs: [Dab]) {
  require 0 <= at < 3 * width * height, dry_tile_shows(tile, column_at(at), row_at(at), dabs)
  claim byte_in(tile, at) == byte_at(dabs, at)
}

// The panel's tiles that come before this column and row have been copied into the planes.
spec fn is_placed_to(
  planes: [u8],
  was: [u8],
  dried: [[DryTile; rows]],
  id: Int,
  column: Int,
  row: Int,
) -> Bool {
  planes.size == 3 * width * height
    and was.size == planes.size
    and dried.size == columns
    and every at in 0..planes.size {
      (i, j) = (column_at(at) / panels, row_at(at))
      is_placed = column_at(at) % panels == id and (i < column or (i == column and j < row))
      planes[at] == if is_placed { byte_in(dried[i][j], at) } else { was[at] }
    }
}
