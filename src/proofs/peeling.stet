// Why the layer that's taken off a panel stands for the strokes that were painted on it.
part of panel

pub spec fn raised(beneath: List<Dab>?, dabs: [Dab]) -> List<Dab>? {
  if beneath is some(below) { some(below + dabs) } else { none }
}

spec fn Bed.raised(self, dabs: [Dab]) -> Bed { Bed { id: @id, beneath: raised(@beneath, dabs) } }

pub spec fn is_ground(ground: Ground, id: PanelId, beneath: List<Dab>?) -> Bool {
  ground.size == (if beneath is none { 0 } else { columns }) and every column in 0..columns {
    every row in 0..rows {
      Bed { id, beneath }.has_ground(color_at(ground, column, row), column, row)
    }
  }
}

spec fn WetTile.is_within(self, most: i32) -> Bool {
  opaque
  every k in 0..tile_pixels {
    @doubt[k].to_int_clamped(0, most_doubt) <= most <= most_doubt
  }
}

spec fn WetTile.peels_to(self, tile: Tile, ground: [Channel; 3]) -> Bool {
  opaque
  identical(tile.clearness, @paint.clearness) and every c in 0..3 {
    every k in 0..tile_pixels {
      identical(tile.color[c][k], peeled(@paint.color[c][k], ground[c][k], @paint.clearness[k]))
    }
  }
}

// The dabs have been taken off all but the touched tiles.
spec fn is_peeled_but(
  touched: Region,
  tiles: [[WetTile; rows]],
  ground: Ground,
  painted: Region,
  bed: Bed,
  dabs: [Dab],
) -> Bool {
  tiles.size == columns
    and ground.size == (if bed.beneath is none { 0 } else { columns })
    and every i in 0..columns {
      every j in 0..rows {
        if has_bit(touched[i], j) {
          tiles[i][j].shows(bed, i, j, dabs) and bed.has_ground(color_at(ground, i, j), i, j)
        } else {
          tiles[i][j].is_fresh(color_at(ground, i, j), bed.raised(dabs), i, j)
            and (has_bit(painted[i], j) or site_of(bed.id, i, j).is_missed(dabs))
        }
      }
    }
}

spec fn WetTile.is_fresh(self, ground: [Channel; 3], bed: Bed, column: Int, row: Int) -> Bool {
  not @has_paint() and @shows(bed, column, row, []) and bed.has_ground(ground, column, row)
}

proof fn only_touched_are_left(
  tiles: [[WetTile; rows]],
  ground: Ground,
  touched: Region,
  painted: Region,
  bed: Bed,
  dabs: [Dab],
) {
  require has_all_paint(touched, tiles),
    tiles_show(tiles, bed, dabs),
    is_ground(ground, bed.id, bed.beneath)
  claim is_peeled_but(touched, tiles, ground, painted, bed, dabs)

  prove every i in 0..columns {
    every j in 0..rows {
      if not has_bit(touched[i], j) {
        tiles[i][j].is_fresh(color_at(ground, i, j), bed.raised(dabs), i, j)
          and site_of(bed.id, i, j).is_missed(dabs)
      }
    }
  } by {
    skips_tile(tiles[i][j], color_at(ground, i, j), bed, i, j, dabs)
  }
}

proof fn skips_tile(
  tile: WetTile,
  ground: [Channel; 3],
  bed: Bed,
  column: Int,
  row: Int,
  dabs: [Dab],
) {
  spec (site, next) = (site_of(bed.id, column, row), bed.raised(dabs))

  require 0 <= column < columns, 0 <= row < rows, bed.has_ground(ground, column, row)
  require tile.shows(bed, column, row, dabs), not tile.has_paint()

  claim tile.is_fresh(ground, next, column, row), site.is_missed(dabs)

  prove every c in 0..3 {
    every k in 0..tile_pixels {
      spot = site.spot(c, k)
      identical(next.ground(spot), bed.ground(spot))
        and spot.is_missed(dabs)
        and spot.is_wet(tile.wet(c, k, next.ground(spot)), [])
    }
  } by {
    wet = tile.wet(c, k, bed.ground(site.spot(c, k)))
    no_doubt_is_missed(site.spot(c, k), wet, dabs)
    if bed.beneath is some(below) { has_levels(tile, bed, column, row, below, dabs) }
  }
}

proof fn peels_tile(
  tile: WetTile,
  ground: [Channel; 3],
  paint: Tile,
  doubt: i32,
  bed: Bed,
  column: Int,
  row: Int,
  dabs: [Dab],
) {
  spec (site, left) =
    (site_of(bed.id, column, row), if bed.beneath is none { ground } else { tile.paint.color })

  require 0 <= column < columns, 0 <= row < rows, bed.has_ground(ground, column, row)
  require tile.shows(bed, column, row, dabs), tile.is_within(doubt), tile.peels_to(paint, ground)

  claim site.is_glazed(paint, F32(doubt), dabs),
    fresh(left).is_fresh(left, bed.raised(dabs), column, row)

  prove every c in 0..3 {
    every k in 0..tile_pixels {
      site.spot(c, k).is_glazed(paint.color[c][k], paint.clearness[k], F32(doubt), dabs)
    }
  } by {
    unfold bed.has_ground(ground, column, row)
    lifted_is_glazed(site.spot(c, k), tile.wet(c, k, bed.ground(site.spot(c, k))), dabs, doubt)
  }

  if bed.beneath is some(below) { has_levels(tile, bed, column, row, below, dabs) }
  fresh_shows_nothing(left, bed.raised(dabs), column, row)
}
