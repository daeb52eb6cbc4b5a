// One of the parts of the canvas that the fast painter paints on.
part proofs/panel

import masks
import cpu/simd512
import ./canvas { Brush, Color, to_byte }
import ./dabs {
  Dab, Oval, blend, byte_at, channel_of, one_more_coat, oval_of, shade, shows, untracked,
}
import ./layers {
  Channel, Layer, PanelId, Pool, Region, Row, Tile, channel, columns, each_row, panels, rows,
  tile_pixels, tile_width,
}
import ./marks { Marks, dabs_in, is_tame_paint }
import ./picture { Picture, height, width }
import ./rounding { clearness_after, doubt_after, most_doubt, peeled }

// A pixel has some doubt, as `rounding` counts it, if it has had paint since it was last lifted.
type WetTile { paint: Tile, doubt: Channel }

// `xs` has the coordinates of the pixels in each column. Only the `touched` tiles can have doubt.
pub type Panel {
  pub readonly id: PanelId,
  xs: [Channel; columns],
  touched: Region = [0; columns],
  tiles: List<[WetTile; rows]>,
  is_clear: Bool = false,
} where tiles.size == columns
  claim every column in 0..columns {
    every k in 0..tile_pixels {
      identical(@xs[column][k], F32((column * panels + @id) * 8 + k % 8))
    }
  }

const zeros = [F32(0); tile_pixels]

// Its tiles are black until it's filled.
pub fn Panel.new(id: PanelId) -> Panel {
  claim result.id == id

  var xs = [zeros; columns]
  for column, edit x in xs {
    x = channel(k => F32(layers.left_edge(id, column) + k % tile_width))
  }

  black = WetTile { paint: Tile { color: [zeros; 3], clearness: zeros }, doubt: zeros }
  Panel { id, xs, tiles: List.filled(columns, [black; rows]) }
}

pub simd fn Panel.fill(edit self, paint: Tile) {
  claim if identical(paint.color, layers.bare_tile.color) { @shows([]) }

  simd512.enable()
  for edit column in @tiles {
    for edit tile in column[..] { tile = WetTile { paint, doubt: zeros } }
  }

  @is_clear = false
}

pub fn Panel.clear(edit self) {
  if not @is_clear { @fill(layers.clear_tile) }
  @is_clear = true
}

// The coordinates of the pixels in each row of tiles.
const ys = List.filled_by(rows, row => channel(k => F32(2 * row + k / tile_width)))

// The most that a stroke can cover each pixel. Add 1 to the index if the tile's upper row is
// outside the stroke's box, and 2 if its lower row is.
const ceilings =
  List.filled_by(4, outside => channel(k => F32(1 - (outside >> (k / tile_width)) % 2)))

// Paints the first `used` iterations of a batch, exactly as `Canvas.paint` would.
pub simd fn Panel.paint(edit self, strokes: [Marks], used: Size, under: ProofOnly<List<Dab>>) {
  require used <= marks.lanes
  proved require every mark in strokes { mark.are_for(@id) }
  claim if (old self).shows(under) { @shows(with_batch(under, strokes, used)) }

  simd512.enable()
  spec was_right = @shows(under)
  @is_clear = false
  var hits = lanes_on_panel(strokes, used)
  spec var next = 0
  while hits != 0 {
    invariant 0 <= next <= used
    invariant every k in 0..marks.lanes {
      if has_bit(hits, k) {
        next <= k < used
      } else {
        k < next or k >= used or is_off_panel(strokes, k)
      }
    }

    invariant if was_right { @shows(with_batch(under, strokes, next)) }

    lane = masks.first_set_bit(hits)
    proof if was_right { skips_lanes(@tiles, @id, under, strokes, next, lane) }
    hits = u32(masks.clear_first_set_bit(hits))
    @paint_lane(strokes, lane, proof_only(with_batch(under, strokes, lane)))
    spec next = lane + 1
  }

  proof if was_right { skips_lanes(@tiles, @id, under, strokes, next, used) }
}

// Returns a bit for each lane that's in use, and has a stroke that reaches the panel.
inline fn lanes_on_panel(strokes: [Marks], used: Size) -> u32 {
  claim every k in 0..marks.lanes {
    if has_bit(result, k) { k < used } else { k >= used or is_off_panel(strokes, k) }
  }

  var hits: u32 = 0
  for at, mark in strokes {
    invariant every k in 0..marks.lanes {
      if has_bit(hits, k) { k < used } else { k >= used or is_off_panel(strokes[..at], k) }
    }

    hits |= masks.bitmask_x32(k => (k < used) & (mark.first_column[k] < mark.end_column[k]))
  }

  hits
}

inline fn Panel.paint_lane(edit self, strokes: [Marks], lane: Size, under: ProofOnly<List<Dab>>) {
  proved require lane < marks.lanes, every mark in strokes { mark.are_for(@id) }
  claim if (old self).shows(under) { @shows(under + dabs_in(strokes, lane)) }

  for at, mark in strokes {
    invariant if (old self).shows(under) { @shows(under + dabs_in(strokes[..at], lane)) }

    @paint_oval(mark, lane, proof_only(under + dabs_in(strokes[..at], lane)))
    prove identical(
      under + dabs_in(strokes[..at + 1], lane),
      under + dabs_in(strokes[..at], lane) + [mark.dab(lane)],
    )
  }
}

inline fn Panel.paint_oval(edit self, mark: Marks, lane: Size, under: ProofOnly<List<Dab>>) {
  proved require lane < marks.lanes, mark.are_for(@id)
  claim if (old self).shows(under) { @shows(under + [mark.dab(lane)]) }

  spec (was_right, dab) = (@shows(under), mark.dab(lane))
  proof if was_right { only_box_is_left(@tiles, @id, under, mark, lane) }
  prove mark.has_paint(lane, dab.brush) and mark.has_oval(lane, oval_of(dab), @id) by {
    unfold mark.are_for(@id)
  }

  (top, bottom) = (Int(mark.top[lane]), Int(mark.bottom[lane]))
  (y, u_per_y, v_per_y) = (mark.y[lane], mark.u_per_y[lane], mark.v_per_y[lane])
  opacity = mark.opacity[lane]
  color = [mark.color[0][lane], mark.color[1][lane], mark.color[2][lane]]

  // The masks only change a box with no rows, and that has no columns either.
  from_top = u64.max_value() <<% ((top / 2) & 63)
  to_bottom = u64.max_value() >> (((height - bottom) / 2) & 63)

  for column in Int(mark.first_column[lane])..Int(mark.end_column[lane]) {
    invariant if was_right { is_painted_to(@tiles, @id, under, mark, lane, column, 0) }

    @touched[column] |= from_top & to_bottom
    offset_x = channel(k => @xs[column][k] - mark.x[lane])
    u_of_x = channel(k => offset_x[k] * mark.u_per_x[lane])
    v_of_x = channel(k => offset_x[k] * mark.v_per_x[lane])
    var outside = top % 2
    for row in top / 2..(bottom + 1) / 2 {
      invariant outside == if row == top / 2 { top % 2 } else { 0 }
      invariant if was_right { is_painted_to(@tiles, @id, under, mark, lane, column, row) }

      ceiling = ceilings[outside + 2 * Int(row == bottom / 2)]
      outside = 0
      cover = channel(k => {
        offset_y = ys[row][k] - y
        u = u_of_x[k] + offset_y * u_per_y
        v = v_of_x[k] - offset_y * v_per_y

        // Doubling is exact, so fusing it changes nothing.
        strength = (u * u + v * v).mul_add(-2.0, 2.0)
        positive = if strength > 0.0 { strength } else { 0.0 }
        (if positive < ceiling[k] { positive } else { ceiling[k] }) * opacity
      })

      spec (was, across) = (@tiles[column][row].paint.color, column * panels + @id)
      prove every k in 0..tile_pixels { identical(ys[row][k], F32(2 * row + k / 8)) }
      prove every k in 0..tile_pixels {
        identical(ceiling[k], if top <= 2 * row + k / 8 < bottom { 1.0 } else { 0.0 })
      }

      prove every k in 0..tile_pixels {
        identical(cover[k], strength_in(oval_of(dab), across, row, k) * opacity)
      }

      @tiles[column][row].blend(color, cover)
      proof if was_right {
        coats_tile(was, @tiles[column][row].paint.color, across, row, under, dab)
      }
    }
  }
}

// Fusing a color's multiply and add would round it differently from the plain canvas.
inline fn WetTile.blend(edit self, color: [F32; 3], cover: Channel) {
  claim every k in 0..tile_pixels {
    paint = Color { red: color[0], green: color[1], blue: color[2] }
    identical(pixel_of(@paint.color, k), blend(pixel_of(old @paint.color, k), paint, cover[k]))
  }

  @doubt = channel(k => doubt_after(@doubt[k], cover[k]))
  edit tile = @paint
  tile.clearness = channel(k => clearness_after(tile.clearness[k], cover[k]))
  for c in 0..3 {
    tile.color[c] = channel(k => tile.color[c][k] + (color[c] - tile.color[c][k]) * cover[k])
  }
}

// Returns the paint on a panel that was clear, and leaves the panel clear again.
pub simd fn Panel.lift(edit self, edit pool: Pool) -> Layer {
  simd512.enable()
  var layer = layers.clear_layer
  @each_wet_tile((column, row, edit tile, doubt) => {
    pool.add(edit layer, column, row, tile, doubt)
    tile = layers.clear_tile
  })

  @is_clear = true
  layer
}

// The same for paint that went over a ground, which is taken out of the layer's colors. The paint
// stays on the panel too, and becomes the ground.
pub simd fn Panel.peel(edit self, edit pool: Pool, ground: Layer) -> Layer {
  claim every column in 0..columns {
    every row in 0..rows {
      identical(@tiles[column][row].paint.color, (old @tiles)[column][row].paint.color)
    }
  }

  simd512.enable()
  var layer = layers.clear_layer
  @each_wet_tile((column, row, edit tile, doubt) => {
    var lifted = copy tile
    for c in 0..3 {
      under = replace(edit pool.tile(ground, column, row).color[c], tile.color[c])
      lifted.color[c] = channel(k => peeled(tile.color[c][k], under[k], tile.clearness[k]))
    }

    pool.add(edit layer, column, row, lifted, doubt)
    tile.clearness = layers.clear_tile.clearness
  })

  layer
}

// Visits each tile that has had paint since the last visit, and gives its doubt.
inline fn Panel.each_wet_tile(edit self, visit: fn(Size, Row, edit Tile, F32)) {
  for column, edit tiles in @tiles {
    each_row(replace(edit @touched[column], 0), row => {
      edit tile = tiles[row]
      if masks.bitmask_x16(k => tile.doubt[k] > 0.0) == 0 { return }
      var doubt: i32 = 0
      for each in tile.doubt { doubt = max(doubt, i32(each.to_int_clamped(0, most_doubt))) }

      tile.doubt = zeros
      visit(column, row, edit tile.paint, F32(doubt))
    })
  }
}

// A tile's red, green and blue, rounded to bytes.
pub type DryTile = [[u8; tile_pixels]; 3]
pub type DryPanel = List<[DryTile; rows]> where it.size == columns

pub simd fn Panel.dry(self, dabs: ProofOnly<List<Dab>> = untracked()) -> DryPanel {
  claim if @shows(dabs) { dry_shows(result, @id, dabs) }

  simd512.enable()
  var dried = List.filled(columns, [[[u8(0); tile_pixels]; 3]; rows])
  for column, tiles in @tiles {
    invariant if @shows(dabs) { dry_shows(dried[..column], @id, dabs) }

    for row, tile in tiles[..] {
      invariant if @shows(dabs) { dry_shows(dried[..column], @id, dabs) }
      invariant if @shows(dabs) {
        every j in 0..row {
          dry_tile_shows(dried[column][j], column * panels + @id, j, dabs)
        }
      }

      dried[column][row] = tile.dry()
      proof unfold tile_shows(tile.paint.color, column * panels + @id, row, dabs)
    }
  }

  dried
}

inline fn WetTile.dry(self) -> DryTile {
  claim every c in 0..3 {
    every k in 0..tile_pixels {
      result[c][k] == to_byte(channel_of(pixel_of(@paint.color, k), c))
    }
  }

  var bytes = [[u8(0); tile_pixels]; 3]
  for c in 0..3 {
    for k in 0..tile_pixels { bytes[c][k] = to_byte(@paint.color[c][k]) }
  }

  bytes
}

pub fn assemble(dried: [DryPanel], dabs: ProofOnly<List<Dab>> = untracked()) -> Picture {
  require dried.size == panels
  claim if every id in 0..panels { dry_shows(dried[id], id, dabs) } { shows(result, dabs) }

  var planes = List<u8>.filled(3 * width * height, 0)
  for id in 0..panels {
    invariant planes.size == 3 * width * height
    invariant if every each in 0..panels { dry_shows(dried[each], each, dabs) } {
      every at in 0..planes.size {
        if column_at(at) % panels < id { planes[at] == byte_at(dabs, at) }
      }
    }

    place_panel(edit planes, dried[id], id, dabs)
  }

  Picture { planes }
}

fn place_panel(edit planes: [u8], dried: DryPanel, id: PanelId, dabs: ProofOnly<List<Dab>>) {
  require planes.size == 3 * width * height
  claim every at in 0..planes.size {
    if column_at(at) % panels != id {
      planes[at] == (old planes)[at]
    } else {
      not dry_shows(dried, id, dabs) or planes[at] == byte_at(dabs, at)
    }
  }

  for column, tiles in dried {
    invariant is_placed_to(planes, old planes, dried, id, column, 0)

    for row, tile in tiles {
      invariant is_placed_to(planes, old planes, dried, id, column, row)

      place_tile(edit planes, tile, column * panels + id, row)
    }
  }

  prove every at in 0..planes.size {
    if column_at(at) % panels == id and dry_shows(dried, id, dabs) {
      planes[at] == byte_at(dabs, at)
    }
  } by {
    byte_is_right(dried[column_at(at) / panels][row_at(at)], at, dabs)
  }
}

inline fn place_tile(edit planes: [u8], tile: DryTile, column: Size, row: Row) {
  proved require planes.size == 3 * width * height, column < columns * panels
  claim every at in 0..planes.size {
    planes[at]
      == if column_at(at) == column and row_at(at) == row {
        byte_in(tile, at)
      } else {
        (old planes)[at]
      }
  }

  for c in 0..3 {
    invariant every i in 0..planes.size {
      is_placed = column_at(i) == column and row_at(i) == row and i / (width * height) < c
      planes[i] == if is_placed { byte_in(tile, i) } else { (old planes)[i] }
    }

    at = (c * height + 2 * row) * width + column * tile_width
    planes[at..at + tile_width].copy_from(tile[c][..tile_width])
    planes[at + width..at + width + tile_width].copy_from(tile[c][tile_width..])
  }
}
