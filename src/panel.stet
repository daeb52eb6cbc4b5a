// One of the parts of the canvas that the fast painter paints on.
import masks
import cpu/simd512
import ./canvas { to_byte }
import ./layers {
  Channel, Layer, PanelId, Pool, Region, Row, Tile, channel, columns, each_row, rows, tile_pixels,
  tile_width,
}
import ./marks { Marks }
import ./picture { Picture, height, width }

// `coats` counts the strokes on each pixel since the tile was last lifted. It stops at 2^24, where
// it leaves every color in doubt anyway.
type WetTile { paint: Tile, coats: Channel }

// `xs` has the coordinates of the pixels in each column. Only the `touched` tiles can have coats.
pub type Panel {
  pub readonly id: PanelId,
  xs: [Channel; columns],
  touched: Region = [0; columns],
  tiles: List<[WetTile; rows]>,
  is_clear: Bool = false,
} where tiles.size == columns

const zeros = [F32(0); tile_pixels]

// Its tiles are black until it's filled.
pub fn Panel.new(id: PanelId) -> Panel {
  var xs = [zeros; columns]
  for column, edit x in xs {
    x = channel(k => F32(layers.left_edge(id, column) + k % tile_width))
  }

  black = WetTile { paint: Tile { color: [zeros; 3], clearness: zeros }, coats: zeros }
  Panel { id, xs, tiles: List.filled(columns, [black; rows]) }
}

pub simd fn Panel.fill(edit self, paint: Tile) {
  simd512.enable()
  for edit column in @tiles {
    for edit tile in column[..] { tile = WetTile { paint, coats: zeros } }
  }

  @is_clear = false
}

pub fn Panel.clear(edit self) {
  if not @is_clear { @fill(layers.clear_tile) }
  @is_clear = true
}

// The coordinates of the pixels in each row of tiles.
const ys = List.filled_by(rows, row => channel(k => F32(2 * row + k / tile_width)))

// The most that a stroke can cover each pixel. Add 1 to the index if the tile's upper row is
// outside the stroke's box, and 2 if its lower row is.
const ceilings =
  List.filled_by(4, outside => channel(k => F32(1 - (outside >> (k / tile_width)) % 2)))

// Paints the first `used` iterations of a batch, exactly as `Canvas.paint` would.
pub simd fn Panel.paint(edit self, strokes: [Marks], used: Size) {
  require used <= marks.lanes

  simd512.enable()
  @is_clear = false
  var hits: u32 = 0
  for mark in strokes {
    hits |= masks.bitmask_x32(k => (k < used) & (mark.first_column[k] < mark.end_column[k]))
  }

  while hits != 0 {
    lane = masks.first_set_bit(hits)
    hits &= hits - 1
    for mark in strokes { @paint_oval(mark, lane) }
  }
}

inline fn Panel.paint_oval(edit self, mark: Marks, lane: Size) {
  (top, bottom) = (Int(mark.top[lane]), Int(mark.bottom[lane]))
  (y, u_per_y, v_per_y) = (mark.y[lane], mark.u_per_y[lane], mark.v_per_y[lane])
  opacity = mark.opacity[lane]
  color = [mark.color[0][lane], mark.color[1][lane], mark.color[2][lane]]

  // The masks only change a box with no rows, and that has no columns either.
  from_top = u64.max_value() <<% ((top / 2) & 63)
  to_bottom = u64.max_value() >> (((height - bottom) / 2) & 63)

  for column in Int(mark.first_column[lane])..Int(mark.end_column[lane]) {
    @touched[column] |= from_top & to_bottom
    offset_x = channel(k => @xs[column][k] - mark.x[lane])
    u_of_x = channel(k => offset_x[k] * mark.u_per_x[lane])
    v_of_x = channel(k => offset_x[k] * mark.v_per_x[lane])
    var outside = top % 2
    for row in top / 2..(bottom + 1) / 2 {
      ceiling = ceilings[outside + 2 * Int(row == bottom / 2)]
      outside = 0
      cover = channel(k => {
        offset_y = ys[row][k] - y
        u = u_of_x[k] + offset_y * u_per_y
        v = v_of_x[k] - offset_y * v_per_y

        // Doubling is exact, so fusing it changes nothing.
        strength = (u * u + v * v).mul_add(-2.0, 2.0)
        positive = if strength > 0.0 { strength } else { 0.0 }
        (if positive < ceiling[k] { positive } else { ceiling[k] }) * opacity
      })

      @tiles[column][row].blend(color, cover)
    }
  }
}

// Fusing a color's multiply and add would round it differently from the plain canvas.
inline fn WetTile.blend(edit self, color: [F32; 3], cover: Channel) {
  @coats = channel(k => if cover[k] > 0.0 { @coats[k] + 1.0 } else { @coats[k] })
  edit tile = @paint
  tile.clearness = channel(k => (-tile.clearness[k]).mul_add(cover[k], tile.clearness[k]))
  for c in 0..3 {
    tile.color[c] = channel(k => tile.color[c][k] + (color[c] - tile.color[c][k]) * cover[k])
  }
}

// Returns the paint on a panel that was clear, and leaves the panel clear again.
pub simd fn Panel.lift(edit self, edit pool: Pool) -> Layer {
  simd512.enable()
  var layer = layers.clear_layer
  @each_wet_tile((column, row, edit tile, depth) => {
    pool.add(edit layer, column, row, tile, depth)
    tile = layers.clear_tile
  })

  @is_clear = true
  layer
}

// The same for paint that went over a ground, which is taken out of the layer's colors. The paint
// stays on the panel too, and becomes the ground.
pub simd fn Panel.peel(edit self, edit pool: Pool, ground: Layer) -> Layer {
  simd512.enable()
  var layer = layers.clear_layer
  @each_wet_tile((column, row, edit tile, depth) => {
    var peeled = copy tile
    for c in 0..3 {
      under = replace(edit pool.tile(ground, column, row).color[c], tile.color[c])
      peeled.color[c] = channel(k => (-tile.clearness[k]).mul_add(under[k], tile.color[c][k]))
    }

    pool.add(edit layer, column, row, peeled, depth)
    tile.clearness = layers.clear_tile.clearness
  })

  layer
}

// Visits each tile that has had paint since the last visit, and gives its depth.
inline fn Panel.each_wet_tile(edit self, visit: fn(Size, Row, edit Tile, F32)) {
  for column, edit tiles in @tiles {
    each_row(replace(edit @touched[column], 0), row => {
      edit tile = tiles[row]
      if masks.bitmask_x16(k => tile.coats[k] > 0.0) == 0 { return }
      var depth: i32 = 0
      for coats in tile.coats { depth = max(depth, i32(coats.to_int_clamped(0, 1 << 24))) }

      tile.coats = zeros
      visit(column, row, edit tile.paint, F32(depth))
    })
  }
}

// A tile's red, green and blue, rounded to bytes.
pub type DryTile = [[u8; tile_pixels]; 3]
pub type DryPanel = List<[DryTile; rows]> where it.size == columns

pub simd fn Panel.dry(self) -> DryPanel {
  simd512.enable()
  var dried = List.filled(columns, [[[u8(0); tile_pixels]; 3]; rows])
  for column, tiles in @tiles {
    for row, tile in tiles[..] {
      for c in 0..3 {
        var bytes = [u8(0); tile_pixels]
        for k in 0..tile_pixels { bytes[k] = to_byte(tile.paint.color[c][k]) }
        dried[column][row][c] = bytes
      }
    }
  }

  dried
}

pub fn assemble(dried: fn(PanelId) -> read DryPanel) -> Picture {
  var planes = List<u8>.filled(3 * width * height, 0)
  for id in 0..layers.panels {
    for column, tiles in dried(id) {
      for row, tile in tiles {
        for c in 0..3 {
          at = (c * height + 2 * row) * width + layers.left_edge(id, column)
          planes[at..at + tile_width].copy_from(tile[c][..tile_width])
          planes[at + width..at + width + tile_width].copy_from(tile[c][tile_width..])
        }
      }
    }
  }

  Picture { planes }
}
