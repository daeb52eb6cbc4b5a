// Layers of paint, which are kept in tiles of 8 by 2 pixels, so that a channel fills one vector.
import masks
import cpu/simd512
import ./canvas { linen, to_byte }
import ./marks { Marks }
import ./picture { Picture, height, width }

const tile_width = 8
pub const tile_pixels = 2 * tile_width
pub const columns = width / tile_width
pub const rows = height / 2

type Pixel = Int where 0 <= it < tile_pixels
pub type Channel = [F32; tile_pixels]

// Over a pixel whose color is c, a tile gives `color + clearness * c`.
pub data Tile { color: [Channel; 3], clearness: Channel }

pub const bare_tile = Tile {
  color: [[linen.red; tile_pixels], [linen.green; tile_pixels], [linen.blue; tile_pixels]],
  clearness: [0.0; tile_pixels],
}

// A set of tiles, as a bit for each row of each column.
pub type Region = [u64; columns]

pub inline fn each_row(bits: u64, visit: fn(Int)) {
  var left = bits
  while left != 0 {
    visit(masks.first_set_bit(left))
    left = masks.clear_first_set_bit(left)
  }
}

// A position in a Pool. Slot 0 holds a clear tile, which stands for any that has no paint.
pub type Slot = u16

pub data Layer {
  slots: [[Slot; rows]; columns] = [[0; rows]; columns],
  painted: Region = [0; columns],
}

// The tiles of all layers. A tile's depth is the number of strokes that have been painted on it.
pub type Pool {
  pub readonly tiles: List<Tile>,
  pub readonly depths: List<u32>,
  unused: List<Slot> = [],
}

// The pool grows if it needs more than `capacity` tiles.
pub fn Pool.new(capacity: Size) -> Pool {
  var pool = Pool { tiles: [], depths: [] }
  pool.tiles.reserve(capacity)
  pool.depths.reserve(capacity)
  _ = pool.add(Tile { color: [[0.0; tile_pixels]; 3], clearness: [1.0; tile_pixels] })
  pool
}

inline fn Pool.add(edit self, tile: Tile) -> Slot {
  if @unused.pop() is some(slot) {
    (@tiles[slot], @depths[slot]) = (tile, 0)
    return slot
  }

  @tiles.push(tile)
  @depths.push(0)
  Slot(@tiles.size - 1)
}

pub fn Pool.discard(edit self, layer: Layer) {
  for column in 0..columns {
    each_row(layer.painted[column], row => @unused.push(layer.slots[column][row]))
  }
}

// Discards every layer.
pub fn Pool.clear(edit self) {
  @tiles.truncate(1)
  @depths.truncate(1)
  @unused.clear()
}

// Returns a layer that's bare linen all over.
pub simd fn Pool.bare_canvas(edit self) -> Layer {
  simd512.enable()
  var canvas = Layer { painted: [u64.max_value(); columns] }
  for edit column in canvas.slots {
    for edit slot in column { slot = @add(bare_tile) }
  }

  canvas
}

pub inline fn channel(value: fn(Pixel) -> F32) -> Channel {
  var values = [F32(0); tile_pixels]
  for k in 0..tile_pixels { values[k] = value(k) }
  values
}

// The coordinates of the pixels in each column and each row of tiles.
const xs =
  List.filled_by(columns, column => channel(k => F32(column * tile_width + k % tile_width)))

const ys = List.filled_by(rows, row => channel(k => F32(2 * row + k / tile_width)))

// The most that a stroke can cover each pixel. Add 1 to the index if the tile's upper row is
// outside the stroke's box, and 2 if its lower row is.
const ceilings =
  List.filled_by(4, outside => channel(k => F32(1 - (outside >> (k / tile_width)) % 2)))

// Paints the first `used` iterations of a batch, exactly as `Canvas.paint` would. A tile that the
// layer doesn't have yet starts with the ground's colors.
pub simd fn Pool.paint(edit self, edit layer: Layer, ground: Layer, strokes: [Marks], used: Size) {
  require used <= marks.lanes

  simd512.enable()
  for lane in 0..used {
    for mark in strokes {
      (top, bottom) = (Int(mark.top[lane]), Int(mark.bottom[lane]))
      (y, u_per_y, v_per_y) = (mark.y[lane], mark.u_per_y[lane], mark.v_per_y[lane])
      opacity = mark.opacity[lane]
      paint = [mark.color[0][lane], mark.color[1][lane], mark.color[2][lane]]
      for column in Int(mark.left[lane]) / tile_width
          ..(Int(mark.right[lane]) + tile_width - 1) / tile_width {
        offset_x = channel(k => xs[column][k] - mark.x[lane])
        u_of_x = channel(k => offset_x[k] * mark.u_per_x[lane])
        v_of_x = channel(k => offset_x[k] * mark.v_per_x[lane])
        for row in top / 2..(bottom + 1) / 2 {
          ceiling = ceilings[Int(2 * row < top) + 2 * Int(2 * row + 1 >= bottom)]
          cover = channel(k => {
            offset_y = ys[row][k] - y
            u = u_of_x[k] + offset_y * u_per_y
            v = v_of_x[k] - offset_y * v_per_y

            // Doubling is exact, so fusing it changes nothing.
            strength = (u * u + v * v).mul_add(-2.0, 2.0)
            positive = if strength > 0.0 { strength } else { 0.0 }
            (if positive < ceiling[k] { positive } else { ceiling[k] }) * opacity
          })

          edit slot = layer.slots[column][row]
          if slot == 0 {
            slot = @add(Tile {
              color: @tiles[ground.slots[column][row]].color,
              clearness: [1.0; tile_pixels],
            })

            layer.painted[column] |= u64(1) << row
          }

          @depths[slot] += 1
          edit tile = @tiles[slot]
          tile.clearness = channel(k => (-tile.clearness[k]).mul_add(cover[k], tile.clearness[k]))
          for c in 0..3 {
            tile.color[c] =
              channel(k => tile.color[c][k] + (paint[c] - tile.color[c][k]) * cover[k])
          }
        }
      }
    }
  }
}

// For a layer that was painted with the canvas as its ground, this copies its paint to the canvas,
// and takes the ground out of the layer.
pub simd fn Pool.peel(edit self, layer: Layer, canvas: Layer) {
  simd512.enable()
  for column in 0..columns {
    each_row(layer.painted[column], row => {
      (upper, lower) = (layer.slots[column][row], canvas.slots[column][row])
      for c in 0..3 {
        (after, before) = (@tiles[upper].color[c], @tiles[lower].color[c])
        @tiles[upper].color[c] =
          channel(k => (-@tiles[upper].clearness[k]).mul_add(before[k], after[k]))
        @tiles[lower].color[c] = after
      }
    })
  }
}

// Rounds each channel of a whole canvas to a byte.
pub simd fn Pool.dry(self, canvas: Layer) -> Picture {
  simd512.enable()
  var planes = List<u8>.filled(3 * width * height, 0)
  for column in 0..columns {
    for row in 0..rows {
      tile = @tiles[canvas.slots[column][row]]
      for c in 0..3 {
        var bytes = [u8(0); tile_pixels]
        for k in 0..tile_pixels { bytes[k] = to_byte(tile.color[c][k]) }
        at = (c * height + 2 * row) * width + column * tile_width
        planes[at..at + tile_width].copy_from(bytes[..tile_width])
        planes[at + width..at + width + tile_width].copy_from(bytes[tile_width..])
      }
    }
  }

  Picture { planes }
}

// Returns the colors of one tile of a picture.
pub inline fn tile_of(picture: Picture, column: Size, row: Size) -> [Channel; 3] {
  var color = [[F32(0); tile_pixels]; 3]
  for c in 0..3 {
    var bytes = [u8(0); tile_pixels]
    at = (c * height + 2 * row) * width + column * tile_width
    bytes[..tile_width].copy_from(picture.planes[at..at + tile_width])
    bytes[tile_width..].copy_from(picture.planes[at + width..at + width + tile_width])
    color[c] = channel(k => F32(bytes[k]))
  }

  color
}
