// Layers of paint, which are kept in tiles of 8 by 2 pixels, so that a channel fills one vector.
import cpu/simd512
import ./canvas { linen, to_byte }
import ./marks { Marks }
import ./picture { Picture, height, width }

const tile_width = 8
pub const tile_pixels = 2 * tile_width
pub const columns = width / tile_width
pub const rows = height / 2

type Pixel = Int where 0 <= it < tile_pixels
pub type Channel = [F32; tile_pixels]

pub data Tile { color: [Channel; 3] }

// A set of tiles, as a bit for each row of each column.
pub type Region = [u64; columns]

// A position in a Pool.
pub type Slot = u16

pub data Layer { slots: [[Slot; rows]; columns] = [[0; rows]; columns] }

pub type Pool { tiles: List<Tile> = [] }

pub fn Pool.new() -> Pool { Pool {} }

// Returns a layer that's bare linen all over.
pub fn Pool.bare_canvas(edit self) -> Layer {
  bare = Tile {
    color: [[linen.red; tile_pixels], [linen.green; tile_pixels], [linen.blue; tile_pixels]],
  }

  @tiles.reserve(columns * rows)
  var layer = Layer {}
  for edit column in layer.slots {
    for edit slot in column {
      slot = Slot(@tiles.size)
      @tiles.push(bare)
    }
  }

  layer
}

inline fn channel(value: fn(Pixel) -> F32) -> Channel {
  var values = [F32(0); tile_pixels]
  for k in 0..tile_pixels { values[k] = value(k) }
  values
}

// The coordinates of the pixels in each column and each row of tiles.
const xs =
  List.filled_by(columns, column => channel(k => F32(column * tile_width + k % tile_width)))

const ys = List.filled_by(rows, row => channel(k => F32(2 * row + k / tile_width)))

// The most that a stroke can cover each pixel. Add 1 to the index if the tile's upper row is
// outside the stroke's box, and 2 if its lower row is.
const ceilings =
  List.filled_by(4, outside => channel(k => F32(1 - (outside >> (k / tile_width)) % 2)))

// Paints the first `used` iterations of a batch, exactly as `Canvas.paint` would.
pub simd fn Pool.paint(edit self, layer: Layer, strokes: [Marks], used: Size) {
  require used <= marks.lanes

  simd512.enable()
  edit tiles = @tiles[..]
  for lane in 0..used {
    for mark in strokes {
      (top, bottom) = (Int(mark.top[lane]), Int(mark.bottom[lane]))
      (y, u_per_y, v_per_y) = (mark.y[lane], mark.u_per_y[lane], mark.v_per_y[lane])
      opacity = mark.opacity[lane]
      paint = [mark.color[0][lane], mark.color[1][lane], mark.color[2][lane]]
      for column in Int(mark.left[lane]) / tile_width
          ..(Int(mark.right[lane]) + tile_width - 1) / tile_width {
        offset_x = channel(k => xs[column][k] - mark.x[lane])
        u_of_x = channel(k => offset_x[k] * mark.u_per_x[lane])
        v_of_x = channel(k => offset_x[k] * mark.v_per_x[lane])
        for row in top / 2..(bottom + 1) / 2 {
          ceiling = ceilings[Int(2 * row < top) + 2 * Int(2 * row + 1 >= bottom)]
          cover = channel(k => {
            offset_y = ys[row][k] - y
            u = u_of_x[k] + offset_y * u_per_y
            v = v_of_x[k] - offset_y * v_per_y

            // Doubling is exact, so fusing it changes nothing.
            strength = (u * u + v * v).mul_add(-2.0, 2.0)
            positive = if strength > 0.0 { strength } else { 0.0 }
            (if positive < ceiling[k] { positive } else { ceiling[k] }) * opacity
          })

          edit tile = tiles[layer.slots[column][row]]
          for c in 0..3 {
            tile.color[c] =
              channel(k => tile.color[c][k] + (paint[c] - tile.color[c][k]) * cover[k])
          }
        }
      }
    }
  }
}

// Rounds each channel of a whole canvas to a byte.
pub simd fn Pool.dry(self, canvas: Layer) -> Picture {
  simd512.enable()
  var planes = List<u8>.filled(3 * width * height, 0)
  for column in 0..columns {
    for row in 0..rows {
      tile = @tiles[canvas.slots[column][row]]
      for c in 0..3 {
        var bytes = [u8(0); tile_pixels]
        for k in 0..tile_pixels { bytes[k] = to_byte(tile.color[c][k]) }
        at = (c * height + 2 * row) * width + column * tile_width
        planes[at..at + tile_width].copy_from(bytes[..tile_width])
        planes[at + width..at + width + tile_width].copy_from(bytes[tile_width..])
      }
    }
  }

  Picture { planes }
}
