// The wet canvas, which takes one kind of mark: a soft-edged oval of paint.
import ./picture { Picture, height, width }

// The canvas is stored and painted in blocks of this many neighbors, which fill one vector.
const lanes = 8
const blocks_per_row = width / lanes

// Each channel goes from 0 to 255.
pub data Color { red: F32, green: F32, blue: F32 }

pub const linen = Color { red: 232.0, green: 222.0, blue: 200.0 }

// The radius is half of a stroke's width, in pixels. The opacity goes from 0 to 1.
pub data Brush { color: Color = linen, radius: F32 = 1.0, opacity: F32 = 1.0 }

// An oval that's centered on (x, y), and has one of its tips at (x + dx, y + dy).
pub data Stroke { x: F32, y: F32, dx: F32, dy: F32 }

type Block { red: [F32; lanes], green: [F32; lanes], blue: [F32; lanes] }

pub type Canvas { blocks: List<Block> } where blocks.size == blocks_per_row * height

pub fn Canvas.new() -> Canvas {
  bare = Block { red: [linen.red; lanes], green: [linen.green; lanes], blue: [linen.blue; lanes] }
  Canvas { blocks: List.filled(blocks_per_row * height, bare) }
}

// Paint is at full strength over the middle half of an oval's area, and fades to nothing at its
// rim. Whatever falls outside the canvas is lost, and an oval with no length or width leaves no
// mark.
pub inline fn Canvas.paint(edit self, brush: Brush, stroke: Stroke) {
  Stroke { x, y, dx, dy } = stroke
  length_squared = dx * dx + dy * dy
  if not (length_squared > 0.0 and brush.radius > 0.0) { return }

  // These scale an offset from the center so that the oval becomes a circle of radius 1.
  along = 1.0 / length_squared
  across = 1.0 / (length_squared.sqrt() * brush.radius)

  slimness = brush.radius * brush.radius * along
  reach_x = (dx * dx + dy * dy * slimness).sqrt()
  reach_y = (dy * dy + dx * dx * slimness).sqrt()
  left = (x - reach_x + 1.0).to_int_clamped(0, width)
  right = (x + reach_x + 1.0).to_int_clamped(0, width)
  top = (y - reach_y + 1.0).to_int_clamped(0, height)
  bottom = (y + reach_y + 1.0).to_int_clamped(0, height)

  lane_offsets: [F32; lanes] = [0.0, 1.0, 2.0, 3.0, 4.0, 5.0, 6.0, 7.0]
  for column in left / lanes..(right + lanes - 1) / lanes {
    var u_of_x = [F32(0); lanes], v_of_x = [F32(0); lanes]
    for k in 0..lanes {
      offset_x = F32(column * lanes) + lane_offsets[k] - x
      u_of_x[k] = offset_x * (dx * along)
      v_of_x[k] = offset_x * (dy * across)
    }

    for row in top..bottom {
      offset_y = F32(row) - y
      var cover = [F32(0); lanes]
      for k in 0..lanes {
        u = u_of_x[k] + offset_y * (dy * along)
        v = v_of_x[k] - offset_y * (dx * across)
        cover[k] = within_unit(2.0 - 2.0 * (u * u + v * v)) * brush.opacity
      }

      edit block = @blocks[row * blocks_per_row + column]
      for k in 0..lanes { block.red[k] += (brush.color.red - block.red[k]) * cover[k] }
      for k in 0..lanes {
        block.green[k] += (brush.color.green - block.green[k]) * cover[k]
      }

      for k in 0..lanes {
        block.blue[k] += (brush.color.blue - block.blue[k]) * cover[k]
      }
    }
  }
}

// Clamps a number to the range from 0 to 1. NaN gives 0.
pub inline fn within_unit(n: F32) -> F32 {
  positive = if n > 0.0 { n } else { 0.0 }
  if positive < 1.0 { positive } else { 1.0 }
}

// Rounds each channel to a byte.
pub simd fn Canvas.dry(self) -> Picture {
  plane = width * height
  var planes = List<u8>.filled(3 * plane, 0)
  for i, block in @blocks {
    for k in 0..lanes { planes[i * lanes + k] = to_byte(block.red[k]) }
    for k in 0..lanes { planes[plane + i * lanes + k] = to_byte(block.green[k]) }
    for k in 0..lanes { planes[2 * plane + i * lanes + k] = to_byte(block.blue[k]) }
  }

  Picture { planes }
}

pub inline fn to_byte(channel: F32) -> u8 { u8((channel + 0.5).to_int_clamped(0, 255)) }
