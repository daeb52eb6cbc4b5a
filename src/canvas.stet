// The wet canvas, which takes one kind of mark: a soft-edged oval of paint.
import ./picture { Picture, height, width }
import ./definitions/dabs { Dab, blend, byte_at, one_more_coat, oval_of, shade, shows }

// The canvas is stored and painted in blocks of this many neighbors, which fill one vector.
const block_width = 8
const blocks_per_row = width / block_width

// Each channel goes from 0 to 255.
pub data Color { red: F32, green: F32, blue: F32 }

pub const linen = Color { red: 232.0, green: 222.0, blue: 200.0 }

// The radius is half of a stroke's width, in pixels. The opacity goes from 0 to 1.
pub data Brush { color: Color = linen, radius: F32 = 1.0, opacity: F32 = 1.0 }

// An oval that's centered on (x, y), and has one of its tips at (x + dx, y + dy).
pub data Stroke { x: F32, y: F32, dx: F32, dy: F32 }

type Block { red: [F32; block_width], green: [F32; block_width], blue: [F32; block_width] }

pub type Canvas { blocks: List<Block>, pub readonly dabs: ProofOnly<List<Dab>> = proof_only([]) }
  where blocks.size == blocks_per_row * height
  claim every at, block in @blocks { block.shows(at % blocks_per_row, at / blocks_per_row, @dabs) }

spec fn Block.pixel(self, k: Int) -> Color {
  require 0 <= k < block_width

  Color { red: @red[k], green: @green[k], blue: @blue[k] }
}

spec fn Block.shows(self, column: Int, row: Int, dabs: [Dab]) -> Bool {
  every k in 0..block_width {
    identical(@pixel(k), shade(dabs, column * block_width + k, row))
  }
}

proof fn misses_block(block: Block, column: Int, row: Int, dabs: [Dab], dab: Dab) {
  require 0 <= column < blocks_per_row, 0 <= row < height
  require block.shows(column, row, dabs), not oval_of(dab).reaches(column, row)
  claim block.shows(column, row, dabs + [dab])
}

pub fn Canvas.new() -> Canvas {
  bare = Block {
    red: [linen.red; block_width],
    green: [linen.green; block_width],
    blue: [linen.blue; block_width],
  }

  Canvas { blocks: List.filled(blocks_per_row * height, bare) }
}

// Paint is at full strength over the middle half of an oval's area, and fades to nothing at its
// rim. Whatever falls outside the canvas is lost, and an oval with no length or width leaves no
// mark.
pub inline fn Canvas.paint(edit self, brush: Brush, stroke: Stroke) {
  claim identical(@dabs, old @dabs + [Dab { brush, stroke }])

  spec dab = Dab { brush, stroke }
  spec before = @dabs
  spec oval = oval_of(dab)
  prove every at, block in @blocks {
    if not oval.reaches(at % blocks_per_row, at / blocks_per_row) {
      block.shows(at % blocks_per_row, at / blocks_per_row, before + [dab])
    }
  } by {
    misses_block(block, at % blocks_per_row, at / blocks_per_row, before, dab)
  }

  @dabs = proof_only(before + [dab])

  Stroke { x, y, dx, dy } = stroke
  length_squared = dx * dx + dy * dy
  if not (length_squared > 0.0 and brush.radius > 0.0) { return }

  // These scale an offset from the center so that the oval becomes a circle of radius 1.
  along = 1.0 / length_squared
  across = 1.0 / (length_squared.sqrt() * brush.radius)

  slimness = brush.radius * brush.radius * along
  reach_x = (dx * dx + dy * dy * slimness).sqrt()
  reach_y = (dy * dy + dx * dx * slimness).sqrt()
  left = (x - reach_x + 1.0).to_int_clamped(0, width)
  right = (x + reach_x + 1.0).to_int_clamped(0, width)
  top = (y - reach_y + 1.0).to_int_clamped(0, height)
  bottom = (y + reach_y + 1.0).to_int_clamped(0, height)

  for column in left / block_width..(right + block_width - 1) / block_width {
    invariant every at, block in @blocks {
      (i, j) = (at % blocks_per_row, at / blocks_per_row)
      if oval.reaches(i, j) and i >= column {
        block.shows(i, j, before)
      } else {
        block.shows(i, j, @dabs)
      }
    }

    var u_of_x = [F32(0); block_width], v_of_x = [F32(0); block_width]
    for k in 0..block_width {
      offset_x = F32(column * block_width + k) - x
      u_of_x[k] = offset_x * (dx * along)
      v_of_x[k] = offset_x * (dy * across)
    }

    for row in top..bottom {
      invariant every at, block in @blocks {
        (i, j) = (at % blocks_per_row, at / blocks_per_row)
        if oval.reaches(i, j) and (i > column or (i == column and j >= row)) {
          block.shows(i, j, before)
        } else {
          block.shows(i, j, @dabs)
        }
      }

      offset_y = F32(row) - y
      var cover = [F32(0); block_width]
      for k in 0..block_width {
        u = u_of_x[k] + offset_y * (dy * along)
        v = v_of_x[k] - offset_y * (dx * across)
        cover[k] = within_unit((u * u + v * v).mul_add(-2.0, 2.0)) * brush.opacity
      }

      edit block = @blocks[row * blocks_per_row + column]
      spec was = block
      prove block.shows(column, row, before), oval.reaches(column, row)
      prove every k in 0..block_width {
        identical(cover[k], oval.strength(F32(column * block_width + k), F32(row)) * brush.opacity)
      }

      for k in 0..block_width { block.red[k] += (brush.color.red - block.red[k]) * cover[k] }
      for k in 0..block_width {
        block.green[k] += (brush.color.green - block.green[k]) * cover[k]
      }

      for k in 0..block_width {
        block.blue[k] += (brush.color.blue - block.blue[k]) * cover[k]
      }

      // This step makes the next one much quicker to prove.
      prove every k in 0..block_width {
        identical(block.pixel(k), blend(was.pixel(k), brush.color, cover[k]))
      }

      prove every k in 0..block_width {
        identical(block.pixel(k), shade(before + [dab], column * block_width + k, row))
      } by {
        one_more_coat(before, dab, column * block_width + k, row)
      }

      prove block.shows(column, row, before + [dab])
    }
  }
}

// Clamps a number to the range from 0 to 1. NaN gives 0.
pub inline fn within_unit(n: F32) -> F32 {
  claim result == if n >= 1.0 { 1.0 } else if n >= 0.0 { n } else { 0.0 }

  positive = if n > 0.0 { n } else { 0.0 }
  if positive < 1.0 { positive } else { 1.0 }
}

// Rounds each channel to a byte.
pub simd fn Canvas.dry(self) -> Picture {
  claim shows(result, @dabs)

  plane = width * height
  var planes = List<u8>.filled(3 * plane, 0)
  for i, block in @blocks {
    for k in 0..block_width { planes[i * block_width + k] = to_byte(block.red[k]) }
    for k in 0..block_width {
      planes[plane + i * block_width + k] = to_byte(block.green[k])
    }

    for k in 0..block_width {
      planes[2 * plane + i * block_width + k] = to_byte(block.blue[k])
    }
  }

  Picture { planes }
}

pub inline fn to_byte(channel: F32) -> u8 {
  claim if 0.0 <= channel <= 255.0 { (F64(result) - F64(channel)).abs() <= 0.5001 }
  claim if channel <= 0.0 { result == 0 }
  claim if channel >= 255.0 { result == 255 }

  u8((channel + 0.5).to_int_clamped(0, 255))
}
