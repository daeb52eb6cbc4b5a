// What a list of strokes looks like, a pixel at a time. This defines what the claims mean, and
// never runs. Both the plain canvas and the fast painter's panels are proved to match it.
import ../canvas { Brush, Color, Stroke, linen, to_byte, within_unit }
import ../picture { Picture, height, squared_gap, width }

// A stroke, and the brush that made it.
pub data Dab { brush: Brush, stroke: Stroke }

// The picture is what the dabs leave on bare linen.
pub spec fn shows(picture: Picture, dabs: [Dab]) -> Bool {
  opaque
  every at in 0..3 * width * height { picture.planes[at] == byte_at(dabs, at) }
}

pub spec fn byte_at(dabs: [Dab], at: Int) -> u8 {
  to_byte(channel_of(shade(dabs, at % width, at / width % height), at / (width * height)))
}

// The damage from what one list of dabs leaves to what another does.
pub spec fn distance(original: [Dab], other: [Dab]) -> Int {
  opaque

  claim 0 <= result <= picture.worst_damage

  range_list(0, 3 * width * height)
    .sum(at => squared_gap(byte_at(original, at), byte_at(other, at)))
}

pub spec fn channel_of(color: Color, c: Int) -> F32 {
  if c == 0 { color.red } else if c == 1 { color.green } else { color.blue }
}

// The color of one pixel while it's wet.
pub spec fn shade(dabs: [Dab], x: Int, y: Int) -> Color {
  if dabs.size == 0 or not (0 <= x < width and 0 <= y < height) { return linen }
  coat(shade(dabs[..dabs.size - 1], x, y), dabs[dabs.size - 1], x, y)
}

pub spec fn coat(under: Color, dab: Dab, x: Int, y: Int) -> Color {
  oval = oval_of(dab)
  if oval.reaches(x / 8, y) {
    blend(under, dab.brush.color, oval.strength(F32(x), F32(y)) * dab.brush.opacity)
  } else {
    under
  }
}

pub spec fn blend(under: Color, paint: Color, cover: F32) -> Color {
  Color {
    red: under.red + (paint.red - under.red) * cover,
    green: under.green + (paint.green - under.green) * cover,
    blue: under.blue + (paint.blue - under.blue) * cover,
  }
}

// A dab's shape, and the box around it. A column is 8 pixels wide.
pub spec data Oval {
  x: F32,
  y: F32,
  u_per_x: F32,
  u_per_y: F32,
  v_per_x: F32,
  v_per_y: F32,
  has_area: Bool,
  first_column: Int,
  end_column: Int,
  top: Int,
  bottom: Int,
}

pub spec fn oval_of(dab: Dab) -> Oval {
  Stroke { x, y, dx, dy } = dab.stroke
  radius = dab.brush.radius
  length_squared = dx * dx + dy * dy
  along = 1.0 / length_squared
  across = 1.0 / (length_squared.sqrt() * radius)
  slimness = radius * radius * along
  reach_x = (dx * dx + dy * dy * slimness).sqrt()
  reach_y = (dy * dy + dx * dx * slimness).sqrt()
  Oval {
    x,
    y,
    u_per_x: dx * along,
    u_per_y: dy * along,
    v_per_x: dy * across,
    v_per_y: dx * across,
    has_area: length_squared > 0.0 and radius > 0.0,
    first_column: (x - reach_x + 1.0).to_int_clamped(0, width) / 8,
    end_column: ((x + reach_x + 1.0).to_int_clamped(0, width) + 7) / 8,
    top: (y - reach_y + 1.0).to_int_clamped(0, height),
    bottom: (y + reach_y + 1.0).to_int_clamped(0, height),
  }
}

pub spec fn Oval.reaches(self, column: Int, y: Int) -> Bool {
  @has_area and @first_column <= column < @end_column and @top <= y < @bottom
}

pub spec fn Oval.strength(self, x: F32, y: F32) -> F32 {
  u = (x - @x) * @u_per_x + (y - @y) * @u_per_y
  v = (x - @x) * @v_per_x - (y - @y) * @v_per_y
  within_unit((u * u + v * v).mul_add(-2.0, 2.0))
}

pub proof fn one_more_coat(dabs: [Dab], dab: Dab, x: Int, y: Int) {
  require 0 <= x < width, 0 <= y < height
  claim identical(shade(dabs + [dab], x, y), coat(shade(dabs, x, y), dab, x, y))
}

pub proof fn one_picture(a: Picture, b: Picture, dabs: [Dab]) {
  require shows(a, dabs), shows(b, dabs)
  claim a == b
}
