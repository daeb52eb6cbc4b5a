// A finished painting, and the measure of how far one is from another.

pub const width = 160
pub const height = 128

pub data Pixel { red: u8, green: u8, blue: u8 }

// The pixels are stored as three planes, of red, green and blue, each a row at a time from the top.
pub data Picture { planes: List<u8> } where planes.size == 3 * width * height

pub fn Picture.pixel(self, x: Size, y: Size) -> Pixel {
  require x < width, y < height

  at = y * width + x
  plane = width * height
  Pixel { red: @planes[at], green: @planes[plane + at], blue: @planes[2 * plane + at] }
}

// Returns one channel of a row of pixels.
pub fn Picture.row(self, channel: Size, y: Size) -> [u8] {
  require channel < 3, y < height

  start = (channel * height + y) * width
  @planes[start..start + width]
}

// The sum, over every channel of every pixel, of the squared difference between two pictures.
pub type Damage = Int where 0 <= it <= worst_damage
pub const worst_damage = 3 * width * height * 255 * 255

pub spec fn squared_gap(a: u8, b: u8) -> Int {
  claim 0 <= result <= 255 * 255

  (Int(a) - b) * (Int(a) - b)
}

pub simd fn damage(original: Picture, other: Picture) -> Damage {
  claim result == range_list(0, 3 * width * height)
    .sum(at => squared_gap(original.planes[at], other.planes[at]))

  // Any difference at all counts.
  claim (result == 0) == (original == other)

  var total: u32 = 0  // The largest Damage is just under 2^32, so this never wraps.
  for at in 0..3 * width * height {
    invariant total == range_list(0, at).sum(i => squared_gap(original.planes[i], other.planes[i]))

    gap = i32(original.planes[at]) - i32(other.planes[at])
    total = total +% u32(gap * gap)
  }

  total
}

// Returns the root mean square error, as a percentage of the range from black to white.
pub fn damage_percent(total: Damage) -> F64 {
  (F64(total) / F64(3 * width * height)).sqrt() * 100.0 / 255.0
}

// Returns the same percentage to the nearest whole number, where a half goes up. It uses no floats,
// so that damage right beside a half goes the right way.
pub fn whole_percent(total: Damage) -> Int {
  // It's within a half of 100 * sqrt(total / worst_damage). Both sides are doubled and squared.
  claim 0 <= result <= 100
  claim result == 0 or (2 * result - 1) * (2 * result - 1) * worst_damage <= 200 * 200 * total
  claim 200 * 200 * total < (2 * result + 1) * (2 * result + 1) * worst_damage

  halves = (200 * 200 * total / worst_damage).isqrt()
  (halves + 1) / 2
}
