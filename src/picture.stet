// A finished painting, and the measure of how far one is from another.

pub const width = 160
pub const height = 128

pub data Pixel { red: u8, green: u8, blue: u8 }

// The pixels are stored as three planes, of red, green and blue, each a row at a time from the top.
pub data Picture { planes: List<u8> } where planes.size == 3 * width * height

pub fn Picture.pixel(self, x: Size, y: Size) -> Pixel {
  require x < width, y < height

  at = y * width + x
  plane = width * height
  Pixel { red: @planes[at], green: @planes[plane + at], blue: @planes[2 * plane + at] }
}
