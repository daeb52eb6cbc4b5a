// The plain way to show a picture, a cell at a time, which `screen` is compared with.
import colors { ColorSupport }
import ./picture { Picture, Pixel, height, width }

// With 256 colors or more, each character shows two pixels. With fewer, it shows one shade.
pub fn render(picture: Picture, columns: Int, support: ColorSupport) -> Text {
  rows = (columns * height).ceil_div(2 * width)
  var text = ""
  for row in 0..rows {
    for column in 0..columns {
      upper = average(picture, column, columns, 2 * row, 2 * rows)
      lower = average(picture, column, columns, 2 * row + 1, 2 * rows)
      match support {
        :true_color => text.add("\u{1b}[38;2;{rgb_code(upper)};48;2;{rgb_code(lower)}m▀")
        :ansi256 => text.add("\u{1b}[38;5;{palette_code(upper)};48;5;{palette_code(lower)}m▀")
        :ansi16 | :no_color | :plain => text.add(shade(upper, lower))
      }
    }

    text.add(if support is :true_color | :ansi256 { "\u{1b}[0m\n" } else { "\n" })
  }

  text
}

// Lays a grid over the picture, and returns the average color of one of its cells.
fn average(picture: Picture, column: Int, columns: Int, row: Int, rows: Int) -> Pixel {
  var red = 0, green = 0, blue = 0
  for y in row * height / rows..((row + 1) * height).ceil_div(rows) {
    for x in column * width / columns..((column + 1) * width).ceil_div(columns) {
      weight = overlap(x, width, column, columns) * overlap(y, height, row, rows)
      pixel = picture.pixel(x, y)
      red += weight * pixel.red
      green += weight * pixel.green
      blue += weight * pixel.blue
    }
  }

  total = width * height
  Pixel { red: u8(red / total), green: u8(green / total), blue: u8(blue / total) }
}

// Returns how much of a cell a pixel covers along one axis, where the whole cell is `pixels`.
fn overlap(pixel: Int, pixels: Int, cell: Int, cells: Int) -> Int {
  min((pixel + 1) * cells, (cell + 1) * pixels) - max(pixel * cells, cell * pixels)
}

fn rgb_code(pixel: Pixel) -> Text { "{pixel.red};{pixel.green};{pixel.blue}" }

// The 256 colors have a cube of these levels from code 16, and 24 grays from code 232.
const cube_levels = [0, 95, 135, 175, 215, 255]

fn palette_code(pixel: Pixel) -> Int {
  (r, g, b) = (nearest_level(pixel.red), nearest_level(pixel.green), nearest_level(pixel.blue))
  gray_step = ((Int(pixel.red) + pixel.green + pixel.blue - 9) / 30).clamp(0, 23)
  gray = 8 + 10 * gray_step
  is_grayer = distance(pixel, gray, gray, gray)
    < distance(pixel, cube_levels[r], cube_levels[g], cube_levels[b])
  if is_grayer { 232 + gray_step } else { 16 + 36 * r + 6 * g + b }
}

fn nearest_level(channel: u8) -> Int {
  cube_levels.find_min_by(level => (level - channel).abs()) else panic("there are six levels")
}

fn distance(pixel: Pixel, red: Int, green: Int, blue: Int) -> Int {
  (red - pixel.red).pow(2) + (green - pixel.green).pow(2) + (blue - pixel.blue).pow(2)
}

// These go from dark to bright, on a terminal with a dark background.
const shades = [" ", ".", ":", "-", "=", "+", "*", "#", "%", "@"]

fn shade(upper: Pixel, lower: Pixel) -> Str {
  shades[(brightness(upper) + brightness(lower)) * shades.size / 512]
}

fn brightness(pixel: Pixel) -> Int {
  (3 * Int(pixel.red) + 6 * Int(pixel.green) + pixel.blue) / 10
}
