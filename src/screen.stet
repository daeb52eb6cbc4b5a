// Turns pictures into text for a terminal.
import colors { ColorSupport }
import ./layout { Width, gap, rows_for }
import ./picture { Picture, Pixel }

// A picture has this many pixels, whatever its `width` in characters.
const pixels_wide = picture.width
const pixels_high = picture.height

// Shows pictures side by side, all of one width, and passes the text to `write` in pieces. With
// 256 colors or more, each character shows two pixels. With fewer, it shows one shade.
pub fn render(pictures: [Picture], width: Width, support: ColorSupport, write: fn([u8])) {
  rows = rows_for(width)
  var piece = [u8(0); piece_size], used: Size = 0
  for row in 0..rows {
    for at, picture in pictures {
      if used + longest_line > piece_size {
        write(piece[..used])
        used = 0
      }

      upper = shrink(picture, width, 2 * row, 2 * rows)
      lower = shrink(picture, width, 2 * row + 1, 2 * rows)
      edit line = piece[used..used + longest_line]
      end = match support {
        :true_color => write_true_color(edit line, upper, lower, width)
        :ansi256 => write_palette(edit line, upper, lower, width)
        :ansi16 | :no_color | :plain => write_shades(edit line, upper, lower, width)
      }

      used += put(edit line, end, if at < pictures.size - 1 { gap } else { "\n" })
    }
  }

  write(piece[..used])
}

// This is well under what a pipe holds, so that its reader can work while the next piece is made.
const piece_size = 16 * 1024

// This is one picture's part of a line, and what follows it.
const longest_line =
  pixels_wide * "\u{1b}[38;2;255;255;255;48;2;255;255;255m▀".size + no_color.size + gap.size

const no_color = "\u{1b}[0m"

// Each of these fills the line from its start, and returns its size.
fn write_true_color(edit line: [u8], upper: Cells, lower: Cells, width: Width) -> Size {
  var at: Size = 0
  for x in 0..width {
    at = put(edit line, at, "\u{1b}[38;2;")
    for channel in 0..3 { at = put_code(edit line, at, upper[channel][x]) }
    at = put(edit line, at, "48;2;")
    for channel in 0..3 { at = put_code(edit line, at, lower[channel][x]) }
    at = end_character(edit line, at)
  }

  put(edit line, at, no_color)
}

fn write_palette(edit line: [u8], upper: Cells, lower: Cells, width: Width) -> Size {
  var at: Size = 0
  for x in 0..width {
    at = put(edit line, at, "\u{1b}[38;5;")
    at = put_code(edit line, at, palette_code(pixel_of(upper, x)))
    at = put(edit line, at, "48;5;")
    at = put_code(edit line, at, palette_code(pixel_of(lower, x)))
    at = end_character(edit line, at)
  }

  put(edit line, at, no_color)
}

fn write_shades(edit line: [u8], upper: Cells, lower: Cells, width: Width) -> Size {
  for x in 0..width { line[x] = shade(pixel_of(upper, x), pixel_of(lower, x)) }
  width
}

inline fn put(edit line: [u8], at: Size, text: [u8]) -> Size {
  line[at..at + text.size].copy_from(text)
  at + text.size
}

// A number's digits and the semicolon after them, padded so that all are copied in the same way.
type Code { bytes: [u8; 4], size: u8 }

const codes = List.filled_by(256, number => {
  text = "{number};"
  var bytes = [u8(0); 4]
  bytes[..text.size].copy_from(text)
  Code { bytes, size: u8(text.size) }
})

inline fn put_code(edit line: [u8], at: Size, number: u8) -> Size {
  code = codes[number]
  _ = put(edit line, at, code.bytes)
  at + code.size
}

// Every code is written with a semicolon after it, so the "m" that ends the colors goes over the
// last one. The half block then shows the upper color above the lower.
inline fn end_character(edit line: [u8], at: Size) -> Size { put(edit line, at - ";".size, "m▀") }

// The red, green and blue of each cell in a row.
type Cells = [[u8; pixels_wide]; 3]

fn pixel_of(cells: Cells, x: Size) -> Pixel {
  Pixel { red: cells[0][x], green: cells[1][x], blue: cells[2][x] }
}

// Lays a grid over the picture, and returns the average colors of one row of its cells.
fn shrink(picture: Picture, width: Width, row: Size, rows: Size) -> Cells {
  var cells = [[u8(0); pixels_wide]; 3]
  for channel in 0..3 {
    if width == pixels_wide and rows == pixels_high {
      cells[channel].copy_from(picture.row(channel, row))
      continue
    }

    var sums = [0; pixels_wide]
    for y in row * pixels_high / rows..((row + 1) * pixels_high).ceil_div(rows) {
      weight = overlap(y, pixels_high, row, rows)
      for x, level in picture.row(channel, y) { sums[x] += weight * level }
    }

    // No cell is narrower than a pixel, so each pixel is in one cell or two.
    var cell: Size = 0, sum = 0
    for x in 0..pixels_wide {
      weight = overlap(x, pixels_wide, cell, width)
      sum += weight * sums[x]
      if (x + 1) * width >= (cell + 1) * pixels_wide {
        cells[channel][cell] = u8(sum / (pixels_wide * pixels_high))
        sum = (width - weight) * sums[x]
        cell += 1
      }
    }
  }

  cells
}

// Returns how much of a cell a pixel covers along one axis, where the whole cell is `pixels`.
fn overlap(pixel: Int, pixels: Int, cell: Int, cells: Int) -> Int {
  min((pixel + 1) * cells, (cell + 1) * pixels) - max(pixel * cells, cell * pixels)
}

// The 256 colors have a cube of these levels from code 16, and 24 grays from code 232.
const cube_levels = [0, 95, 135, 175, 215, 255]

fn palette_code(pixel: Pixel) -> u8 {
  (r, g, b) = (nearest_level[pixel.red], nearest_level[pixel.green], nearest_level[pixel.blue])
  gray_step = ((Int(pixel.red) + pixel.green + pixel.blue - 9) / 30).clamp(0, 23)
  gray = 8 + 10 * gray_step
  is_grayer = distance(pixel, gray, gray, gray)
    < distance(pixel, cube_levels[r], cube_levels[g], cube_levels[b])
  u8(if is_grayer { 232 + gray_step } else { 16 + 36 * r + 6 * g + b })
}

const nearest_level = List.filled_by(256, channel => {
  cube_levels.find_min_by(level => (level - channel).abs()) else panic("there are six levels")
})

fn distance(pixel: Pixel, red: Int, green: Int, blue: Int) -> Int {
  (red - pixel.red).pow(2) + (green - pixel.green).pow(2) + (blue - pixel.blue).pow(2)
}

// These go from dark to bright, on a terminal with a dark background.
const shades = " .:-=+*#%@"

fn shade(upper: Pixel, lower: Pixel) -> u8 {
  shades[(brightness(upper) + brightness(lower)) * shades.size / 512]
}

fn brightness(pixel: Pixel) -> Int {
  (3 * Int(pixel.red) + 6 * Int(pixel.green) + pixel.blue) / 10
}
