// Turns pictures into text for a terminal.
import colors { ColorSupport }
import ./picture { Picture, Pixel, height, width }

pub type Columns = Int where 1 <= it <= width

// A character is about twice as tall as it's wide.
fn rows_for(columns: Columns) -> Int { (columns * height).ceil_div(2 * width) }

// This goes between the pictures in a row.
pub const gap = "  "

// A picture that's any narrower is only a smudge.
const narrowest_cat = 20

// A pipe counts as having this many columns, and so does a terminal that reports none.
const piped_columns = 80

const prompt_rows = 1

// The size that an output reports. A terminal may leave either number at 0, and a pipe has neither.
pub data Window { columns: Int = 0, rows: Int = 0 }

// Returns how many columns the pictures are hung in.
pub fn Window.usable_columns(self) -> Int {
  claim result > 0
  claim if @columns > 0 { result <= @columns }
  claim if @columns > 0 and @rows > 0 { result == @columns }

  if @columns <= 0 { return piped_columns }
  if @rows > 0 { @columns } else { min(@columns, piped_columns) }
}

// Returns the width for `count` pictures. If the window has a height, they leave room in it for the
// words under them, and for the prompt.
pub fn Window.fitted_width(self, count: Size, words: Str) -> Columns {
  require count > 0

  // Whatever the rows, no row of pictures wraps, and each picture is wide enough to be a cat.
  claim if @columns > 0 {
    row_width(per_row(result, @usable_columns()), result) <= @columns
      and result >= min(@columns, 20)
  }

  // With no height to fill, they're as wide as they can be in one row, if they'd be cats.
  spec room = if 0 < @columns < 80 { @columns } else { 80 }
  claim if @columns <= 0 or @rows <= 0 {
    @usable_columns() == room
      and result >= min(room, 20)
      and (result == min(room, 20) or row_width(count, result) <= room)
      and row_width(count, result + 1) > room
  }

  columns = @usable_columns()
  if @columns <= 0 or @rows <= 0 { return fit_row(count, columns) }
  fit(count, columns, @rows - text_rows(words, columns) - prompt_rows)
}

spec fn row_width(count: Int, each: Int) -> Int { count * each + (count - 1) * 2 }

// Returns how many pictures of one width a row holds.
pub fn per_row(each: Columns, columns: Int) -> Int {
  // It's at least one and as many as fit, and a row is only too wide if one picture is.
  claim result >= 1 and row_width(result + 1, each) > columns
  claim if each <= columns { row_width(result, each) <= columns }

  if each > columns { 1 } else { 1 + (columns - each) / (gap.size + each) }
}

// If there are several pictures, each row of them has a line of labels.
fn rows_taken(count: Size, each: Columns, columns: Int) -> Int {
  claim if count == 1 { result == rows_for(each) }

  label_rows = if count > 1 { 1 } else { 0 }
  count.ceil_div(per_row(each, columns)) * (rows_for(each) + label_rows)
}

// Returns the largest width at which `count` pictures fit in a space of this size. Too few rows
// never make them narrower than `narrowest_cat`, though too few columns do.
fn fit(count: Size, columns: Int, rows: Int) -> Columns {
  require columns > 0

  // No row of pictures wraps, and however few the rows, each is wide enough to be a cat.
  claim min(columns, 20) <= result <= columns
  claim row_width(per_row(result, columns), result) <= columns

  // They're only too tall if they can't be narrower, and no wider ones would fit.
  claim result <= 20 or rows_taken(count, result, columns) <= rows
  claim every wider: Columns {
    if result < wider <= columns { rows_taken(count, wider, columns) > rows }
  }

  var each: Columns = min(columns, width)
  while each > narrowest_cat and rows_taken(count, each, columns) > rows { each -= 1 }
  each
}

// Returns the largest width that puts `count` pictures in one row, if they'd be cats.
fn fit_row(count: Size, columns: Columns) -> Columns {
  require count > 0

  max((columns + gap.size) / count - gap.size, min(columns, narrowest_cat))
}

// Returns how many rows some lines of ASCII take on a terminal, which wraps the long ones.
fn text_rows(text: Str, columns: Int) -> Int {
  require columns > 0

  text.lines().sum(line => max(line.size.ceil_div(columns), 1))
}

// Shows pictures side by side, each `columns` wide, and passes the text to `write` in pieces. With
// 256 colors or more, each character shows two pixels. With fewer, it shows one shade.
pub fn render(pictures: [Picture], columns: Columns, support: ColorSupport, write: fn([u8])) {
  rows = rows_for(columns)
  var piece = [u8(0); piece_size], used: Size = 0
  for row in 0..rows {
    for at, picture in pictures {
      if used + longest_line > piece_size {
        write(piece[..used])
        used = 0
      }

      upper = shrink(picture, columns, 2 * row, 2 * rows)
      lower = shrink(picture, columns, 2 * row + 1, 2 * rows)
      edit line = piece[used..used + longest_line]
      end = match support {
        :true_color => write_true_color(edit line, upper, lower, columns)
        :ansi256 => write_palette(edit line, upper, lower, columns)
        :ansi16 | :no_color | :plain => write_shades(edit line, upper, lower, columns)
      }

      used += put(edit line, end, if at < pictures.size - 1 { gap } else { "\n" })
    }
  }

  write(piece[..used])
}

// This is well under what a pipe holds, so that its reader can work while the next piece is made.
const piece_size = 16 * 1024

// This is one picture's part of a line, and what follows it.
const longest_line =
  width * "\u{1b}[38;2;255;255;255;48;2;255;255;255m▀".size + no_color.size + gap.size

const no_color = "\u{1b}[0m"

// Each of these fills the line from its start, and returns its size.
fn write_true_color(edit line: [u8], upper: Row, lower: Row, columns: Columns) -> Size {
  var at: Size = 0
  for x in 0..columns {
    at = put(edit line, at, "\u{1b}[38;2;")
    for channel in 0..3 { at = put_code(edit line, at, upper[channel][x]) }
    at = put(edit line, at, "48;2;")
    for channel in 0..3 { at = put_code(edit line, at, lower[channel][x]) }
    at = put(edit line, at - 1, "m▀")
  }

  put(edit line, at, no_color)
}

fn write_palette(edit line: [u8], upper: Row, lower: Row, columns: Columns) -> Size {
  var at: Size = 0
  for x in 0..columns {
    at = put(edit line, at, "\u{1b}[38;5;")
    at = put_code(edit line, at, palette_code(pixel_of(upper, x)))
    at = put(edit line, at, "48;5;")
    at = put_code(edit line, at, palette_code(pixel_of(lower, x)))
    at = put(edit line, at - 1, "m▀")
  }

  put(edit line, at, no_color)
}

fn write_shades(edit line: [u8], upper: Row, lower: Row, columns: Columns) -> Size {
  for x in 0..columns { line[x] = shade(pixel_of(upper, x), pixel_of(lower, x)) }
  columns
}

inline fn put(edit line: [u8], at: Size, text: [u8]) -> Size {
  line[at..at + text.size].copy_from(text)
  at + text.size
}

// A number's digits and the semicolon after them, padded so that all are copied in the same way.
type Code { bytes: [u8; 4], size: u8 }

const codes = List.filled_by(256, number => {
  text = "{number};"
  var bytes = [u8(0); 4]
  bytes[..text.size].copy_from(text)
  Code { bytes, size: u8(text.size) }
})

inline fn put_code(edit line: [u8], at: Size, number: u8) -> Size {
  code = codes[number]
  _ = put(edit line, at, code.bytes)
  at + code.size
}

// The red, green and blue of each cell in a row.
type Row = [[u8; width]; 3]

fn pixel_of(row: Row, x: Size) -> Pixel {
  Pixel { red: row[0][x], green: row[1][x], blue: row[2][x] }
}

// Lays a grid over the picture, and returns the average colors of one row of its cells.
fn shrink(picture: Picture, columns: Columns, row: Size, rows: Size) -> Row {
  var cells = [[u8(0); width]; 3]
  for channel in 0..3 {
    if columns == width and rows == height {
      cells[channel].copy_from(picture.row(channel, row))
      continue
    }

    var sums = [0; width]
    for y in row * height / rows..((row + 1) * height).ceil_div(rows) {
      weight = overlap(y, height, row, rows)
      for x, level in picture.row(channel, y) { sums[x] += weight * level }
    }

    // No cell is narrower than a pixel, so each pixel is in one cell or two.
    var column: Size = 0, sum = 0
    for x in 0..width {
      weight = overlap(x, width, column, columns)
      sum += weight * sums[x]
      if (x + 1) * columns >= (column + 1) * width {
        cells[channel][column] = u8(sum / (width * height))
        sum = (columns - weight) * sums[x]
        column += 1
      }
    }
  }

  cells
}

// Returns how much of a cell a pixel covers along one axis, where the whole cell is `pixels`.
fn overlap(pixel: Int, pixels: Int, cell: Int, cells: Int) -> Int {
  min((pixel + 1) * cells, (cell + 1) * pixels) - max(pixel * cells, cell * pixels)
}

// The 256 colors have a cube of these levels from code 16, and 24 grays from code 232.
const cube_levels = [0, 95, 135, 175, 215, 255]

fn palette_code(pixel: Pixel) -> u8 {
  (r, g, b) = (nearest_level[pixel.red], nearest_level[pixel.green], nearest_level[pixel.blue])
  gray_step = ((Int(pixel.red) + pixel.green + pixel.blue - 9) / 30).clamp(0, 23)
  gray = 8 + 10 * gray_step
  is_grayer = distance(pixel, gray, gray, gray)
    < distance(pixel, cube_levels[r], cube_levels[g], cube_levels[b])
  u8(if is_grayer { 232 + gray_step } else { 16 + 36 * r + 6 * g + b })
}

const nearest_level = List.filled_by(256, channel => {
  cube_levels.find_min_by(level => (level - channel).abs()) else panic("there are six levels")
})

fn distance(pixel: Pixel, red: Int, green: Int, blue: Int) -> Int {
  (red - pixel.red).pow(2) + (green - pixel.green).pow(2) + (blue - pixel.blue).pow(2)
}

// These go from dark to bright, on a terminal with a dark background.
const shades = " .:-=+*#%@"

fn shade(upper: Pixel, lower: Pixel) -> u8 {
  shades[(brightness(upper) + brightness(lower)) * shades.size / 512]
}

fn brightness(pixel: Pixel) -> Int {
  (3 * Int(pixel.red) + 6 * Int(pixel.green) + pixel.blue) / 10
}
