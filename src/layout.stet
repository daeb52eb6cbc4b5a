// Lays out an order: how wide its pictures are, and how many of them hang in a row. Here a
// `width` is always a picture's, and `columns` are the terminal's. Both are in characters.
import ./picture

pub type Width = Int where 1 <= it <= picture.width

// A character is about twice as tall as it's wide.
pub fn rows_for(width: Width) -> Int { (width * picture.height).ceil_div(2 * picture.width) }

// This goes between the pictures in a row.
pub const gap = "  "

// A picture that's any narrower is only a smudge.
const narrowest_cat = 20

// A pipe counts as having this many columns, and so does a terminal that reports none.
const piped_columns = 80

const prompt_rows = 1

// The size that an output reports. A terminal may leave either number at 0, and a pipe has neither.
pub data Window { columns: Int = 0, rows: Int = 0 }

// Without both numbers, there's no screen to fill, and it's laid out as a pipe is.
fn Window.has_size(self) -> Bool { @columns > 0 and @rows > 0 }

// Returns how many columns the pictures are hung in.
pub fn Window.usable_columns(self) -> Int {
  claim result > 0
  claim if @columns > 0 { result <= @columns }
  claim if @columns > 0 and @rows > 0 { result == @columns }

  if @has_size() or 0 < @columns < piped_columns { @columns } else { piped_columns }
}

// Returns the width for `count` pictures. If the window has a size, they leave room in it for the
// words under them, and for the prompt.
pub fn Window.fitted_width(self, count: Size, words: Str) -> Width {
  require count > 0

  // Whatever the rows, no row of pictures wraps, and each picture is wide enough to be a cat.
  claim if @columns > 0 {
    row_width(per_row(result, @usable_columns()), result) <= @columns
      and result >= min(@columns, 20)
  }

  // With no height to fill, they're as wide as they can be in one row, if they'd be cats.
  spec room = if 0 < @columns < 80 { @columns } else { 80 }
  claim if @columns <= 0 or @rows <= 0 {
    @usable_columns() == room
      and result >= min(room, 20)
      and (result == min(room, 20) or row_width(count, result) <= room)
      and row_width(count, result + 1) > room
  }

  columns = @usable_columns()
  if not @has_size() { return fit_row(count, columns) }
  fit(count, columns, @rows - text_rows(words, columns) - prompt_rows)
}

spec fn row_width(count: Int, width: Int) -> Int { count * width + (count - 1) * 2 }

// Returns how many pictures of one width a row holds.
pub fn per_row(width: Width, columns: Int) -> Int {
  // It's at least one and as many as fit, and a row is only too wide if one picture is.
  claim result >= 1 and row_width(result + 1, width) > columns
  claim if width <= columns { row_width(result, width) <= columns }

  if width > columns { 1 } else { 1 + (columns - width) / (gap.size + width) }
}

// If there are several pictures, each row of them has a line of labels.
fn rows_taken(count: Size, width: Width, columns: Int) -> Int {
  claim if count == 1 { result == rows_for(width) }

  label_rows = if count > 1 { 1 } else { 0 }
  count.ceil_div(per_row(width, columns)) * (rows_for(width) + label_rows)
}

// Returns the largest width at which `count` pictures fit in a space of this size. Too few rows
// never make them narrower than `narrowest_cat`, though too few columns do.
fn fit(count: Size, columns: Int, rows: Int) -> Width {
  require columns > 0

  // No row of pictures wraps, and however few the rows, each is wide enough to be a cat.
  claim min(columns, 20) <= result <= columns
  claim row_width(per_row(result, columns), result) <= columns

  // They're only too tall if they can't be narrower, and no wider ones would fit.
  claim result <= 20 or rows_taken(count, result, columns) <= rows
  claim every wider: Width {
    if result < wider <= columns { rows_taken(count, wider, columns) > rows }
  }

  var width: Width = min(columns, picture.width)
  while width > narrowest_cat and rows_taken(count, width, columns) > rows { width -= 1 }
  width
}

// Returns the largest width that puts `count` pictures in one row, if they'd be cats.
fn fit_row(count: Size, columns: Int) -> Width {
  require count > 0, 0 < columns <= piped_columns

  max((columns + gap.size) / count - gap.size, min(columns, narrowest_cat))
}

// Returns how many rows some lines of ASCII take on a terminal, which wraps the long ones.
fn text_rows(text: Str, columns: Int) -> Int {
  require columns > 0

  text.lines().sum(line => max(line.size.ceil_div(columns), 1))
}
