// Lays out an order: how wide its pictures are, and how many of them hang in a row.
import ./picture

pub type Columns = Int where 1 <= it <= picture.width

// A character is about twice as tall as it's wide.
pub fn rows_for(columns: Columns) -> Int { (columns * picture.height).ceil_div(2 * picture.width) }

// This goes between the pictures in a row.
pub const gap = "  "

// A picture that's any narrower is only a smudge.
const narrowest_cat = 20

// A pipe counts as having this many columns, and so does a terminal that reports none.
const piped_columns = 80

const prompt_rows = 1

// The size that an output reports. A terminal may leave either number at 0, and a pipe has neither.
pub data Window { columns: Int = 0, rows: Int = 0 }

// Returns how many columns the pictures are hung in.
pub fn Window.usable_columns(self) -> Int {
  claim result > 0
  claim if @columns > 0 { result <= @columns }
  claim if @columns > 0 and @rows > 0 { result == @columns }

  if @columns <= 0 { return piped_columns }
  if @rows > 0 { @columns } else { min(@columns, piped_columns) }
}

// Returns the width for `count` pictures. If the window has a height, they leave room in it for the
// words under them, and for the prompt.
pub fn Window.fitted_width(self, count: Size, words: Str) -> Columns {
  require count > 0

  // Whatever the rows, no row of pictures wraps, and each picture is wide enough to be a cat.
  claim if @columns > 0 {
    row_width(per_row(result, @usable_columns()), result) <= @columns
      and result >= min(@columns, 20)
  }

  // With no height to fill, they're as wide as they can be in one row, if they'd be cats.
  spec room = if 0 < @columns < 80 { @columns } else { 80 }
  claim if @columns <= 0 or @rows <= 0 {
    @usable_columns() == room
      and result >= min(room, 20)
      and (result == min(room, 20) or row_width(count, result) <= room)
      and row_width(count, result + 1) > room
  }

  columns = @usable_columns()
  if @columns <= 0 or @rows <= 0 { return fit_row(count, columns) }
  fit(count, columns, @rows - text_rows(words, columns) - prompt_rows)
}

spec fn row_width(count: Int, each: Int) -> Int { count * each + (count - 1) * 2 }

// Returns how many pictures of one width a row holds.
pub fn per_row(each: Columns, columns: Int) -> Int {
  // It's at least one and as many as fit, and a row is only too wide if one picture is.
  claim result >= 1 and row_width(result + 1, each) > columns
  claim if each <= columns { row_width(result, each) <= columns }

  if each > columns { 1 } else { 1 + (columns - each) / (gap.size + each) }
}

// If there are several pictures, each row of them has a line of labels.
fn rows_taken(count: Size, each: Columns, columns: Int) -> Int {
  claim if count == 1 { result == rows_for(each) }

  label_rows = if count > 1 { 1 } else { 0 }
  count.ceil_div(per_row(each, columns)) * (rows_for(each) + label_rows)
}

// Returns the largest width at which `count` pictures fit in a space of this size. Too few rows
// never make them narrower than `narrowest_cat`, though too few columns do.
fn fit(count: Size, columns: Int, rows: Int) -> Columns {
  require columns > 0

  // No row of pictures wraps, and however few the rows, each is wide enough to be a cat.
  claim min(columns, 20) <= result <= columns
  claim row_width(per_row(result, columns), result) <= columns

  // They're only too tall if they can't be narrower, and no wider ones would fit.
  claim result <= 20 or rows_taken(count, result, columns) <= rows
  claim every wider: Columns {
    if result < wider <= columns { rows_taken(count, wider, columns) > rows }
  }

  var each: Columns = min(columns, picture.width)
  while each > narrowest_cat and rows_taken(count, each, columns) > rows { each -= 1 }
  each
}

// Returns the largest width that puts `count` pictures in one row, if they'd be cats.
fn fit_row(count: Size, columns: Columns) -> Columns {
  require count > 0

  max((columns + gap.size) / count - gap.size, min(columns, narrowest_cat))
}

// Returns how many rows some lines of ASCII take on a terminal, which wraps the long ones.
fn text_rows(text: Str, columns: Int) -> Int {
  require columns > 0

  text.lines().sum(line => max(line.size.ceil_div(columns), 1))
}
