// The words that go under the pictures.
import ./fees { Fee }
import ./layout { Width }
import ./order { Piece }
import ./picture { Damage }
import ./program { Program }
import ./sitting { Sitting }

// Returns all that follows the last row of pictures.
pub fn words(title: Str, program: Program, pieces: [Piece], is_itemized: Bool) -> Text {
  match pieces {
    [piece] => words_for_one(title, program, piece, is_itemized)
    else => words_for_several(title, program, pieces, is_itemized)
  }
}

fn words_for_one(title: Str, program: Program, piece: Piece, is_itemized: Bool) -> Text {
  var lines: List<Text> = [caption(title, piece.fee, program, piece.sitting)]
  if piece.limit is some(limit) {
    lines.push("This is the cheapest cat within {limit}% damage.")
  }

  if is_itemized { lines.push(loop_bars(program, piece.sitting)) }
  lines.join("\n")
}

fn words_for_several(title: Str, program: Program, pieces: [Piece], is_itemized: Bool) -> Text {
  full = program.full_price()
  heading = "{title} (full price ${fees.cost(full)}, {full.with_commas()} instructions)"
  var lines: List<Text> = [heading]
  for at, piece in pieces {
    lines.push("{number_and_fee(at + 1, piece)}: {summary(program, piece)}.")
  }

  if is_itemized { lines.push(loop_table(program, pieces)) }
  lines.join("\n")
}

// Returns the two lines under a lone picture.
fn caption(title: Str, fee: Fee, program: Program, sitting: Sitting) -> Text {
  full = program.full_price()
  offer = "{title}, for ${fee} (full price ${fees.cost(full)})"
  if is_paid_in_full(program, sitting) {
    return "{offer}\nPaid in full: all {full.with_commas()} instructions."
  }

  ran = sitting.painting.executed
  damage = damage_text(sitting.damage)
  trials = sitting.trial_count.with_noun("trial painting", "trial paintings")
  "{offer}\n{ran.with_commas()} of {full.with_commas()} instructions, {damage} damage, {trials}."
}

// Returns what the list says of one of several pictures.
fn summary(program: Program, piece: Piece) -> Text {
  ran = piece.sitting.painting.executed
  work = if is_paid_in_full(program, piece.sitting) {
    "paid in full"
  } else {
    "{ran.with_commas()} instructions, {damage_text(piece.sitting.damage)} damage"
  }

  if piece.limit is some(limit) { "{work}, the cheapest within {limit}%" } else { work }
}

fn is_paid_in_full(program: Program, sitting: Sitting) -> Bool {
  sitting.painting.executed == program.full_price()
}

// Returns the line under a row of pictures of this width, which are numbered from `first`.
pub fn labels(row: [Piece], first: Int, width: Width) -> Text {
  // It ends under the last picture, so it can only wrap if the pictures do.
  claim if row.size > 0 and first >= 1 and first + row.size - 1 <= 8 {
    0 < result.char_count() - (row.size - 1) * (width + 2) <= width
  }

  var line = ""
  for at, piece in row {
    invariant if first >= 1 and first + row.size - 1 <= 8 {
      if at == 0 { line == "" } else { 0 < line.char_count() - (at - 1) * (width + 2) <= width }
    }

    line = line.pad_end(at * (layout.gap.size + width))
    line.add(label(first + at, piece, width))
  }

  line
}

// Says as much about a piece as fits under its picture.
fn label(number: Int, piece: Piece, width: Width) -> Text {
  // An order has at most eight items, so even the narrowest picture has room for the number.
  claim if 1 <= number <= 8 { 1 <= result.size <= width }

  short = number_and_fee(number, piece)
  long = "{short}, {brief_damage_text(piece.sitting.damage)} damage"
  if long.size <= width { long } else if short.size <= width { short } else { "{number}" }
}

fn number_and_fee(number: Int, piece: Piece) -> Text { "{number}. ${piece.fee}" }

fn damage_text(damage: Damage) -> Text {
  // However slight the damage, it isn't called none.
  claim if damage > 0 { result != "0.0%" }

  rounded = "{picture.damage_percent(damage).to_fixed(1)}%"
  if damage > 0 and rounded == "0.0%" { "under 0.1%" } else { rounded }
}

fn brief_damage_text(damage: Damage) -> Text {
  // It's called none if there is none, and never otherwise.
  claim (result == "0%") == (damage == 0)

  percent = picture.whole_percent(damage)
  if damage > 0 and percent == 0 { "<1%" } else { "{percent}%" }
}

// Returns a line for each loop, with a bar for the share of its iterations that were run.
fn loop_bars(program: Program, sitting: Sitting) -> Text {
  var lines = List<Text>()
  for id, each in program.loops {
    kept = sitting.plan.kept[id]
    filled = (kept * bar_width).ceil_div(each.count)
    bar = "#".repeat(filled) + ".".repeat(bar_width - filled)
    lines.push(
      "{each.name.pad_end(name_width)} {bar} {kept.with_commas().pad_start(6)} of {each.count.with_commas()}"
    )
  }

  lines.join("\n")
}

// Returns a line for each loop, with a column for the iterations that each piece ran.
fn loop_table(program: Program, pieces: [Piece]) -> Text {
  numbers = List.filled_by(pieces.size, at => "{at + 1}.")
  var lines: List<Text> = [table_row("", numbers)]
  for id, each in program.loops {
    kept = pieces.map(piece => piece.sitting.plan.kept[id].with_commas())
    lines.push("{table_row(each.name, kept)} of {each.count.with_commas()}")
  }

  lines.join("\n")
}

fn table_row(name: Str, cells: [Text]) -> Text {
  name.pad_end(name_width) + cells.map(cell => cell.pad_start(cell_width)).join("")
}

const name_width = 9
const bar_width = 20
const cell_width = 7

// Returns the message for a fee that's below the cheapest sketch.
pub fn declined(fee: Fee, program: Program) -> Text {
  cheapest = fees.cost(program.cheapest_price())
  "${fee} is declined, as the cheapest sketch costs ${cheapest}"
}
