// The command. It's the only module that reaches the terminal.
must terminate

import cli
import colors { ColorSupport }
import exec
import io
import system
import terminal
import ./cats { Cat }
import ./fees
import ./layout { Width, Window }
import ./limits
import ./order { Piece }
import ./portrait
import ./receipt
import ./screen

// Paints a cat, doing only the work that you pay for.
// An order has 1 to 8 items, each a FEE or a --within LIMIT, and all for the same cat.
// Several are hung side by side, with the fees first and then the limits.
data Options {
  fees: List<Text>,  // in dollars, such as 0.40. A cent buys 1,000 instructions
  within: List<Text>,  // pay the lowest fee for at most this % of damage, such as 2.5 (0 to 100)
  itemize: Bool,  // list how much of each loop was painted
  cat: Cat = :marmalade,  // who sits for the portrait
  width: Width?,  // each picture's width in characters, if not the largest that fits
  color: Coloring = :auto,  // how many colors to use
}
  where 1 <= fees.size + within.size <= 8,
    "an order has 1 to 8 items, each a FEE or a --within LIMIT"

type Coloring = auto | full | basic | off

Options is cli.Cli {
  fees as "FEE", within as "--within LIMIT", cat as "--cat", width as "--width", color as "--color"
}

fn output_window() -> Window {
  if not Terminal.is_terminal(:output) { return Window {} }
  if Terminal.size(:output) is :ok(columns, rows) { return Window { columns, rows } }

  // That size is unknown if either number is 0, but `window_size` gives each as it's reported. The
  // stream is never closed, since that would end the output.
  :ok(output) = Exec.standard_stream(:output) else return Window {}
  :ok(rows, columns) = Exec.window_size(output) else return Window {}
  Window { columns, rows }
}

// Shows the pictures in rows that fit the columns. A lone picture has no label.
fn hang(pieces: [Piece], width: Width, columns: Int, support: ColorSupport) {
  per_row = layout.per_row(width, columns)
  for first in 0..pieces.size by per_row {
    row = pieces[first..].first_items(per_row)
    screen.render(row.map(piece => piece.sitting.painting.picture), width, support, Stdout.write)
    if pieces.size > 1 { Console.print(receipt.labels(row, first + 1, width)) }
  }
}

fn color_support(coloring: Coloring) -> ColorSupport {
  match coloring {
    :auto => terminal.palette(:output)
    :full => :true_color
    :basic => :ansi256
    :off => :plain
  }
}

fn refuse(reason: LogLine) -> u8 { cli.report(cli.invalid("catpainter", reason)) }

fn main() -> u8 {
  options = cli.read<Options>("catpainter") catch e { return cli.report(e) }
  offers = options.fees.map(text => fees.parse(text)) catch e { return refuse(e.message) }
  wanted = options.within.map(text => limits.parse(text)) catch e { return refuse(e.message) }
  program = portrait.program_for(options.cat)
  pieces = order.fill(program, offers, wanted) catch e {
    return io.report(1, "catpainter: {system.unquoted_line(receipt.declined(e.fee, program))}")
  }

  words = receipt.words(options.cat.title, program, pieces, options.itemize)

  window = output_window()
  width = options.width else window.fitted_width(pieces.size, words)
  hang(pieces, width, window.usable_columns(), color_support(options.color))
  Console.print(words)
  0
}
