// The command. It's the only module that reaches the terminal.
must terminate

import cli
import colors { ColorSupport }
import io
import system
import terminal
import ./cats { Cat }
import ./fees { Fee }
import ./limits { Limit }
import ./order
import ./portrait
import ./receipt
import ./screen { Columns }

// Paints a cat, doing only the work that you pay for.
data Options {
  fees: List<Fee>,          // in dollars, such as 0.40. A cent buys 1,000 instructions
  within: List<Limit>,      // the cheapest cat with at most this percentage of damage, such as 2.5
  itemize: Bool,            // list how much of each loop was painted
  cat: Cat = :marmalade,    // who sits for the portrait
  width: Columns?,          // the picture's width in characters, if not the terminal's
  color: Coloring = :auto,  // how many colors to use
} where fees.size + within.size == 1, "give a fee or a limit"

type Coloring = auto | full | basic | off

Options is cli.Cli {
  fees as "FEE", within as "--within LIMIT", cat as "--cat", width as "--width", color as "--color"
}

const prompt_rows = 1

// The pictures leave room on a terminal for the words under them, and for the prompt.
fn fitted_width(count: Size, words: Str) -> Columns {
  if not Terminal.is_terminal(:output) { return screen.fit_pipe(count) }
  :ok(columns, rows) = Terminal.size(:output) else return screen.fit_pipe(count)
  if columns <= 0 { return screen.fit_pipe(count) }
  screen.fit(count, columns, rows - screen.text_rows(words, columns) - prompt_rows)
}

fn color_support(coloring: Coloring) -> ColorSupport {
  match coloring {
    :auto => terminal.palette(:output)
    :full => :true_color
    :basic => :ansi256
    :off => :plain
  }
}

fn main() -> u8 {
  options = cli.read<Options>("catpainter") catch e { return cli.report(e) }
  program = portrait.program_for(options.cat)
  pieces = order.fill(program, options.fees, options.within) catch e {
    return io.report(1, "catpainter: {system.unquoted_line(receipt.refusal(e.fee, program))}")
  }

  words = receipt.words(options.cat.title, program, pieces, options.itemize)

  columns = options.width else fitted_width(pieces.size, words)
  screen.render(
    pieces.map(piece => piece.sitting.painting.picture),
    columns,
    color_support(options.color),
    Stdout.write,
  )
  Console.print(words)
  0
}
