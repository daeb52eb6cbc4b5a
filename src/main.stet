// The command. It's the only module that reaches the terminal.
import cli
import colors { ColorSupport }
import terminal
import ./cats { Cat }
import ./machine
import ./portrait
import ./screen { Columns }

// Paints a cat.
data Options {
  cat: Cat = :marmalade,    // who sits for the portrait
  width: Columns?,          // the picture's width in characters (default: fit the terminal)
  color: Coloring = :auto,  // how many colors to use
}

type Coloring = auto | full | basic | off

Options is cli.Cli { cat as "--cat", width as "--width", color as "--color" }

const piped_width = 80

// The picture leaves this many of the terminal's rows free, for its caption and the prompt.
const spare_rows = 3

fn fitted_width() -> Columns {
  if not Terminal.is_terminal(:output) { return piped_width }
  :ok(columns, rows) = Terminal.size(:output) else return piped_width
  screen.fit(columns, rows - spare_rows)
}

fn color_support(coloring: Coloring) -> ColorSupport {
  match coloring {
    :auto => terminal.palette(:output)
    :full => :true_color
    :basic => :ansi256
    :off => :plain
  }
}

fn main() -> u8 {
  options = cli.read<Options>("catpainter") catch e { return cli.report(e) }
  program = portrait.program_for(options.cat)
  plan = program.full_plan()
  painting = machine.run(program, plan, program.price(plan))
  shown =
    screen.render(painting.picture, options.width else fitted_width(), color_support(options.color))
  Console.print("{shown}{options.cat.title}")
  0
}
