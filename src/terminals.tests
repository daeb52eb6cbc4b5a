// Runs the command on a simulated terminal, and reads back what it shows.
import extra/tui
import server/scenarios { start_command }

// Returns what the command writes to a terminal of this size.
pub fn terminal_output(arguments: Str, columns: Int, rows: Int) -> Text {
  process = start_command(arguments, has_terminal: true)
  process.resize(columns, rows)
  expect process.wait_for_exit(1m) == 0
  process.terminal_output()
}

// Returns the width of the picture that the output begins with, in color or in shades.
pub fn picture_width(output: Str) -> Int {
  top = output.lines()[0]
  if top.contains("▀") { top.count("▀") } else { top.size }
}

// Returns the width of the pictures, and how many each row has. It goes by the colored cells in
// the last line of each row. Shades don't show where a picture ends, so those count as one.
pub fn hanging(output: Str) -> (Int, List<Int>) {
  if not output.contains("▀") { return (picture_width(output), [1]) }

  lines = output.lines()
  var counts = List<Int>()
  for at, line in lines {
    if line.contains("▀") and not lines[at + 1].contains("▀") { counts.push(line.count("  ") + 1) }
  }

  (picture_width(output) / counts[0], counts)
}

// Returns how many rows have gone off the top of a terminal by the time its prompt is back.
pub fn rows_lost(output: Str, columns: Int, rows: Int) -> Int {
  var pane = tui.Pane.new(columns, rows, 0)
  _ = pane.push(output.lines().join("\r\n") + "\r\n")
  pane.lines_scrolled
}
