// These tests run the real main on a simulated machine. A whole sitting is slow without the
// optimizer, so the scripts in test/ have most of the deep cuts.
import random
import server/scenarios { CommandResult, run_command, start_command }
import ./machine
import ./numerals
import ./plain_screen
import ./terminals { hanging, picture_width, rows_lost, terminal_output }

fn with_tool(scene: fn()) { scenarios.run(main, autostart: false, scene) }

// ---- A lone picture and its caption ----

test "paying in full, or more, shows exactly the portrait with nothing skipped" with scenarios {
  program = portrait.program_for(:domino)
  full = machine.run(program, program.full_plan(), 1_000_000)
  price = fees.cost(full.executed)
  fee = each(price, price + 1_000_000)
  with_tool(() => {
    expect run_command("{fee} --cat domino --width 160 --color full") == CommandResult {
      stdout: plain_screen.render(full.picture, 160, :true_color)
        + "Domino, a tuxedo cat, for ${fee} (full price ${price})\n"
        + "Paid in full: all {full.executed.with_commas()} instructions.\n",
    }
  })
}

test "the largest fee is accepted" with scenarios {
  with_tool(() => {
    expect run_command("92233720368547758.07 --cat pewter --width 8 --color off") == CommandResult {
      stdout: """
        ::=--=::
        :-++++-:
        :-*##+-:
        .-+##=:.
        Pewter, a silver tabby, for $92233720368547758.07 (full price $9.98)
        Paid in full: all 997,123 instructions.

        """,
    }
  })
}

test "in full color, each character has the colors of two pixels" with scenarios {
  set_time_limit(120s)
  with_tool(() => {
    expect run_command("0.50 --width 3 --color full") == CommandResult {
      stdout: """
        \u{1b}[38;2;73;97;110;48;2;98;113;108m▀\u{1b}[38;2;79;110;117;48;2;194;134;58m▀\u{1b}[38;2;74;96;108;48;2;90;107;102m▀\u{1b}[0m
        \u{1b}[38;2;93;110;111;48;2;90;87;82m▀\u{1b}[38;2;208;169;117;48;2;193;166;132m▀\u{1b}[38;2;88;111;114;48;2;76;77;78m▀\u{1b}[0m
        Marmalade, a ginger tabby, for $0.50 (full price $9.98)
        49,974 of 997,129 instructions, 8.6% damage, 538 trial paintings.

        """,
    }
  })
}

test "a picture with the slightest damage isn't called undamaged" with scenarios {
  with_tool(() => {
    expect run_command("9.93 --cat mocha --width 20 --color off") == CommandResult {
      stdout: """
        .:::::--------:::::.
        :::--====++====---::
        ::---*####*##*+----:
        ----*%*=-----+*+---:
        :--=##*=-::-=+**=--:
        ::--=*##+::+**+=---:
        .:::=*+*#***+==-:::.
        ...-###%%%%%#***-...
        Mocha, a Siamese, for $9.93 (full price $9.98)
        992,969 of 997,127 instructions, under 0.1% damage, 10 trial paintings.

        """,
    }
  })
}

test "damage that rounds up to 0.1% is called that, and any less is under it" with scenarios {
  (fee, ran, damage) = each(("9.82", "981,960", "0.1%"), ("9.83", "982,968", "under 0.1%"))
  with_tool(() => {
    expect run_command("{fee} --cat domino --width 8 --color off") == CommandResult {
      stdout: """
        =+=++===
        ++::::++
        ++:++:++
        --:#*.--
        Domino, a tuxedo cat, for ${fee} (full price $9.98)
        {ran} of 997,128 instructions, {damage} damage, 12 trial paintings.

        """,
    }
  })
}

test "damage is owned up to even if the picture is too narrow to show it" with scenarios {
  with_tool(() => {
    expect run_command("9.97 --cat mocha --width 1 --color off --itemize") == CommandResult {
      stdout: """
        =
        Mocha, a Siamese, for $9.97 (full price $9.98)
        996,979 of 997,127 instructions, under 0.1% damage, 9 trial paintings.
        backdrop  ####################  4,400 of 4,400
        body fur  ####################  5,000 of 5,000
        ears      ####################  1,800 of 1,800
        face fur  #################### 10,500 of 10,500
        stripes   ####################  1,600 of 1,600
        muzzle    ####################    800 of 800
        eyes      ####################  1,000 of 1,000
        nose      ####################    156 of 160
        whiskers  ####################    400 of 400

        """,
    }
  })
}

test "a lone limit prints what its fee would, and says that it's the cheapest" with scenarios {
  set_time_limit(120s)
  with_tool(() => {
    expect run_command("--within 16 --cat pewter --width 8 --color off --itemize")
      == CommandResult {
        stdout: """
          ::==-=--
          --++++--
          :=+#*+=-
          .=+#*=-:
          Pewter, a silver tabby, for $0.08 (full price $9.98)
          7,978 of 997,123 instructions, 15.9% damage, 867 trial paintings.
          This is the cheapest cat within 16.0% damage.
          backdrop  #...................     40 of 4,400
          body fur  #...................     39 of 5,000
          ears      #...................     28 of 1,800
          face fur  #...................     40 of 10,500
          stripes   #...................     12 of 1,600
          muzzle    #...................      4 of 800
          eyes      #...................      8 of 1,000
          nose      #...................      5 of 160
          whiskers  ##..................     25 of 400

          """,
      }
  })
}

// ---- An order's labels and list ----

test "duplicates are kept, and a label that's too wide is just its number" with scenarios {
  set_time_limit(120s)
  with_tool(() => {
    expect run_command("10.00 0.09 0.09 --cat pewter --width 8 --color off") == CommandResult {
      stdout: """
        ::=--=::  :-==-=:-  :-==-=:-
        :-++++-:  -=++++--  -=++++--
        :-*##+-:  :=+##+==  :=+##+==
        .-+##=:.  .-+**=:-  .-+**=:-
        1         2. $0.09  3. $0.09
        Pewter, a silver tabby (full price $9.98, 997,123 instructions)
        1. $10.00: paid in full.
        2. $0.09: 8,998 instructions, 16.5% damage.
        3. $0.09: 8,998 instructions, 16.5% damage.

        """,
    }
  })
}

test "a label doesn't call slight damage none, whether or not it has room" with scenarios {
  (width, labels) =
    each((20, "1. $9.98, 0% damage   2. $9.83, <1% damage"), (19, "1. $9.98, 0% damage  2. $9.83"))
  with_tool(() => {
    lines = run_command("9.98 9.83 --cat domino --width {width} --color off").stdout.lines()
    expect lines[8] == labels
  })
}

test "in 256 colors, the gaps and the labels are left uncolored" with scenarios {
  set_time_limit(120s)
  with_tool(() => {
    expect run_command("10 0.06 --cat domino --width 4 --color basic") == CommandResult {
      stdout: """
        \u{1b}[38;5;130;48;5;137m▀\u{1b}[38;5;131;48;5;237m▀\u{1b}[38;5;131;48;5;237m▀\u{1b}[38;5;130;48;5;136m▀\u{1b}[0m  \u{1b}[38;5;137;48;5;137m▀\u{1b}[38;5;95;48;5;238m▀\u{1b}[38;5;95;48;5;238m▀\u{1b}[38;5;137;48;5;137m▀\u{1b}[0m
        \u{1b}[38;5;137;48;5;94m▀\u{1b}[38;5;242;48;5;243m▀\u{1b}[38;5;241;48;5;242m▀\u{1b}[38;5;137;48;5;94m▀\u{1b}[0m  \u{1b}[38;5;137;48;5;95m▀\u{1b}[38;5;243;48;5;244m▀\u{1b}[38;5;243;48;5;244m▀\u{1b}[38;5;173;48;5;172m▀\u{1b}[0m
        1     2
        Domino, a tuxedo cat (full price $9.98, 997,128 instructions)
        1. $10.00: paid in full.
        2. $0.06: 5,982 instructions, 19.6% damage.

        """,
    }
  })
}

// ---- Layout on a terminal that reports its size ----

test "a terminal gets a picture that fits it, with its caption" with scenarios {
  with_tool(() => {
    process = start_command("10 --color off", has_terminal: true)
    expect process.wait_for_exit(1m) == 0
    output = process.terminal_output()
    expect output.lines().size == 23 and output.lines()[0].size == 52
  })
}

test "the list of loops doesn't push the cat's ears off the screen" with scenarios {
  with_tool(() => {
    expect rows_lost(terminal_output("10 --itemize", 80, 24), 80, 24) == 0
  })
}

test "a caption that wraps doesn't push the cat's ears off the screen" with scenarios {
  with_tool(() => { expect rows_lost(terminal_output("10", 50, 20), 50, 20) == 0 })
}

test "the picture leaves room for a limit's line" with scenarios {
  set_time_limit(120s)
  with_tool(() => {
    output = terminal_output("--within 10", 80, 24)
    expect picture_width(output) == 50 and rows_lost(output, 80, 24) == 0
  })
}

test "a small terminal still gets a cat, and all of the words" with scenarios {
  set_time_limit(120s)
  (columns, rows, arguments, width) = each(
    (120, 12, "0.50 --itemize", 20),
    (120, 15, "0.50 --itemize", 20),
    (80, 21, "0.50 --itemize", 22),
    (15, 8, "0.50", 15),
    (2, 4, "10", 2),
    (120, 12, "0.50 --itemize --width 5", 5),
  )
  word_lines = if arguments.contains("--itemize") { 11 } else { 2 }
  with_tool(() => {
    output = terminal_output(arguments, columns, rows)
    expect picture_width(output) == width
    expect output.lines().size == (2 * width).ceil_div(5) + word_lines
  })
}

test "several pictures fit the terminal together, and the rest wrap" with scenarios {
  set_time_limit(120s)
  (columns, rows, arguments, width, counts) = each(
    (200, 50, "10 2 0.50 0.10", 52, "[3, 1]"),
    (120, 70, "10 2 0.50 0.10", 59, "[2, 2]"),
    (80, 24, "10 2 0.50 0.10", 20, "[3, 1]"),
    (120, 24, "10 0.50 --itemize", 22, "[2]"),
    (15, 8, "10 0.50", 15, "[1, 1]"),
    (62, 24, "10 2 0.50 --width 30", 30, "[2, 1]"),
  )
  with_tool(() => {
    hung = hanging(terminal_output("{arguments} --color full", columns, rows))
    expect hung.0 == width and "{hung.1}" == counts
  })
}

// Expects `count` pictures to be as wide as they can be while everything stays on the screen, and
// each row to hold as many as fit. They may only scroll if they're at their narrowest.
fn expect_largest_fit(arguments: Str, count: Int, columns: Int, rows: Int) {
  output = terminal_output(arguments, columns, rows)
  (width, counts) = hanging(output)
  narrowest = min(columns, 20)
  expect width >= narrowest and counts.sum() == count
  expect counts.all(hung => hung * (width + 2) - 2 <= columns)
  expect counts[..counts.size - 1].all(hung => hung * (width + 2) + width > columns)
  expect width == narrowest or rows_lost(output, columns, rows) == 0
  if width < min(columns, 160) {
    wider = terminal_output("{arguments} --width {width + 1}", columns, rows)
    expect rows_lost(wider, columns, rows) > 0
  }
}

// A sitting is slow, so this gets few inputs. Its sizes come from a seed, which spreads them
// evenly, and its fees give both kinds of caption in few trial paintings. Each input is also tried
// in a short terminal.
test "a lone picture is the largest that stays on the screen, but is still a cat" (
  seed: u32,
  cat: Cat,
  color: Coloring,
) with scenarios {
  set_time_limit(120s)
  var rng = random.new(seed)
  (columns, rows) = (1 + rng.below(200), 1 + rng.below(each(80, 20)))
  fee = ["9.97", "10", "90000000000000000"][rng.below(3)]
  arguments = "{fee} --cat {cat.name} --color {color.name}{each("", " --itemize")}"
  with_tool(() => expect_largest_fit(arguments, 1, columns, rows))
}

test "an order's pictures are the largest that stay on the screen, but are still cats" (seed: u32)
    with scenarios {
  set_time_limit(120s)
  var rng = random.new(seed)
  (columns, rows, count) = (1 + rng.below(300), 1 + rng.below(120), 2 + rng.below(7))
  offers = List.filled_by(count, _ => ["10", "90000000000000000"][rng.below(2)])
  arguments = "{offers.join(" ")} --color basic{each("", " --itemize")}"
  with_tool(() => expect_largest_fit(arguments, count, columns, rows))
}

// ---- Layout in a pipe, or on a terminal that doesn't report its size ----

test "a pipe gets plain text, 80 characters wide" with scenarios {
  with_tool(() => {
    outcome = run_command("10")
    lines = outcome.stdout.lines()
    expect lines.size == 34 and lines[..32].all(line => line.size == 80)
  })
}

test "an order in a pipe is hung in 80 columns" with scenarios {
  (arguments, width, counts) = each(
    ("10 10", 39, "[2]"),
    ("10 10 10", 25, "[3]"),
    ("10 ".repeat(8), 20, "[3, 3, 2]"),
    ("10 10 --width 40", 40, "[1, 1]"),
    ("10 10 --width 81", 81, "[1, 1]"),
  )
  with_tool(() => {
    hung = hanging(run_command("{arguments} --color full").stdout)
    expect hung.0 == width and "{hung.1}" == counts
  })
}

test "a terminal with no columns, or with 80 or more and no rows, gets just what a pipe does"
    with scenarios {
  set_time_limit(120s)
  arguments = each(
    "10",
    "1 2 3 --color off",
    "10 10 --color full",
    "10 10 10 --color full",
    "10 ".repeat(8) + "--color full",
    "10 10 --width 40 --color full",
    "10 10 --width 81 --color full",
  )
  with_tool(() => {
    piped = run_command(arguments).stdout
    for (columns, rows) in [(0, 0), (0, 24), (80, 0), (200, 0)] {
      expect terminal_output(arguments, columns, rows).lines() == piped.lines()
    }
  })
}

test "a terminal that reports no rows is like a pipe, but no wider than its columns"
    with scenarios {
  set_time_limit(120s)
  (columns, arguments, width, counts) = each(
    (60, "1", 60, "[1]"),
    (60, "1 2", 29, "[2]"),
    (60, "1 2 3", 20, "[2, 1]"),
    (60, "1 2 3 --width 25", 25, "[2, 1]"),
    (10, "1 2", 10, "[1, 1]"),
  )
  with_tool(() => {
    hung = hanging(terminal_output("{arguments} --color full", columns, 0))
    expect hung.0 == width and "{hung.1}" == counts
  })
}

// ---- Declined fees ----

test "a fee below the cheapest sketch is declined" with scenarios {
  with_tool(() => {
    expect run_command("0.01") == CommandResult {
      exit_code: 1,
      stderr: "catpainter: $0.01 is declined, as the cheapest sketch costs $0.06\n",
    }
  })
}

test "an order with a fee that's too low paints nothing, and names the first" with scenarios {
  with_tool(() => {
    expect run_command("1.00 0.05 0.01 --within 10 --cat marmalade --color off") == CommandResult {
      exit_code: 1,
      stderr: "catpainter: $0.05 is declined, as the cheapest sketch costs $0.06\n",
    }
  })
}

// ---- Help, and bad command lines ----

test "the help gives every option" with scenarios {
  with_tool(() => {
    expect run_command("--help") == CommandResult {
      stdout: """
        usage: catpainter [options] [FEE...]
        Paints a cat, doing only the work that you pay for.
        An order has 1 to 8 items, each a FEE or a --within LIMIT, and all for the same cat.
        Several are hung side by side, with the fees first and then the limits.
          FEE             in dollars, such as 0.40. A cent buys 1,000 instructions
          --within LIMIT  pay the lowest fee for at most this % of damage, such as 2.5 (0 to 100) (can be repeated)
          --itemize       list how much of each loop was painted
          --cat NAME      who sits for the portrait (one of marmalade, pewter, domino, mocha) (marmalade by default)
          --width N       each picture's width in characters, if not the largest that fits (1 to 160)
          --color NAME    how many colors to use (one of auto, full, basic, off) (auto by default)
          -h, --help

        """,
    }
  })
}

const fee_places = "catpainter: FEE has to be a number with at most 2 decimal places (see --help)\n"
const fee_negative = "catpainter: FEE: can't be negative (see --help)\n"

const fee_too_large =
  "catpainter: FEE is too large, and can be at most 92233720368547758.07 (see --help)\n"

const limit_places =
  "catpainter: --within has to be a number with at most 1 decimal place (see --help)\n"

const limit_range = "catpainter: --within: has to be from 0 to 100 (see --help)\n"

test "a fee is refused for the true reason, however many digits it has" with scenarios {
  nines = "9".repeat(5000)
  (arguments, stderr) = each(
    ("92233720368547758.08", fee_too_large),
    ("1e30", fee_too_large),
    ("1.00 1e30", fee_too_large),
    (nines, fee_too_large),
    ("1e{nines}", fee_too_large),
    ("-1", fee_negative),
    ("-99999999999999999999", fee_negative),
    ("-1e{nines}", fee_negative),
    ("0.001", fee_places),
    ("1.005", fee_places),
    ("1e-{nines}", fee_places),
    ("free", fee_places),
  )
  with_tool(() => {
    expect run_command(arguments) == CommandResult { exit_code: 2, stderr }
  })
}

test "a limit is refused for the true reason, however many digits it has" with scenarios {
  nines = "9".repeat(5000)
  (limit, stderr) = each(
    ("-0.1", limit_range),
    ("100.1", limit_range),
    ("101", limit_range),
    ("1e30", limit_range),
    ("99999999999999999999999", limit_range),
    ("-{nines}", limit_range),
    ("1e{nines}", limit_range),
    ("4.95", limit_places),
    ("0.05", limit_places),
    ("1e-{nines}", limit_places),
    ("5%", limit_places),
    ("some", limit_places),
  )
  with_tool(() => {
    expect run_command("--within {limit}") == CommandResult { exit_code: 2, stderr }
  })
}

// Expects an order to be refused for one of the rules that it breaks. It begins with a fee of 0, so
// if it breaks none, it's declined and needs no painting.
fn expect_true_reason(item: Str, rules: [(Bool, Str)]) {
  reasons = rules.filter(rule => rule.0).map(rule => rule.1)
  outcome = run_command("0 {item}")
  expect outcome.stdout == "" and outcome.exit_code == if reasons.is_empty() { 1 } else { 2 }
  expect reasons.is_empty() or reasons.has(outcome.stderr)
}

test "any number is refused just if it breaks a rule, and the reason is true of it" (seed: u32)
    with scenarios {
  set_time_limit(120s)
  var rng = random.new(seed)
  with_tool(() => {
    for _ in 0..10 {
      amount = numerals.thousandths(edit rng)
      text = numerals.spelling(amount, edit rng)
      expect_true_reason(text, [
        (amount < 0, fee_negative),
        (amount > 92_233_720_368_547_758_070, fee_too_large),
        (amount % 10 != 0, fee_places),
      ])
      expect_true_reason("--within {text}", [
        (amount < 0 or amount > 100_000, limit_range),
        (amount % 100 != 0, limit_places),
      ])
    }
  })
}

test "a bad option is refused, and named" with scenarios {
  (arguments, reason) = each(
    ("0 --cat dog", "--cat has to be one of marmalade, pewter, domino, mocha"),
    ("0 --width 0", "--width must be 1 to 160"),
    ("0 --width 161", "--width must be 1 to 160"),
    ("--within", "--within needs a value after it: LIMIT"),
  )
  with_tool(() => {
    expect run_command(arguments)
      == CommandResult { exit_code: 2, stderr: "catpainter: {reason} (see --help)\n" }
  })
}

test "no items, or more than eight, is refused even if one would be declined" with scenarios {
  arguments = each(
    "",
    "1.00 2.00 3.00 4.00 5.00 6.00 7.00 8.00 --within 10 --cat marmalade --color off",
    "0 ".repeat(9),
    "--within 100 ".repeat(9),
  )
  with_tool(() => {
    expect run_command(arguments) == CommandResult {
      exit_code: 2,
      stderr: "catpainter: an order has 1 to 8 items, each a FEE or a --within LIMIT (see --help)\n",
    }
  })
}

test "any other mistake is named before a bad fee, and a bad fee before a bad limit"
    with scenarios {
  with_tool(() => {
    expect run_command("x --cat dog") == run_command("0 --cat dog")
    expect run_command("--within 4.95 1.005") == CommandResult { exit_code: 2, stderr: fee_places }
  })
}
