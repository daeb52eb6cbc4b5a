# The Cut-Price Cat Painter

Name a fee, and it paints you a cat in the terminal, doing only the work that you've paid for. A cent buys 1,000 instructions of a small bytecode machine. The full portrait costs $9.98, and the cheapest sketch costs $0.06. The less you pay, the more impressionistic your cat.

    stet release -o out/catpainter

    out/catpainter 10                    # the full portrait
    out/catpainter 0.50 --itemize        # a twentieth of the work, and where it went
    out/catpainter 0.10 --cat pewter     # or marmalade, domino or mocha
    out/catpainter 0.05                  # declined

The picture fits the terminal, and is best in a large one. `--width` sets its width, up to 160 characters. `--color` is `auto`, `full` (24-bit), `basic` (256 colors) or `off`. The exit code is 1 for a declined fee, and 2 for a bad command line.

## How it works
The drawing program has nine loops, over the backdrop, fur, ears, stripes, eyes, whiskers and so on. While the painting costs more than the fee, the painter tries skipping a half and three quarters of what's left of each loop. It paints each trial, measures the damage against the full portrait, and takes the cut that adds the least damage for each instruction saved. Damage is the squared difference in color, summed over the pixels, and the caption gives it as a root mean square.

A loop can tell how much of it is being skipped, and makes up for that with a bigger brush and rougher color.

The longest sitting is about 900 trial paintings. That took 0.4 seconds on four cores, and 0.9 on one.

In src/, `program` is the instruction set, `machine` runs it on a `canvas`, `builder` makes programs by calls, `portrait` is the drawing program, and `sitting` is the search.

## What's proved
These hold for any drawing program and any fee, in a sitting that doesn't panic.
- The machine's count of the instructions in your painting is never more than your fee covers. Its meter checks that before every instruction.
- A fee is declined exactly when it's below the price of the cheapest sketch.
- A fee that covers the full price gives the picture that the machine paints with every loop at its full count.
- Of a round's trial results, the one that's chosen has the least added damage for each instruction saved.
- A quoted price is the fewest cents that cover its instructions, and the machine always stops.

## What's only tested
- That the meter counts every instruction, and that a plan runs as many as its price says. If one ran more, the painter would panic rather than go over your fee.
- The rest of the search: which cuts are tried, how they're measured, and that it ends. It's compared with a plain model on small generated programs.
- The instructions, the brush, the builder, the cats, the receipt and what's shown in the terminal.
- That a sitting takes seconds at most, and gives the same picture on one core as on several.
