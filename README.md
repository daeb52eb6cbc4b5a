# The Cut-Price Cat Painter

Name a fee, and it paints you a cat in the terminal, doing only the work that you've paid for. A cent buys 1,000 instructions of a small bytecode machine. The full portrait costs $9.98, and the cheapest sketch costs $0.06. The less you pay, the more impressionistic your cat.

    stet release -o out/catpainter

    out/catpainter 10                    # the full portrait
    out/catpainter 0.50 --itemize        # a twentieth of the work, and where it went
    out/catpainter 0.10 --cat pewter     # or marmalade, domino or mocha
    out/catpainter 0.05                  # declined

The picture fits the terminal, and is best in a large one. `--width` sets its width, up to 160 characters. `--color` is `auto`, `full` (24-bit), `basic` (256 colors) or `off`. The exit code is 1 for a declined fee, and 2 for a bad command line.

## How it works
The drawing program has nine loops, over the backdrop, fur, ears, stripes, eyes, whiskers and so on. While the painting costs more than the fee, the painter tries skipping a half and three quarters of what's left of each loop. It measures each trial's damage against the full portrait, and takes the cut that adds the least damage for each instruction saved. Damage is the squared difference in color, summed over the pixels, and the caption gives it as a root mean square.

A loop can tell how much of it is being skipped, and makes up for that with a bigger brush and rougher color.

In src/, `program` is the instruction set, `machine` runs it on a `canvas`, `builder` makes programs by calls, `portrait` is the drawing program, and `sitting` is the search.

## Why it's quick
The longest sitting is about 900 trial paintings. That took 4 ms on four cores, and 10 on one, in 5.4 MB of memory. Every sitting runs its own search, and no picture or choice is worked out in advance.

`machine` and `canvas` are the plain definition of a painting. The fast `painter` gives the same picture, and falls back on them for a program that it can't handle, which none of the cats is.
- **Many iterations at once.** `stages` splits a program into loops that don't depend on each other, and `marks` interprets 32 iterations of one in vector lanes.
- **Four cores.** Each paints a `panel`, which has every fourth column of tiles.
- **A trial repaints only one loop.** `drafts` keeps a layer for each loop at each count that's being tried, and a trial painting is a stack of those. After a cut, only the tiles that it touched are measured again (`layers`, `sheaf`).
- **The same choices.** A stack rounds a little differently from the machine, so `stack` gives a range for its damage. If the ranges don't single out one cut, the rivals are painted stroke by stroke in a run-off. About one sitting in a hundred needs that. Your own painting is always made stroke by stroke.

## What's proved
These hold for any drawing program and any fee, in a sitting that doesn't panic.
- The count of the instructions in your painting is never more than your fee covers. The fast painter charges the plan's price before it starts, and the plain machine checks its meter before every instruction.
- A fee is declined exactly when it's below the price of the cheapest sketch.
- A fee that covers the full price gives the picture that the fast painter paints with every loop at its full count.
- A cut is only ruled out by its range if another's whole range has less added damage for each instruction saved. Of a run-off's results, the one that's chosen has the least.
- A quoted price is the fewest cents that cover its instructions.
- The plain machine always stops, and so does the fast painter's work on each stage.

## What's only tested
- That a plan runs as many instructions as its price says, and that the plain machine's meter counts every one.
- That the fast painter's picture is the plain machine's, and that each range holds the true damage. Both are compared with the plain machine on generated programs and on cats. src/stack.stet argues for the range's width, but that isn't proved.
- The rest of the search: which cuts are tried, how they're measured, and that it ends. It's compared with a plain model on small generated programs, and 44 whole sittings are compared with checksums from the plain painter.
- The instructions, the brush, the builder, the cats, the receipt and what's shown in the terminal.
- That a sitting takes seconds at most, and gives the same picture on one core as on several.
