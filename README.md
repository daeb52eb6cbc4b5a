# The Cut-Price Cat Painter

Name a fee, and it paints you a cat in the terminal, doing only the work that you've paid for. A cent buys 1,000 instructions of a small bytecode machine. The full portrait costs $9.98, and the cheapest sketch costs $0.06. The less you pay, the more impressionistic your cat.

    stet release -o out/catpainter

    out/catpainter 10                    # the full portrait
    out/catpainter 0.50 --itemize        # a twentieth of the work, and where it went
    out/catpainter 0.10 --cat pewter     # or marmalade, domino or mocha
    out/catpainter 0.05                  # declined
    out/catpainter --within 5            # the cheapest cat with at most 5% damage
    out/catpainter 10 0.50 --within 2    # three cats, side by side

The picture fits the terminal along with the words under it, and is best in a large one. But it's never narrower than 20 characters, or than the terminal if that has fewer columns. Where that doesn't fit, everything is printed anyway, and the top scrolls. `--width` sets the exact width, from 1 to 160 characters. `--color` is `auto`, `full` (24-bit), `basic` (256 colors) or `off`.

A fee is a number of dollars from 0 to 92233720368547758.07, with at most two decimal places. A fee or a limit that's refused is told which rule it breaks. The exit code is 1 for a declined fee, and 2 for a bad command line.

## Orders
One run takes an order of one to eight items, all for the same cat. An item is a fee, or `--within LIMIT`. The fees are shown first and then the limits, each as given, duplicates included. If any fee is below the cheapest sketch, the first such fee is declined, and you get no pictures.

A limit is a percentage from 0 to 100, with at most one decimal place and no `%`. It stands for the lowest fee whose usual painting has at most that damage. The exact damage counts, so 5.04% isn't within 5, and only the full portrait is within 0. Finding the fee is free, and a limit is never declined. A lone limit prints what its fee would, and a line to say that it's the cheapest.

Several pictures have one width, and hang left to right, with as many in a row as fit and a label under each. On a terminal, the width is the largest at which everything fits, with the same floor of 20. A pipe counts as 80 columns, and gets the largest width that puts them all in one row, or else 20. So does a terminal that reports no columns. One that reports columns but no rows, as a serial console may, is laid out as a pipe is, but with its own columns if it has fewer than 80. `--width` is each picture's.

A label has the picture's number, its fee and its damage:

    1. $10.00, 0% damage  2. $1.62, 5% damage   3. $0.06, 18% damage

That's the exact damage to the nearest whole percent, and a half goes up. But only the full portrait says `0% damage`, and any other picture with less than 0.5% says `<1% damage`. A limit's label has the fee that was found and that painting's own damage, which may round up past the limit, as `5% damage` does for `--within 4.6`. A label that would be wider than its picture is cut down to `2. $1.62`, or else to `2`.

A list takes the place of the captions, and `--itemize` adds one table, with a column for each item. `catpainter 10 9.83 --within 5 --within 0 --cat domino` ends with:

    Domino, a tuxedo cat (full price $9.98, 997,128 instructions)
    1. $10.00: paid in full.
    2. $9.83: 982,968 instructions, under 0.1% damage.
    3. $1.62: 161,970 instructions, 5.0% damage, the cheapest within 5.0%.
    4. $9.98: paid in full, the cheapest within 0.0%.

## How it works
The drawing program has nine loops, over the backdrop, fur, ears, stripes, eyes, whiskers and so on. While the painting costs more than the fee, the painter tries skipping a half and three quarters of what's left of each loop. It measures each trial's damage against the full portrait, and takes the cut that adds the least damage for each instruction saved. Damage is the squared difference in color, summed over the pixels, and the caption gives it as a root mean square, to the nearest tenth of a percent. If that would be 0.0%, but the picture differs at all from the full portrait, it says "under 0.1% damage".

The search is greedy, so a higher fee need not give less damage. The trend holds, but a cent more is sometimes slightly worse, and a fee gets its own painting even then. So a limit's fee is found by holding a sitting for every fee, from the lowest up, until one is within it.

A loop can tell how much of it is being skipped, and makes up for that with a bigger brush and rougher color.

In src/, `program` is the instruction set, `machine` runs it on a `canvas`, `builder` makes programs by calls, `portrait` is the drawing program, and `sitting` is the search. `limits` finds a limit's fee, and `order` paints each item.

## Why it's quick
These times are for an x86 server processor with AVX-512. **On an x86 processor without AVX2 and fused multiply-add, a limit near 0 may take minutes,** and nothing is printed meanwhile. Those include older PCs and some virtual machines.

The longest sitting is about 900 trial paintings. That took 4 ms on four cores, and 10 on one, in 5.4 MB of memory. Every sitting runs its own search, and no picture or choice is worked out in advance.

An order's limits share one survey of the fees, which holds eight sittings at a time. So the longest order is about a thousand sittings, however many limits it has. That took 3 s on four cores, and 10 on one, in 21 MB.

`machine` and `canvas` are the plain definition of a painting. The fast `painter` gives the same picture, and falls back on them for a program that it can't handle, which none of the cats is.
- **Many iterations at once.** `stages` splits a program into loops that don't depend on each other, and `marks` interprets 32 iterations of one in vector lanes.
- **Four cores.** Each paints a `panel`, which has every fourth column of tiles.
- **A trial repaints only one loop.** `drafts` keeps a layer for each loop at each count that's being tried, and a trial painting is a stack of those. After a cut, only the tiles that it touched are measured again (`layers`, `sheaf`).
- **The same choices.** A stack rounds a little differently from the machine, so `stack` gives a range for its damage. If the ranges don't single out one cut, the rivals are painted stroke by stroke in a run-off. Fewer than one sitting in a hundred needs that. Your own painting is always made stroke by stroke.

## What the fee counts
The count is of the drawing program's instructions, as the plain machine would run them for your painting. The fast painter counts each instruction in the code once, and adds a loop's size for each further iteration that it paints. It doesn't charge for:
- the idle lanes in a loop's last batch, which are fewer than 32 and leave no paint
- the earlier instructions that a stage runs again as its setup
- running the same iteration on all four panels, which counts once
- the trial paintings, or a start that it gives up in order to fall back on the plain machine.

## What's proved
These rules are about the painting, fee, width and words that are worked out. Reading your command line, putting the right figures into the captions, labels and list, and printing it all are only tested.

**A sitting** is the painting of one cat for one fee, and its *plan* says how many iterations of each loop to run. These hold for any drawing program and any fee, unless the painter panics. Most are claims on `commission`, in src/sitting.stet.
- Your painting never runs more instructions than your fee covers, counted as in "What the fee counts".
- A fee is declined exactly when it's below the price of the cheapest sketch.
- Your picture is exactly the one that the plain machine paints for the same plan, and paying in full skips nothing.
- Each cut does the least damage for each instruction saved, of all those that its round has to try, despite the shortcuts in "Why it's quick". A tie goes to the earlier loop, and then to the smaller cut.
- Each loop keeps at least its fewest iterations. If you pay less than the full price, what goes unspent is less than one iteration of the loop that costs the most to repeat.
- The damage is your picture's distance from the full portrait, and is zero only if your picture is the full portrait.
- A price is the fewest cents that cover its instructions.
- A cut can always be found, and the search and every painting end. It takes `stet release` to check that all of them end.

**An order.** These hold unless the painter panics, and are claims on `fill`, in src/order.stet.
- There's a painting for each fee and then for each limit, in the order given.
- Each painting, with its instructions and damage, is exactly the one that its fee gives alone.
- A limit's painting is within it, and no lower fee gives one that is. The comparison of a damage with a limit is proved right for limits of 0 and 100, and only tested for those in between.
- An order is declined exactly when one of its fees is below the cheapest sketch, and it's declined for the first such fee.

**The width,** unless you give `--width`. These are claims in src/layout.stet. Finding the terminal's size, and counting the lines that the pictures, labels and words take, are only tested.
- No row of pictures is wider than the columns that your terminal reports, whatever it reports for rows, and each picture is at least 20 characters wide if the terminal is.
- Within those bounds, if it reports rows too, the width is the largest at which everything fits on the screen, up to 160.
- A pipe gets the largest width that puts all of the pictures in 80 columns, or 20 if that's more. So does a terminal that reports no columns or no rows, but with its own columns if it reports fewer, even if that's under 20.

**The words.** These are claims in src/receipt.stet and src/picture.stet.
- No label is empty or wider than its picture, and a row's line of labels ends under its last picture. That each is the longest form that fits, and starts at its picture's left edge, is only tested.
- The rounding for labels gives the nearest whole percent, and a half goes up. The rounding to a tenth, for captions and the list, is only tested.
- A damage above zero is never worded as "0.0%" or "0%", and a label's wording for no damage is always "0%".

The plain machine never panics, and nor does the fast painter as it paints a plan's stages.

The modules directly in src/ run. Those in src/definitions/ define what the claims mean, so read them before you trust a claim. Those in src/proofs/ are steps in the proofs, which the prover checks. `rounding` has the bound on a stack's error. `stet doc FILE --code` prints a module without its proofs.

## What's only tested
- That the rest of a sitting doesn't panic. In particular, it's checked at run time that a cut has its draft, that a draft's tiles have all been scored before they're used, and that a pool has slots left. test/every_fee.sh runs each cat at every fee up to its full price, and the search is compared with a plain model on small generated programs.
- That a limit always finds a fee, at the full price if not before. That's checked at run time too.
- That the ranges are narrow and the cats need no fallback, so that a sitting takes seconds at most. test/orders.sh times the longest order, so it needs the optimized build of `stet test --thorough --scripts`.
- The arithmetic of `scatter`, `noise` and `sine`, which the claims share with the code, and that the instructions and the brush are the ones intended. 44 whole sittings are compared with checksums from the first, plain painter.
- The builder, the cats, the command line, the rest of the labels and the receipt, and what's shown in the terminal, including that a label never changes or moves a picture. For each cat and fee whose caption reports no damage, test/every_fee.sh compares the pixels with the full portrait's.
- Finding the terminal's size. test/terminals.sh tries real terminals of many sizes, and is skipped without util-linux's `script`.
- That a fee or a limit is read at its value, and is refused only for a reason that's true of it. The tests draw numbers of many sizes and spellings.
- That the picture is the same on one core as on several. The proofs assume that parallel work gives a plain loop's result.
