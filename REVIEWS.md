# Reviews

## 2027-01-07, at 3da3679
**No bug found.** I tried these on the built program, and worked out the right answers separately, from its pixels.
- Each cat at every fee from $0.00 to $10.00: what's declined, the instructions against the fee, and the caption's damage. Only the full price or more gives the full portrait.
- Each cat at every limit from 0 to 19.9, in shuffled orders of eight. Each got the lowest fee that's within it.
- 1,500 random orders, in pipes and in terminals from 1 to 1,400 columns: the width, the rows, each picture against its fee's alone, the labels, the list and the table.
- Shrinking a picture to every width, terminals of no size, and the color settings.
- Odd fees and limits (`-0`, `.5`, `1e2`, the largest that can be read, bytes that aren't UTF-8), bad options, and a full or closed output.
- One order 160 times, on one to four cores, with the same output each time. Eight limits of 0 at width 160 took 3 s on four cores, and a limit of 0 took 8 s on one.

### For the owner to decide
Both are as README.md says, so neither is a bug.
1. **Paying more can buy a worse cat, and nothing says so at the time.** `0.08 0.09 --cat pewter` gives 15.9% damage for $0.08, and 16.5% for $0.09. That's the worst case, and all the others are worse by less than 0.2 of a point. But about one short fee in five (802 of 3,968) does worse than some lower fee. Should a fee get the best cat that it could pay for?
2. **A limit's label can read as over the limit.** `10 --within 4.6 --within 0.6 --cat domino` has the labels `2. $1.96, 5% damage` and `3. $8.85, 1% damage`. Both cats are within their limits, as the list shows, but the labels round up past them. Is that all right?

## 2027-01-07, at 45e81d1
**One small bug.** I looked where the review above didn't.
- Each cat at every fee from $0.06 to $9.98, against a plain interpreter and greedy search that I wrote in C and fed the same bytecode. All 3,972 have the same pixels and plan, and each short fee has the same counts of instructions and trials.
- The same 3,972 in a release, a plain build and a `--no-avx512` build, which all print the same bytes. A limit of 0 without AVX-512 took 4 s on four cores, and 14 on one.
- 300 random orders in color in a real terminal, tmux, reading back the screen. No picture wraps, and nothing scrolls unless the pictures are at their narrowest. Resizing during a search gives the new size.
- `--color basic` on 84,480 pixels, each of which gets the nearest color in the cube or the grays. I also looked at each cat at three fees.
- Slow and non-blocking pipes, sockets and terminals, a reader that waits 70 s, a file cut short, stopping and resuming, and Ctrl-C.
- 1 to 256 threads, a busy machine, six long orders at once, little stack or memory, an empty or garbled environment, and repeated or misspelled options.

### Bugs
1. **A terminal that reports its columns but no rows gets pictures wider than itself.** This is rare. It's what `stty cols 60` leaves on a terminal that had no size, such as a serial console.
   - Input: `script -qec 'stty rows 0 cols 60; tmp/main 1 --color off' /dev/null`
   - Right answer: a picture from 20 to 60 characters wide, by rule 7 in NOTES.md. That file calls a size unknown only if the terminal "reports none, or no columns", and this one reports 60.
   - What it did: the picture is 80 wide, so every line of it wraps. The order `1 2 3` gets a row of 79. With `rows 1` they're 20 and 42, which is right.

### For the owner to decide
1. **Does "any order is over in seconds" cover x86 processors without AVX2 and fused multiply-add?** Those include older PCs and some virtual machines. There, `--within 0` took 28 s on four cores, 64 on two and 126 on one, and nothing is printed while it works. The pictures that I compared were the same, and the cheapest fee alone took 0.2 s. README.md's times are like those that I got with AVX-512, and it names no processor. I don't count this as a bug, since I had no such machine, and saw it only in a scratch copy of the release that I patched to hide those features.
