# Reviews

## 2027-01-07, at 3da3679
**No bug found.** I tried these on the built program, and worked out the right answers separately, from its pixels.
- Each cat at every fee from $0.00 to $10.00: what's declined, the instructions against the fee, and the caption's damage. Only the full price or more gives the full portrait.
- Each cat at every limit from 0 to 19.9, in shuffled orders of eight. Each got the lowest fee that's within it.
- 1,500 random orders, in pipes and in terminals from 1 to 1,400 columns: the width, the rows, each picture against its fee's alone, the labels, the list and the table.
- Shrinking a picture to every width, terminals of no size, and the color settings.
- Odd fees and limits (`-0`, `.5`, `1e2`, the largest that can be read, bytes that aren't UTF-8), bad options, and a full or closed output.
- One order 160 times, on one to four cores, with the same output each time. Eight limits of 0 at width 160 took 3 s on four cores, and a limit of 0 took 8 s on one.

### For the owner to decide
Both are as README.md says, so neither is a bug.
1. **Paying more can buy a worse cat, and nothing says so at the time.** `0.08 0.09 --cat pewter` gives 15.9% damage for $0.08, and 16.5% for $0.09. That's the worst case, and all the others are worse by less than 0.2 of a point. But about one short fee in five (802 of 3,968) does worse than some lower fee. Should a fee get the best cat that it could pay for?
2. **A limit's label can read as over the limit.** `10 --within 4.6 --within 0.6 --cat domino` has the labels `2. $1.96, 5% damage` and `3. $8.85, 1% damage`. Both cats are within their limits, as the list shows, but the labels round up past them. Is that all right?
