# Notes

## Open questions
None.

## Rules that must always hold
1. If I pay in full, I get exactly the portrait with nothing skipped.
2. My painting never runs more instructions than my fee covers.
3. My fee is declined if it's below the cheapest sketch, and never otherwise. Then nothing in my order is painted. A limit is never declined.
4. Each cut is the one, of those tried, that does the least damage for the work that it saves.
5. The same cat and the same fee always give me the same picture.
6. Any order is over in seconds, whatever I pay, and even with eight limits near 0. This doesn't cover x86 processors without AVX2 and fused multiply-add.
7. Unless I give `--width`, no row of pictures is wider than the columns that my terminal reports, whatever it reports for rows, and each picture is at least 20 characters wide if the terminal is.
8. The words under a picture never tell me that it has no damage when it differs from the full portrait.
9. The cat that I get for a limit is within it, and no lower fee would have given me one that is.
10. Each picture in my order, with its instructions and damage, is exactly what its fee gives alone at that width.
11. No label is wider than its picture.
12. A label never changes a picture, its width or where it hangs.
13. When my fee or limit is refused, the reason given is true of it.

## Other rules
- A fee is a number of dollars in whole cents, with no `$`. Paying over the full price buys nothing more.
- A limit is read as a fee is, by its value, so `5.00` and `5e0000` are 5, and `4.95` is refused.
- A value that's out of range and has too many decimal places is refused for its range. Text that isn't a number gets the message about decimal places.
- Any other mistake in a command line is reported before a bad fee, and a bad fee before a bad limit.
- The trial paintings are free, and so is finding a limit's fee. A lone limit's caption counts only the trial paintings of that fee's own sitting.
- The fee counts the drawing program's instructions, as the plain machine would run them. Idle lanes and repeated work are free.
- Every instruction costs the same, including a stroke, however big the brush.
- The iterations that are skipped are a loop's earliest, whose paint would mostly have been covered.
- No loop is dropped altogether. Each has a fewest number of iterations, so that the result is still a cat, and the cheapest sketch has every loop at its fewest.
- A cut skips no more than it takes to meet the fee, so less than one iteration's worth goes unspent.
- A higher fee need not give less damage, since the search is greedy. A fee gets its own painting even then.
- If two cuts are equally good, the earlier loop's is taken, and then the smaller.
- Damage is measured on the whole 160 by 128 canvas, so `--width` and `--color` don't change the painting or its caption.
- The pictures shrink to leave room for their labels, the words, the `--itemize` list or table and one row for the prompt, counting lines that wrap, down to the limit in rule 7.
- A pipe, or a terminal that reports no columns, counts as 80 columns, and gets the largest width that puts all of the pictures in one row, or 20 if that's more.
- A terminal that reports columns but no rows is laid out as a pipe is, but with its own columns if it has fewer than 80. That also decides how many pictures hang in a row, even with `--width`. Under 20 columns, each picture is as wide as the terminal, unless there's a `--width`.
- A label is the first of `2. $1.62, 5% damage`, `2. $1.62` and `2` that's no wider than its picture, whatever the other labels are. A lone picture has none.
- A label's damage is the exact damage to the nearest whole percent, and a half goes up. But only the full portrait has `0%`, and any other that would round to it has `<1%`.
- A limit's label has the fee that was found and that painting's own damage, and doesn't mention the limit.
- With `--color auto`, a pipe, `NO_COLOR` or a terminal with fewer than 256 colors gets shades in ASCII, drawn for a dark background.
- If a pipe's reader leaves before the picture is written, as `head` may, the painter stops quietly with exit code 141.
