# Notes

## Rules that must always hold
1. If I pay in full, I get exactly the portrait with nothing skipped.
2. My painting never runs more instructions than my fee covers.
3. My fee is declined if it's below the cheapest sketch, and never otherwise. Then nothing in my order is painted. A limit is never declined.
4. Each cut is the one, of those tried, that does the least damage for the work that it saves.
5. The same cat and the same fee always give me the same picture at a given width, with the same instructions and damage, whether it's alone or in an order.
6. The cat that I get for a limit is within it, and no lower fee would have given me one that is.
7. Any order is over in seconds, whatever I pay, and even with eight limits near 0. This doesn't cover x86 processors without AVX2 and fused multiply-add.
8. Unless I give `--width`, no row of pictures is wider than the columns that my terminal reports, whatever it reports for rows, and each picture is at least 20 characters wide if the terminal is.
9. A label is never wider than its picture, and never changes a picture, its width or where it hangs.
10. The words under a picture never tell me that it has no damage when it differs from the full portrait.
11. When my fee or limit is refused, the reason given is true of it.

## Other rules
- A fee or a limit is read by its value, so `5.00` and `5e0000` are both 5.
- Any other mistake in a command line is reported before a bad fee, and a bad fee before a bad limit. A number that's out of range is refused for that, even if it has too many decimal places too. Text that isn't a number gets the message about decimal places.
- Every instruction costs the same, including a stroke, however big the brush.
- A cut skips a loop's earliest iterations, whose paint would mostly have been covered, and no more of them than it takes to meet the fee.
- No loop is dropped altogether, so that the result is still a cat. The cheapest sketch has every loop at its fewest iterations.
- Damage is measured on the whole 160 by 128 canvas, so `--width` and `--color` don't change the painting or its caption.
- Fitting a terminal leaves one row for the prompt, and counts the lines of words that wrap. Even with `--width`, as many pictures hang in a row as fit the columns that the output counts as having.
- Each label is cut down on its own, whatever the other labels are. A limit's label doesn't mention the limit, and a lone picture has no label.
- With `--color auto`, a pipe, `NO_COLOR` or a terminal with fewer than 256 colors gets shades in ASCII, drawn for a dark background.
- If a pipe's reader leaves before the picture is written, as `head` may, the painter stops quietly with exit code 141.
