# The Cut-Price Cat Painter

This command shows how much of a computation can be dropped before it shows. You name a fee, and it paints you a cat in the terminal, doing only the work that you've paid for. It meets the fee by skipping iterations of its own drawing loops, and looks for those that you'll miss the least. The less you pay, the more impressionistic your cat.

A cent buys 1,000 instructions of a small bytecode machine. The full portrait costs $9.98, and the cheapest sketch costs $0.06.

## Paint a cat
Build the command, and offer it fifty cents, which pays for a twentieth of the work:

    $ stet build -o out/catpainter
    $ out/catpainter 0.50 --width 64 --color off
    :::::::::::::::=::-------:-----------::-=::::::-=-::::::::::::::
    :::::::::::::::*+=----------------------------=**:::-:::::::::::
    ::::::::-------+***+=--------------=--------=***+:::::::::::::::
    :::::::--------+*++**+=-------------------+**++*+------:::::::::
    ::::::--------=**+++***+===----=-------=+***+++**-::-------:::::
    ::::::::------=**+==+++***+--++---=--+***+++==+**=:::-------::::
    ::::--::------+*++===+==+**+=++==++==+*+=-+===++*+--------:::::-
    ------::::---=+*++++=++=-+*#-+*==*+-++=-=+++++++*+-----:::::----
    ----:-:::-----***+********##+=*==*=+**++++++++++**=---:::-----::
    ::::::--------+********######**==*******++++++++*+----------::::
    :::::-----=---=*******+++*#####****##*+==+++++++++=------:----::
    --------==----+*****:==+ :-+########+-+.-==:+++++=-----::----:::
    --------=---=======+-**- :*-:######--*- .**-=====++=-----------:
    ---:--------+***+****=++:+*-=*####*=-*+:++=+++===+=------------:
    ::::-===---===+**++++***++**#********+++***+++++++==+=-===----::
    :::::--::::--==++++**######%%%*++*%%%**###*+++=======----------:
    ::::--:--======+****#####@@@@@@**@@@@@%###****+++======--------:
    ::::::::-=====+++++****#*#%%********%%#**+++*+++======--------::
    :::::::--::--=======--+++***%@@%%%%%*+++===--=+====---------::::
    :::::::::-==----------=+******####*+++===--::::-=------------:::
    ::::::::::::----===---=+****++++++++*++===-:-=-:---:::--:-:::::=
    -:::::::::::::-=++++===+*******##*******===--==---::::::::::::::
    ::..::::::::-=+++++*++=*##*#*#######*****+==--==---::-::::...:::
    ....::::::::-**+*++++==*##%@%##%%####%%**===--=====-::........:-
    .......:::::+*++*++*===*#+@@%%%%%%#%%%%+*+==========:...........
    ...........:+*+++=**+++*##@@*%%%%%#%%#%***========-:............
    Marmalade, a ginger tabby, for $0.50 (full price $9.98)
    49,974 of 997,129 instructions, 8.6% damage, 538 trial paintings.

*Damage* is how far your picture's colors are from the full portrait's, where 0% is no difference and 100% is the difference between black and white. The *trial paintings* are those that the painter made to choose what to skip, and they're free.

Leave out `--width` and `--color` to get the cat in color, as large as your terminal allows. It looks best in a large terminal.

| Option | What it does |
|-|-|
| `--cat NAME` | It chooses the cat, which is `marmalade`, `pewter`, `domino` or `mocha`. |
| `--within LIMIT` | It finds the cheapest cat with at most that percentage of damage. |
| `--itemize` | It lists how much of each loop was painted. |
| `--width N` | It sets each picture's exact width, from 1 to 160 characters. |
| `--color NAME` | It chooses the colors, which are `auto`, `full` (24-bit), `basic` (256 colors) or `off`. |

## Fees and limits
A fee is a number of dollars from 0 to 92233720368547758.07, with at most two decimal places and no `$`. Paying more than the full price buys nothing more. A fee below the cheapest sketch is declined, with exit code 1.

Paying more tends to do less damage, but a cent more is sometimes slightly worse. A fee gets its own painting even then.

A limit is a percentage from 0 to 100, with at most one decimal place and no `%`. It stands for the lowest fee whose usual painting has at most that damage. The exact damage counts, so 5.04% isn't within 5, and only the full portrait is within 0. Finding the fee is free, and a limit is never declined. A lone limit prints what its fee would, and a line to say that it's the cheapest.

A fee takes a moment to paint, and a limit can take several seconds. **On an x86 processor without AVX2 and fused multiply-add, a limit near 0 may take minutes,** and nothing is printed meanwhile. Those include older PCs and some virtual machines.

A bad command line exits with code 2, and a fee or a limit that's refused is told which rule it breaks.

## Compare several cats
One run takes an *order* of one to eight fees and limits, all for the same cat. The fees are shown first and then the limits, each as given, duplicates included. If any fee is below the cheapest sketch, the first such fee is declined, and you get no pictures.

    $ out/catpainter 10 0.10 --within 5 --width 25 --color off
    .:::::=-----------=:::::.  -:::::+-:-==--:::-+-----+  ::::::=---------:-=:::::.
    :::::-*++=-----=++*--::::  ------***++----=+**-:::::  ::::--*++=-----=++*---:::
    ::---=++++++=++++=+=--:::  -----=+++=+=-=+=+++-::--=  :::--=++++++=++++=+=--:::
    :::--=*********++++=----:  ----==**#**+=+*+++*=-----  :::--=****#*+**+++++----:
    :----+++=:+##*+:====---::  ----==+++-*###*-+====----  :----+*+=:=##*+:====----:
    ::---*+**+*#*#*++++==--::  :::--****+*###*+**++=---*  -:---++**+*#**+++++==---:
    ::---=+*##%%*%%#**+=---::  :::-=+++*#%#*##***+*=---=  ::--==+*##%%*%%#**+==---:
    .:::--=-=+*###++------:::  ::-=#*=--+**#*++=--=-----  ::::--=-=+*###+=------:::
    ..:::==++######*==--:::..  ...:-+++=***#**+=-=--::::  :.:::=+++#####**=---::::.
    ....-++++#%%%%%*+===:....  ..:-=*+++#%%%%%*+===:::-=  ....-++++#%%%%%*+===:....
    1. $10.00, 0% damage       2. $0.10, 15% damage       3. $1.54, 5% damage
    Marmalade, a ginger tabby (full price $9.98, 997,129 instructions)
    1. $10.00: paid in full.
    2. $0.10: 9,959 instructions, 15.3% damage.
    3. $1.54: 153,971 instructions, 5.0% damage, the cheapest within 5.0%.

The pictures have one width, and hang left to right, with as many in a row as fit. A list takes the place of their captions, and `--itemize` adds one table, with a column for each picture.

Each picture's label has its number, its fee and its damage. A label that would be wider than its picture is cut down to `2. $0.10`, or else to `2`.

A label gives the damage to the nearest whole percent, and a half goes up. A caption or the list gives it to the nearest tenth. But only the full portrait is said to have none, so slight damage is `<1%` in a label, and `under 0.1%` elsewhere. A limit's label has the fee that was found and that painting's own damage, which **may round up past the limit,** as `5% damage` does for `--within 4.6`.

## How wide the pictures are
Unless you give `--width`, the pictures are the largest that fit your terminal along with the words under them. But they're never narrower than 20 characters, or than the terminal if that has fewer columns. Where that doesn't fit, everything is printed anyway, and the top scrolls.

A pipe counts as 80 columns, and gets the largest width that puts all of the pictures in one row, or else 20. So does a terminal that reports no columns. One that reports columns but no rows, as a serial console may, is laid out in the same way, but with its own columns if it has fewer than 80.

## What the fee counts
The fee pays for the drawing program's instructions, as a plain interpreter would run them, one at a time, for your painting. It doesn't pay for the trial paintings, or for any work that the painter repeats or wastes in order to go faster. "Why it's quick" lists that work.

## What's proved
Stet's prover checks these rules for every input, and for any drawing program. They're about the picture, fee, width and words that are worked out, and not about reading your command line or printing. They hold unless the painter panics, which means that it stops with an internal error.

**Your painting**
- It never runs more instructions than your fee covers, counted as in "What the fee counts".
- Your fee is declined exactly when it's below the price of the cheapest sketch. A price is the fewest cents that cover its instructions.
- Paying in full skips nothing. At any fee, your picture is exactly the one that the plain interpreter paints when it skips the same iterations.
- Each time that the painter cuts a loop short, it takes the cut that does the least damage for each instruction saved, of all those that it has to try. A tie goes to the earlier loop, and then to the smaller cut.
- No loop is cut below the fewest iterations that the drawing program allows it.
- If you pay less than the full price, what goes unspent is less than one iteration of the loop that costs the most to repeat.
- The damage is your picture's distance from the full portrait, and is zero only if your picture is the full portrait.
- The painter can always find another cut, and its search and every painting come to an end. It takes `stet release` to check that all of them end.

**Your order**
- There's a painting for each fee and then for each limit, in the order given.
- Each painting, with its instructions and damage, is exactly the one that its fee gives alone.
- A limit's painting is within it, and no lower fee gives one that is. The comparison of a damage with a limit is proved right for limits of 0 and 100, and is only tested for those in between.
- An order is declined exactly when one of its fees is below the cheapest sketch, and it's declined for the first such fee.

**The width,** unless you give `--width`
- No row of pictures is wider than the columns that your terminal reports, whatever it reports for rows, and each picture is at least 20 characters wide if the terminal is.
- Within those bounds, if it reports rows too, the width is the largest at which everything fits on the screen, up to 160. Counting the lines that the pictures and words take is only tested.
- A pipe, or a terminal that reports no columns or no rows, gets the width that "How wide the pictures are" gives it.

**The words**
- No label is empty or wider than its picture, and a row's line of labels ends under its last picture.
- The rounding for labels gives the nearest whole percent, and a half goes up.
- A damage above zero is never worded as "0.0%" or "0%", and a label's wording for no damage is always "0%".

## What's only tested
- **The painter doesn't panic.** That's proved for the plain interpreter, and for the fast painter while it lays on the paint, but not for the rest. The search checks its own bookkeeping as it runs, and also that a limit finds a fee. The tests run each cat at every fee up to its full price, and compare the search with a plain model on small generated programs.
- **An order takes seconds at most.** The tests time every fee, and the longest order.
- **The picture is the intended cat.** The proofs take the instructions, the brush and the drawing program as given, along with the arithmetic for sines and for scattering the strokes. The tests check those, and compare 44 whole paintings with the ones that the first, plain version of the painter made.
- **The picture is the same on one core as on several.** The proofs assume that parallel work gives a plain loop's result.
- **Your command line is read correctly.** The tests try numbers of many sizes and spellings, and check that each keeps its value, or is refused for a reason that's true of it.
- **The right figures go into the captions, labels and list.** That includes rounding the damage to a tenth. Wherever a caption reports no damage, the tests compare the pixels with the full portrait's.
- **Each label is the longest that fits.** The tests also check that it starts at its picture's left edge, and never changes or moves a picture.
- **The terminal's size is found, and the pictures are printed correctly.** The tests try simulated and real terminals of many sizes, and compare the printing with a plain version.

# For programmers

## How it works
The drawing program has nine loops, over the backdrop, fur, ears, stripes, eyes, whiskers and so on. A *plan* says how many iterations of each loop to run, and a *sitting* is the search for one cat's plan at one fee.

While the plan costs more than the fee, the painter tries skipping a half and three quarters of what's left of each loop. It measures each trial against the full portrait, and takes the cut that adds the least damage for each instruction saved. In the code, damage is the squared difference in color, summed over the pixels, and the percentage is its root mean square. A loop can tell how much of it is being skipped, and makes up for that with a bigger brush and rougher color.

The search is greedy, which is why a higher fee need not give less damage. So a limit's fee is found by holding a sitting for every fee, from the lowest up, until one is within it.

## Where things are
There are three kinds of module, and a file's folder says which it is.

| Folder | What's there |
|-|-|
| src/ | These modules run. Each has its own claims, and `stet doc FILE --code` prints one without them. |
| src/definitions/ | These define what the claims mean, so read them before you trust a claim. `meaning` and `dabs` define a painting, and `greedy` defines the search. They never run. |
| src/proofs/ | These are steps in the proofs. The prover checks them, and they never run. |

`program` is the instruction set, and `machine` is the plain interpreter, which paints on a `canvas`. `builder` makes programs by calls, and `portrait` is the drawing program. `sitting` is the search, `limits` finds a limit's fee, and `order` paints each item. `layout` chooses the width, `screen` turns pixels into text, and `receipt` has the words.

To check "What's proved", start with the claims on `sitting.commission` and `order.fill`, and those in `layout`, `receipt` and `picture`.

## Why it's quick
These times are for an x86 server processor with AVX-512. The longest sitting is about 900 trial paintings. That took 4 ms on four cores, and 10 on one, in 5.4 MB of memory. Every sitting runs its own search, and no picture or choice is worked out in advance.

An order's limits share one survey of the fees, which holds eight sittings at a time. So the longest order is about a thousand sittings, however many limits it has. That took 3 s on four cores, and 10 on one, in 21 MB.

The fast `painter` gives the same picture as `machine`, and falls back on it for a program that it can't handle, which none of the cats is.
- **It runs many iterations at once.** `stages` splits a program into loops that don't depend on each other, and `marks` interprets 32 iterations of one in vector lanes.
- **It uses four cores.** Each paints a `panel`, which has every fourth column of the canvas's tiles, and a tile is 8 by 2 pixels.
- **A trial repaints only one loop.** `drafts` keeps a layer for each loop at each count that's being tried, and a trial painting is a stack of those. After a cut, only the tiles that it touched are measured again (`layers`, `sheaf`).
- **It makes the same choices.** A stack rounds a little differently from the machine, so `stack` gives a range for its damage, by the bounds in `rounding`. If the ranges don't single out one cut, the rivals are painted stroke by stroke in a run-off. Fewer than one sitting in a hundred needs that. The final painting is always made stroke by stroke.

The fast painter counts each instruction in the code once, and adds a loop's size for each further iteration that it paints. It doesn't charge for:
- the idle lanes in a loop's last batch, which are fewer than 32 and leave no paint
- the earlier instructions that a stage runs again as its setup
- running the same iteration on all four panels, which counts once
- the trial paintings, or a start that it gives up in order to fall back on the plain machine.

## Checking a change
Run `stet prove --thorough`, and then `stet test --thorough --scripts`. The scripts in test/ time the command, so they need the optimized build that `--thorough` makes. test/terminals.sh is skipped without util-linux's `script`. `stet release -o out/catpainter` makes the build to ship.
