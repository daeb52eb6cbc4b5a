#!/bin/sh
# Checks the labels under real paintings, through the built program, $PROGRAM.
set -eu
. "$(dirname "$0")/helpers.sh"

# Each label starts at its picture's left edge.
prints 10.00 1.62 0.06 --cat marmalade --color off <<'END'
.:::::=-----------=:::::.  ::::::=---------:-=:::::.  -::::-+-:-==--:::-+=----+
:::::-*++=-----=++*--::::  ::::--*++=-----=++*---:::  ------***++----+***-:::::
::---=++++++=++++=+=--:::  :::--=++++++=++++=+=--:::  -----=+++=+=-=+=+++-::--=
:::--=*********++++=----:  :::--=****#*+**+++++----:  ----==+*#**++=*++++------
:----+++=:+##*+:====---::  :----+++=:=##*+:====----:  ----===+*-####*-+====----
::---*+**+*#*#*++++==--::  -:---++**+*#**+++++==--::  :::--****+####*+#*++=---*
::---=+*##%%*%%#**+=---::  ::--==+*##%%*%%#**+==---:  :::-=+*+*#%%*#%*++**=---=
.:::--=-=+*###++------:::  ::::--=-=+*###+=------:::  :::=#*===**#%#++====-----
..:::==++######*==--:::..  :.:::=+++#####**=---::::.  ...:-+**+***##+==+=--::::
....-++++#%%%%%*+===:....  ....-++++#%%%%%*+===:....  ..:-=**++####%+=+**=:::-=
1. $10.00, 0% damage       2. $1.62, 5% damage        3. $0.06, 18% damage
Marmalade, a ginger tabby (full price $9.98, 997,129 instructions)
1. $10.00: paid in full.
2. $1.62: 161,965 instructions, 4.8% damage.
3. $0.06: 5,986 instructions, 17.7% damage.
END

# The list says 4.5% for both, but they're on either side of it.
prints 2.03 2.04 --cat domino --width 20 --color off <<'END'
===+=-++++++++-=+===  ===+=-++++++++-=+===
=+++=---====---=+++=  =+++=---====---=+++=
+++*=-:.......-=++++  +++*=-:.......-=++++
++**-.:::::-::.-*+++  ++**-.:::::-::.-*+++
+++*-::-====-::-*+++  +++*-::-====-::-*+++
=++**::-*##+-::+**+=  =++**::-*##+-::+**+=
===+-..+*+*+=. -+===  ===+-..+*+*+=. -+===
--=-...+%%%%=...----  --=-...+%%%%=...----
1. $2.03, 5% damage   2. $2.04, 4% damage
Domino, a tuxedo cat (full price $9.98, 997,128 instructions)
1. $2.03: 202,990 instructions, 4.5% damage.
2. $2.04: 203,998 instructions, 4.5% damage.
END

# A limit's label has the fee that was found, and that painting's own damage.
prints 9.98 --within 6 --within 100 --cat pewter --width 22 --color off --itemize <<'END'
..:::=-::::::::-=:::..  ..:::=-:::-::::-=:::::  -::.:+-:-=--:::=+-:::=
.::::+++=----=+++:::::  ::::-+++=----=+++:-:::  -:::-++*++::=+*++:::::
::::-*++++++==++*-::::  :::--*++++++===+*-::::  -----+++==--===+=:::-=
:::--**++****++++--:::  ::---**++****+=++--:::  -::-==+**#*+*++++-----
:::-=+++-+##+-+==--:::  ::--=+++-+##=-+==--:::  ::::==+#=####=*===--:=
::--=+*##%##%#*++=--::  ::--=+*##%##%#*++=--::  .::-+***######****---+
.::---=+**##*+=----:::  :::---=+**##*+=----:::  :::=*=-=*###*+====----
...:-===*#****=--::...  ..::-===*****+=--:::..  :.:=+*++**##+===---:::
....=+++#%%%%*===-....  ....=+++#%%%%*===-....  ..:-+*++##%#*==*+-:::=
1. $9.98, 0% damage     2. $1.09, 6% damage     3. $0.06, 17% damage
Pewter, a silver tabby (full price $9.98, 997,123 instructions)
1. $9.98: paid in full.
2. $1.09: 108,986 instructions, 6.0% damage, the cheapest within 6.0%.
3. $0.06: 5,998 instructions, 17.4% damage, the cheapest within 100.0%.
              1.     2.     3.
backdrop   4,400    550     40 of 4,400
body fur   5,000    625     20 of 5,000
ears       1,800    225     14 of 1,800
face fur  10,500    656     40 of 10,500
stripes    1,600    200      8 of 1,600
muzzle       800     75      4 of 800
eyes       1,000    250      7 of 1,000
nose         160     40      2 of 160
whiskers     400    200     14 of 400
END

# Each label is decided on its own, and one that's as wide as its picture fits.
prints 1.00 0.10 9.98 10.00 --cat mocha --width 19 --color off <<'END'
:::::---------:::::  -:::--:-=--::-----=  .:::::-------::::::
::---=========---::  -----=========:::--  ::---===+++=-=---::
-----*###**#*+----:  ----=*##*****+-----  ::---*%##**#*+----:
----*#+=----=*+---:  ---=##*==--=+**==--  ----##+-----=*+---:
:--=##*=:::=+**=--:  ::--##*=-:-+***+--*  :--=##*=:::=+**=--:
::-==*#*-:-**+==--:  ::-+++**-:-+*++=---  ::--=*#*-:-**+=---:
:::-+**#****+==-:::  ::-+**+****+++=--::  .::-+**#****===:::.
..:=###%%%%#**+-...  ..-=%#*%%%%#*++:::-  ...=###%%%%#***-...
1. $1.00, 6% damage  2. $0.10             3. $9.98, 0% damage
.:::::-------::::::
::---===+++=-=---::
::---*%##**#*+----:
----##+-----=*+---:
:--=##*=:::=+**=--:
::--=*#*-:-**+=---:
.::-+**#****===:::.
...=###%%%%#***-...
4. $10.00
Mocha, a Siamese (full price $9.98, 997,127 instructions)
1. $1.00: 99,970 instructions, 6.2% damage.
2. $0.10: 9,986 instructions, 14.8% damage.
3. $9.98: paid in full.
4. $10.00: paid in full.
END

# These are one character too narrow for the damage.
prints 0.50 9.00 --cat marmalade --width 18 --color off <<'END'
::::==-------=::::  .:::=--------=:::.
::--+++==-=+++--::  :::-+++====+++--::
----*++*++++++----  ::--****++++++--::
----++=+#*+==+=--:  :--=*+=+##+==+---:
:--=+***##**++=---  :--=****##*+++=--:
::-==+*####+===--:  ::--=+*####++=--::
:::-==+***+=---:::  .::-==+****=--:::.
..:=++*%%%%+==-...  ...=++*%%%%+==-...
1. $0.50            2. $9.00
Marmalade, a ginger tabby (full price $9.98, 997,129 instructions)
1. $0.50: 49,974 instructions, 8.6% damage.
2. $9.00: 899,971 instructions, 0.8% damage.
END

# One row can have all three kinds.
prints 100.00 12345678901234567.89 8.00 --cat domino --width 20 --color off <<'END'
-==+=-++++++++-=====  -==+=-++++++++-=====  -==+=-++++++++-=====
=+++==--====--==+++=  =+++==--====--==+++=  =+++==--====--==+++=
+++*=-:.......:=++++  +++*=-:.......:=++++  +++*=-:.......:=++++
+++*-.::::::::.:*+++  +++*-.::::::::.:*+++  +++*-.::::::::.:*+++
+++*-::-====-:::*++=  +++*-::-====-:::*++=  +++*-::-====-:::*++=
=++*+::-*#%*-::+*++=  =++*+::-*#%*-::+*++=  =++*+::-*#%*-::+*++=
-==+-..+*+++=. -+===  -==+-..+*+++=. -+===  ===+-..+*+++=. -+===
--=-...+%%%%+...----  --=-...+%%%%+...----  --=-...+%%%%+...----
1. $100.00            2                     3. $8.00, 1% damage
Domino, a tuxedo cat (full price $9.98, 997,128 instructions)
1. $100.00: paid in full.
2. $12345678901234567.89: paid in full.
3. $8.00: 799,968 instructions, 1.1% damage.
END

# A lone picture has no label.
prints 0.50 --cat pewter --width 24 --color off <<'END'
..:::-=-----:::::=-:::::
::::-=++=------=++=:::::
::::-++==+===-+=+++--:::
:::--+*****++*+++++-::::
::---++++-+##+-====--:::
::---+++*+***++*+==----:
:::-==+*##%##%#**+==--::
.:::----=**##*==-----:::
...::=+==#**#**+---::...
....-*++=#%%%%*+===.....
Pewter, a silver tabby, for $0.50 (full price $9.98)
49,970 of 997,123 instructions, 8.5% damage, 573 trial paintings.
END

# A limit's label may round up past the limit.
prints 9.98 9.83 --within 4.6 --cat domino --width 20 --color off <<'END'
-==+=-++++++++-=====  -==+=-++++++++-=====  ===+=-++++++++-=+===
=+++==--====--==+++=  =+++==--====--==+++=  =+++=---====---=+++=
+++*=-:.......:=++++  +++*=-:.......:=++++  +++*=-:.......-=++++
+++*-.::::::::.:*+++  +++*-.::::::::.:*+++  ++**-.:::::-::.-*+++
+++*-::-====-:::*++=  +++*-::-====-:::*++=  +++*-::-====-::-*+++
=++*+::-*#%*-::+*++=  =++*+::-*#%*-::+*++=  =++**::-*##+-::+**++
-==+-..+*+++=. -+===  -==+-..+*+++=. -+===  ===+-..+*+*+=. -+===
--=-...+%%%%+...----  --=-...+%%%%+...----  --=-...+%%%%=...----
1. $9.98, 0% damage   2. $9.83, <1% damage  3. $1.96, 5% damage
Domino, a tuxedo cat (full price $9.98, 997,128 instructions)
1. $9.98: paid in full.
2. $9.83: 982,968 instructions, under 0.1% damage.
3. $1.96: 195,970 instructions, 4.6% damage, the cheapest within 4.6%.
END
