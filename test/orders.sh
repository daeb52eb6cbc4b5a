#!/bin/sh
# Runs the orders whose limits take many sittings to find, through the built program, $PROGRAM.
set -eu
. "$(dirname "$0")/helpers.sh"

# This allows for the other scripts, which share the cores, but not for the far slower build that
# `stet test` makes without --thorough.
time_limit=30

ends_with() {
  order "$@"
  cat > expected
  tail -n "$(wc -l < expected)" out | diff expected -
}

# A binary search would give $1.64.
prints --within 5 --cat domino --width 20 --color off <<'END'
===+=-++++++++-=+===
=+++=---====---=+++=
+++*=-:.......-=++++
++**-.::-::-::.-*+++
+++*-::-====-::-*+++
=++**::-*##+-::+**++
===+-..+*+*+=. -+===
--=-...+%%%%=...----
Domino, a tuxedo cat, for $1.62 (full price $9.98)
161,970 of 997,128 instructions, 5.0% damage, 335 trial paintings.
This is the cheapest cat within 5.0% damage.
END

prints 10.00 0.50 --within 8.7 --within 100 --cat marmalade --color off <<'END'
.:::-=--------=-:::.  ::::-=--------=-::::  ::::-=--------=-::::
:::-=+++====+++=-:::  ::--=+++==--+++=--::  ::--=+++==--+++=--::
::--=+*+*+++++++--::  ----++++*+++++++----  ----++++*+++++++----
:---+*+=+##+-=+=---:  ----=++=+##+-===---:  ----=++=+##+-===---:
:---*****##*+*++=--:  :---++***##**++==---  :---++***##*+++==---
::--=+**####*+=---::  ::--==+*####+===---:  ::--==+*####+===---:
.:::-==*****+---:::.  ::::-==*****+----:::  ::::-==*****+----:::
...-+++#%%%%*===:...  ..::+++*%%#%*===:...  ..::+++*%%#%*===:...
1. $10.00, 0% damage  2. $0.50, 9% damage   3. $0.48, 9% damage
-:::=+--=---:-+=---=
----=++*+--++++-::--
----=+*++==+=++-----
---==+*=###*=++==---
::--****####**++=--*
::-=+==*####++++=---
::-+*+=**##+==+---::
..--**+##%#*=+*=:::=
4. $0.06, 18% damage
Marmalade, a ginger tabby (full price $9.98, 997,129 instructions)
1. $10.00: paid in full.
2. $0.50: 49,974 instructions, 8.6% damage.
3. $0.48: 47,972 instructions, 8.7% damage, the cheapest within 8.7%.
4. $0.06: 5,986 instructions, 17.7% damage, the cheapest within 100.0%.
END

prints --within 9.6 9.93 0.10 --cat mocha --width 8 --color off --itemize <<'END'
:--==-::  -:-=----  :--=---:
-=*+++--  -=*+++=-  -=*+++=-
:=*--*=:  :=*==*==  -=*=-*=-
.=*##+-.  :+*#*+--  :=*##+-:
1. $9.93  2. $0.10  3. $0.32
Mocha, a Siamese (full price $9.98, 997,127 instructions)
1. $9.93: 992,969 instructions, under 0.1% damage.
2. $0.10: 9,986 instructions, 14.8% damage.
3. $0.32: 31,969 instructions, 9.6% damage, the cheapest within 9.6%.
              1.     2.     3.
backdrop   4,400     40    296 of 4,400
body fur   4,901     41     78 of 5,000
ears       1,800     14     56 of 1,800
face fur  10,500     82    164 of 10,500
stripes    1,600     12     25 of 1,600
muzzle       800      6      6 of 800
eyes       1,000     31    125 of 1,000
nose         160      2      5 of 160
whiskers     400     25    100 of 400
END

ends_with 10 9.83 --within 5 --within 0 --cat domino <<'END'
Domino, a tuxedo cat (full price $9.98, 997,128 instructions)
1. $10.00: paid in full.
2. $9.83: 982,968 instructions, under 0.1% damage.
3. $1.62: 161,970 instructions, 5.0% damage, the cheapest within 5.0%.
4. $9.98: paid in full, the cheapest within 0.0%.
END

# A fee or a limit is shown at its value, however it was written.
prints +.5 1e0002 --within 0.10e2 --cat mocha --width 12 --color off <<'END'
::---------:  ::-------:::  :----------:
---*#***+---  :--*#***+--:  --=*#**++---
--+*=-:=*=--  --+#=::=*+-:  --+#=-:=*+--
:-=+*==++=--  :-=**==*+=-:  :-=+*==++=--
.:+####*+=::  .:+##%#*+=..  ::+####*+-::
1. $0.50      2. $100.00    3. $0.29
Mocha, a Siamese (full price $9.98, 997,127 instructions)
1. $0.50: 49,984 instructions, 8.4% damage.
2. $100.00: paid in full.
3. $0.29: 28,971 instructions, 9.9% damage, the cheapest within 10.0%.
END

# An order can have eight items, and its table has a column for each.
prints 9.98 5 2 1 0.50 0.25 0.10 --within 17.4 --cat pewter --itemize <<'END'
..::-=-::::::-=-::..  ..::-=-:::::::=-:::.  .:::-=-::::::-=-:::.
::::=++=----=++=::::  ::::=++=----=++=::::  ::::=++=----=++=-:::
:::-=+*+*++++++=::::  :::-=+*+*+++=++=::::  :::-=+*+*+++=++=::::
:::-+++=+##+-===-:::  :::-+++=+##+-===-:::  ::--+++=+##+-===-:::
::--++**###*+++=--::  ::--++**###*+++=--::  ::--++**###*+++=--::
.::--+**####*+=---::  .::--=**####*+=---::  .::--++*####*+=---::
..::-==*****+--:::..  ..::-==*****+--:::..  ..::-==*****+---::..
...:+++#%%%%*===:...  ...:+++#%%%%*===:...  ...:++=#%%%%*===:...
1. $9.98, 0% damage   2. $5.00, 2% damage   3. $2.00, 4% damage
.:::-=-::-:::-=-::::  .:::-=----:::-=-::::  .:::-+-----::-+-::::
:::-=++=-=--=++=::::  :::-=++=-=--=++=-:::  :::-=+++=---+++-::::
:::-=+++*+++=+++::::  :::-=+++*+=+=+++::::  -::-=+*+*==+=++=-:::
::--=++=+##+-===-:::  ::--=++=+##+-===-:::  :---+++=*##+-===-::-
::--++***#***++=--::  ::--++***##**++=--::  :---++****#*+++=---:
:::--=+*####+==---::  ::--==+*####+==---::  ::-=-==*####+===---:
.:::-==*****+---::::  .:::-=-+***+=---::::  ::::-=-+***+=---::::
...:++=#%%%%*===:...  ...:++=*%#%#*==-....  ...:+++*%%%#*=--...:
4. $1.00, 6% damage   5. $0.50, 9% damage   6. $0.25, 11% damage
::::-+------:-+-:::-  -::.-+-:=--::-+-:::=
::---+++=-+=+*+-:-::  -::-=++++:-=+*+-:::-
+-:-=+*+=--==++=::--  ----=+*+=--==++=:---
----==*=###*=+==--:-  -::-==*+####=+==----
--:-++***##***+=---:  .::-*+**####**++=--+
::-====*####++==---:  ::-====*####++==----
::::=+=**##+=--:-::+  :::+*+=**##+=-=--:::
..::**=##*#+==-+:...  ..:-**+####*==*=:::-
7. $0.10, 15% damage  8. $0.07, 17% damage
Pewter, a silver tabby (full price $9.98, 997,123 instructions)
1. $9.98: paid in full.
2. $5.00: 499,997 instructions, 2.4% damage.
3. $2.00: 199,985 instructions, 4.3% damage.
4. $1.00: 99,981 instructions, 6.3% damage.
5. $0.50: 49,970 instructions, 8.5% damage.
6. $0.25: 24,999 instructions, 11.0% damage.
7. $0.10: 9,973 instructions, 15.1% damage.
8. $0.07: 6,974 instructions, 16.7% damage, the cheapest within 17.4%.
              1.     2.     3.     4.     5.     6.     7.     8.
backdrop   4,400  2,200  1,100    550    439    275    110     40 of 4,400
body fur   5,000  3,422    873    625     78     63     20     20 of 5,000
ears       1,800  1,800    450    225    225     28     28     28 of 1,800
face fur  10,500  2,625  1,312    396    164     82     40     40 of 10,500
stripes    1,600    800    400    200    100     25     12     12 of 1,600
muzzle       800    400    100    100     50      6      4      4 of 800
eyes       1,000  1,000    500    250    125    125     15      7 of 1,000
nose         160    160     80     40     40      5      5      2 of 160
whiskers     400    400    400    200    100     50     25     23 of 400
END

# This is the longest order, with eight limits that each need most of the fees to be tried.
order --within 2 --within 0.1 --within 0 --within 0.2 --within 0.3 --within 0.1 --within 0.4 \
  --within 0 --width 160 --color full --itemize
sed -n 's/^[1-8]\. \$\([0-9.]*\):.*/\1/p' out > found
[ "$(sed -n '1,3p;6p;8p' found | paste -s -d ' ')" = "6.46 9.88 9.98 9.88 9.98" ] || fail "$(cat found)"

# Each of its pictures has a row to itself, and is just what its fee gives alone.
top=1
for fee in $(cat found); do
  "$PROGRAM" "$fee" --width 160 --color full | sed -n 1,64p > alone
  sed -n "$top,$((top + 63))p" out | cmp - alone
  top=$((top + 65))
done

# The fee doesn't depend on how the sittings are shared among cores.
order --within 9 --within 7 --cat pewter --itemize
STET_CORES=1 "$PROGRAM" --within 9 --within 7 --cat pewter --itemize | cmp - out
