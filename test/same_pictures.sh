#!/bin/sh
# Checks that a cat and a fee always give the same picture: on any number of cores, and just as the
# first painter painted it, with every trial on the plain machine.
set -eu
. "$(dirname "$0")/helpers.sh"

time_limit=10

for cat in $cats; do
  for fee in 0.40 9; do
    order $fee --cat $cat --color full --itemize
    grep -q '^whiskers ' out
    STET_CORES=1 "$PROGRAM" $fee --cat $cat --color full --itemize | cmp - out
  done
done

# This is the cheapest sketch, with no options.
prints 0.06 <<'END'
:::::::::::::::::--=-:::::::::-----------------::::::::::::-===--------------=+#
-::::::::::::::::=***=:::::::::---===---------:::::::::::-=***+--------------=*#
*+=-::::::::::::::+*****+-::::--==++=---------::::::::=+******----:::::::::---=+
---------:::::::::-********+======++=--------::::::-=********=--::::::::::::::::
----::::----------=+**********+==+*+------::-----=+*********+=::::::::::::::::::
------:::::-------=++++**********+=-----------=+*******+*++++=-:::::::::::::::::
----------::------=+++===+*********+--:::-===*********==+++++=---:::::::::::::::
--------::-------==+++====+=-=+****+++----++++***+=-=++++++++--:::::::::---==++*
+=-----------------+++++***+----+*--=+=--=+=--*+----++++++++=:::::::::::-----=+*
------------------==++***###*+---=---======--=+=--=+++++++++=------------------=
----------------====++***######*+==---++++--=+**++++++++++++=----------------:--
-------------=======+++***#########*++***+=+****++*+++++*+++=-------------:-----
+=----------========++*+***###########****************++*****+===---------------
=-----------=========++=+***++=+*###%####****##*+=+++++=++++++=======-----------
------------========+*******## :*################ :*+++++++++=======------------
-----------::----=+=--:--=***   **############**   ***=-:::--======------------=
:::::::::::::::-+**++=++***##-.-**############**-.-##**+===========-----------+#
......:::::::::=***********###################*######*****++======-----------=*%
..::::----=====+***##***#**++*#######******##****************+**#*+++========+%%
::::..:::::::---=++**********#%%####%%++++%%#**###***##******###+-----------+#%#
:::..:::::::-==++++**++++++*###%@%%%%%%++%%%%%%@#**+++*+*++*****===--------=++=-
:::.:::::::===+++*+++++=+=**###%%%%%#+***++#%%%%#***++++=++++**+=====-----------
:::::::::----====+*++++==-=++****#%%%%%%%%%%###+++++====+++++*+------=----------
::::::::::--=*##*+==--------=+*++*####%%%%%##+++++++===============-------------
-----------=*%%%%%*+-====---=**+++++*###%%#++===+++===--=====-------------------
----------=+###%%%%#****+=-=+********######**=-=======--=++=--------------------
-::::...::------==*******+=+*********######***=======+--+*+-----------:::::::::-
...........:-----+*******+++******#**#######**+=====++==**=---------::::::::::::
...........:----=*******++++****############*#*+++++++=+#*=-------::::::::::::::
..........:-----+*******+++=*#######%%#####%##*=+++++=++#*+==--:::::::::::::::::
........::-----=********+++=*########%%###%%%#+==+++=+++*%#*+=-:::::::::::::::-+
.....:=+*++++***********++-=*########%%%%%%%%*======++++*%%%#*+=--:::::---=+*#%%
Marmalade, a ginger tabby, for $0.06 (full price $9.98)
5,986 of 997,129 instructions, 17.7% damage, 879 trial paintings.
END

# Adds a whole sitting to a file, with every pixel of its picture.
add_to() { order "$3" --cat "$2" --width 160 --color full --itemize; cat out >> "$1"; }

for cat in $cats; do
  for fee in 0.06 0.10 0.15 0.25 0.50 1 2 3 5 10; do add_to gallery $cat $fee; done
done
[ "$(cksum < gallery)" = "2680066298 14807738" ] || fail "the gallery has changed"

# Each of these sittings has a round that's too close to call without a run-off.
add_to close mocha 2.04
add_to close marmalade 9.58
add_to close domino 0.43
add_to close pewter 7.41
[ "$(cksum < close)" = "1526493659 1477765" ] || fail "a close sitting has changed"
