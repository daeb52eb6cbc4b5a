#!/bin/sh
# Runs the built program, $PROGRAM, on real terminals. The simulated one in src/main.tests differs
# from these, since it gives its size even if it has no rows.
set -eu

fail() { echo "$*"; exit 1; }

if ! script -qec true /dev/null < /dev/null > /dev/null 2>&1; then
  echo "this needs util-linux's script, and a pseudo-terminal" > "$SKIP_FILE"
  exit 0
fi

# Paints an order on a terminal of so many columns and rows, and leaves the output in `out`.
paint() {
  run="stty rows $2 cols $1; \"\$PROGRAM\" $3"
  SHELL=/bin/sh script -qec "$run" /dev/null < /dev/null > raw || fail "$run: exit code $?"
  tr -d '\r' < raw > out
}

# Prints the width of each row of shaded pictures in `out`, which is the last line before its words.
row_widths() {
  awk '/[0-9a-z]/ { if (last) print last; last = 0; next } { last = length }' out | paste -s -d ' '
}

hangs() {
  paint "$1" "$2" "$3 --color off"
  [ "$(row_widths)" = "$4" ] || fail "$3 at $1 by $2 has rows of $(row_widths), not $4"
}

# A terminal that reports no rows is like a pipe, but no wider than its columns.
hangs 60 0 "1" "60"
hangs 60 0 "1 2" "60"
hangs 60 0 "1 2 3" "42 20"
hangs 60 0 "1 2 3 --width 25" "52 25"
hangs 10 0 "1 2" "10 10"

"$PROGRAM" 1 2 3 --color off > piped
for columns in 80 200 0; do
  paint $columns 0 "1 2 3 --color off"
  cmp piped out
done
