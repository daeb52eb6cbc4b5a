#!/bin/sh
# Runs the built program, $PROGRAM, on real terminals. The simulated one in src/main.tests differs
# from these, since it gives its size even if it has no rows.
set -eu
. "$(dirname "$0")/helpers.sh"

if ! script -qec true /dev/null < /dev/null > /dev/null 2>&1; then
  echo "this needs util-linux's script, and a pseudo-terminal" > "$SKIP_FILE"
  exit 0
fi

# Paints an order on a terminal of so many columns and rows, and leaves the output in `out`.
paint() {
  run="stty rows $2 cols $1; \"\$PROGRAM\" $3"
  SHELL=/bin/sh script -qec "$run" /dev/null < /dev/null > raw || fail "$run: exit code $?"
  tr -d '\r' < raw > out
}

# Prints the width of each row of shaded pictures in `out`, which is the last line before its words.
row_widths() {
  awk '/[0-9a-z]/ { if (last) print last; last = 0; next } { last = length }' out | paste -s -d ' '
}

hangs() {
  paint "$1" "$2" "$3 --color off"
  [ "$(row_widths)" = "$4" ] || fail "$3 at $1 by $2 has rows of $(row_widths), not $4"
}

# A terminal that reports no rows is like a pipe, but no wider than its columns.
hangs 60 0 "1" "60"
hangs 60 0 "1 2" "60"
hangs 60 0 "1 2 3" "42 20"
hangs 60 0 "1 2 3 --width 25" "52 25"
hangs 10 0 "1 2" "10 10"

"$PROGRAM" 1 2 3 --color off > piped
for columns in 80 200 0; do
  paint $columns 0 "1 2 3 --color off"
  cmp piped out
done

full_fees() { yes 10 | head -n "$1" | paste -s -d ' '; }

# Prints the widths of the rows that so many pictures of one width make in so many columns.
plain_rows() {
  row=$2
  for _ in $(seq 2 "$1"); do
    if [ $((row + 2 + $2)) -le "$3" ]; then row=$((row + 2 + $2)); else printf '%s ' $row; row=$2; fi
  done
  echo $row
}

# Whatever a terminal reports for rows, no row of pictures is wider than its columns. With none, it
# gets the widest pictures that make one row within 80 columns and its own, if those would be cats.
for columns in $(seq 1 82) 161 65535; do
  count=$((1 + columns % 8))
  for rows in 1 $((2 + columns * 7 % 60)) 65535 0; do
    paint $columns $rows "$(full_fees $count) --color off"
    widest=$(row_widths | cut -d ' ' -f 1)
    [ "$widest" -le $columns ] || fail "$count at $columns by $rows have a row of $widest"
  done

  room=$((columns < 80 ? columns : 80))
  for count in 1 2 3 $((4 + columns % 5)); do
    width=$room
    while [ $width -gt 20 ] && [ $((count * (width + 2) - 2)) -gt $room ]; do
      width=$((width - 1))
    done
    hangs $columns 0 "$(full_fees $count)" "$(plain_rows $count $width $room)"
  done

  width=$((1 + columns * 11 % 45))
  hangs $columns 0 "$(full_fees $count) --width $width" "$(plain_rows $count $width $room)"
done
