#!/bin/sh
# Tries each cat at every fee up to its full price. A higher fee only buys the full portrait again,
# so this shows that no sitting that the command can start panics or takes long.
set -eu
. "$(dirname "$0")/helpers.sh"

time_limit=10

dollars() { echo "$(($1 / 100)).$(($1 / 10 % 10))$(($1 % 10))"; }

# Prints a line for each fee, with the cents, the exit code and the last line of the output.
sit_at_every_fee() {
  for cents in $(seq 0 1001); do
    code=0
    STET_CORES=1 timeout $time_limit "$PROGRAM" "$(dollars "$cents")" --cat "$1" --width 8 \
      > "$1.out" 2>&1 || code=$?
    last=
    while read -r line; do last=$line; done < "$1.out"
    echo "$cents $code $last"
  done
}

for cat in $cats; do sit_at_every_fee $cat | tr -d , > $cat & done
wait

# As the fee rises it's declined, then spent to within an iteration, and then pays in full.
for cat in $cats; do
  awk -v cat=$cat '
    { covered = 1000 * $1 }
    $2 == 1 && $6 == "declined" && !short && !full { declined++; next }
    $2 == 0 && $4 == "of" && !full && covered - 100 < $3 && $3 <= covered && covered < $5 {
      short++
      next
    }
    $2 == 0 && $3 == "Paid" && $7 <= covered { full++; next }
    { print cat ": " $0 }
    END { exit !(declined && short && full && declined + short + full == 1002) }
  ' $cat
done

# Prints the number before a word, in the caption of a cat for so many cents.
figure() { sed -n "s/^$2 .* \([0-9.%]*\) $3.*/\1/p" "$1" | tr -d .%; }

for cat in $cats; do
  cheapest=$(awk '$2 == 0 { print $1; exit }' $cat)

  # A declined fee gets no picture, and is told the lowest fee that would.
  for cents in 0 $((cheapest - 1)); do
    "$PROGRAM" "$(dollars $cents)" --cat $cat > out 2> err && fail "$cat was painted for $cents cents"
    [ ! -s out ] && grep -qF "costs \$$(dollars "$cheapest")" err || fail "$cat: $(cat out err)"
  done

  # A cent less can do better, but a much lower fee does more damage.
  last_damage=0
  for cents in 900 300 100 25 "$cheapest"; do
    damage=$(figure $cat "$cents" damage)
    [ "$damage" -gt "$last_damage" ] || fail "$cat for $cents cents is no more damaged than for more"
    last_damage=$damage
  done

  trials=$(figure $cat "$cheapest" trial)
  [ "$trials" -ge 300 ] || fail "$cat's longest sitting had only $trials trials"
done

# A sitting whose caption reports no damage has to show the full portrait, pixel for pixel.
pixels() { "$PROGRAM" "$(dollars "$2")" --cat "$1" --width 160 --color full | sed -n 1,64p; }

for cat in $cats; do
  pixels $cat 1001 > full
  for cents in $(awk '$3 == "Paid" || / 0\.0% damage/ { print $1 }' $cat); do
    pixels $cat "$cents" | cmp -s - full || fail "$cat hides damage at $cents cents"
  done
done
