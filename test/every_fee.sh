#!/bin/sh
# Tries each cat at every fee up to its full price. A higher fee only buys the full portrait again,
# so this shows that no sitting that the command can start panics or takes long.
set -eu

dollars() { echo "$(($1 / 100)).$(($1 / 10 % 10))$(($1 % 10))"; }

# Prints a line for each fee, with the cents, the exit code and the last line of the output.
sit_at_every_fee() {
  for cents in $(seq 0 1001); do
    code=0
    STET_CORES=1 timeout 10 "$PROGRAM" "$(dollars "$cents")" --cat "$1" --width 8 \
      > "$1.out" 2>&1 || code=$?
    last=
    while read -r line; do last=$line; done < "$1.out"
    echo "$cents $code $last"
  done
}

cats="marmalade pewter domino mocha"
for cat in $cats; do sit_at_every_fee $cat | tr -d , > $cat & done
wait

# As the fee rises it's declined, then spent to within an iteration, and then pays in full.
for cat in $cats; do
  awk -v cat=$cat '
    { covered = 1000 * $1 }
    $2 == 1 && $6 == "declined" && !short && !full { declined++; next }
    $2 == 0 && $4 == "of" && !full && covered - 100 < $3 && $3 <= covered && covered < $5 {
      short++
      next
    }
    $2 == 0 && $3 == "Paid" && $7 <= covered { full++; next }
    { print cat ": " $0 }
    END { exit !(declined && short && full && declined + short + full == 1002) }
  ' $cat
done

# A sitting whose caption reports no damage has to show the full portrait, pixel for pixel.
pixels() { "$PROGRAM" "$(dollars "$2")" --cat "$1" --width 160 --color full | sed -n 1,64p; }

for cat in $cats; do
  pixels $cat 1001 > full
  for cents in $(awk '$3 == "Paid" || / 0\.0% damage/ { print $1 }' $cat); do
    pixels $cat "$cents" | cmp -s - full || { echo "$cat hides damage at $cents cents"; exit 1; }
  done
done
