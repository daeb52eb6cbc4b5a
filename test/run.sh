#!/bin/sh
# Runs whole sittings through the built program, $PROGRAM, in an empty folder.
set -eu

fail() { echo "$*"; exit 1; }

# Paints a cat for a number of cents, and checks that the painting used the fee but no more.
sit() {
  fee=$(printf '%d.%02d' $(($2 / 100)) $(($2 % 100)))
  timeout 10 "$PROGRAM" "$fee" --cat "$1" --color full > out || fail "$1 for $fee: exit code $?"
  set -- "$1" "$2" $(tail -n 1 out | tr -d ',.%')
  ran=$3 damage=$7 trials=$9
  [ "$ran" -le $(($2 * 1000)) ] || fail "$1 for $fee ran $ran instructions"
  [ "$ran" -gt $(($2 * 1000 - 100)) ] || fail "$1 for $fee ran only $ran instructions"
}

for cat in marmalade pewter domino mocha; do
  "$PROGRAM" 0 --cat $cat 2> err && fail "$cat was painted for nothing"
  cheapest=$(sed 's/.*costs \$0\.0*//' err)

  code=0
  "$PROGRAM" "$(printf '0.%02d' $((cheapest - 1)))" --cat $cat > out 2> err || code=$?
  [ $code = 1 ] && [ ! -s out ] || fail "$cat wasn't declined below the cheapest sketch"

  last_damage=0
  for cents in 900 300 100 25 "$cheapest"; do
    sit $cat "$cents"
    [ "$damage" -gt "$last_damage" ] || fail "$cat for $fee is no more damaged than for more"
    last_damage=$damage
  done

  [ "$trials" -ge 300 ] || fail "the longest sitting had only $trials trials"
done

# The picture doesn't depend on how the trials are shared among cores.
STET_CORES=1 "$PROGRAM" 0.40 --color full --itemize > one
"$PROGRAM" 0.40 --color full --itemize > many
cmp one many
grep -q '^whiskers ' many

# These checksums are from the first painter, which painted every trial on the plain machine.
show() { "$PROGRAM" "$2" --cat "$1" --width 160 --color full --itemize; }

for cat in marmalade pewter domino mocha; do
  for fee in 0.06 0.10 0.15 0.25 0.50 1 2 3 5 10; do show $cat $fee; done
done > gallery
[ "$(cksum < gallery)" = "2680066298 14807738" ] || fail "the gallery has changed"

# Each of these sittings has a round that's too close to call without a run-off.
{ show mocha 2.04; show marmalade 9.58; show domino 0.43; show pewter 7.41; } > close
[ "$(cksum < close)" = "1526493659 1477765" ] || fail "a close sitting has changed"
