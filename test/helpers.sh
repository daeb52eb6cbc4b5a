# What the scripts here share. Each starts in an empty folder, with the built program in $PROGRAM.

cats="marmalade pewter domino mocha"

# The seconds that a run may take, which a script can set. With 0, there is no limit.
time_limit=0

fail() { echo "$*"; exit 1; }

# Runs an order that has to succeed within the time limit, and leaves its output in `out`.
order() { timeout $time_limit "$PROGRAM" "$@" > out || fail "$*: exit code $?"; }

# Expects an order to print just what's on standard input.
prints() { order "$@"; diff - out; }
