#!/bin/sh
# Has 50,000 unfinished sign-ups hold the same three plans, in the built program, $PROGRAM.
set -eu

expect_line() {
  grep -qx -- "$1" out || { echo "expected the line '$1', but got: $(tail -n 5 out)"; exit 1; }
}

awk 'BEGIN {
  for (plan = 1; plan <= 3; plan++) print "create", plan, "A plan"
  for (n = 0; n < 50000; n++) {
    print "t" n ": begin"
    for (plan = 1; plan <= 3; plan++) print "t" n ": signup p" n, 1 + (n + plan) % 3
    if (n % 10 == 0) print "describe 1 Edit", n
  }
}' | "$PROGRAM" db > out
if grep -v ' -> ok$' out; then echo "a sign-up or an edit was held up"; exit 1; fi

# The three plans have the same holders, so they share one group.
printf 'cleanup\ngroups\ndelete 1\nrenumber 2 9\nblockers\n' | "$PROGRAM" db > out
expect_line 'groups -> 1 on plans, 50000 stored'
expect_line '  group 49999  50,000 holders  plan 1, plan 2, plan 3'
[ "$(grep -c 'key-share lock on plan 1$' out)" = 50000 ]

# The newest leave first, which is the worst order for a waiting change. One holder is enough.
awk 'BEGIN { for (n = 49999; n > 0; n--) print "t" n ": rollback" }' | "$PROGRAM" db > out
if grep 'after waiting' out; then echo "a change didn't wait for the last holder"; exit 1; fi

printf 't0: rollback\ncleanup\nplans\n' | "$PROGRAM" db > out
expect_line '@[0-9]*: delete 1 -> after waiting, ok'
expect_line '@[0-9]*: renumber 2 9 -> after waiting, ok'
expect_line 'plans -> 2 plans'
[ "$(wc -c < db/database)" -lt 1000 ] || { echo "the cleanup didn't free the space"; exit 1; }
