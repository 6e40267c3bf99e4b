#!/bin/sh
# Tries each kind of traffic that could set off a search for a deadlock, past each kind of large
# transaction, in the built program, $PROGRAM. A run takes about a second at most, but far longer if
# each statement goes through that transaction's work, or through a crowd.
set -eu
crowd=20000
. "$(dirname "$0")/crowd_helpers.sh"

# Makes the folder crowded, with the staff transactions a and b, and then runs standard input on it.
set_up() {
  rm -rf crowded
  { printf 'create %s P\n' 1 11 12 13 21 22 23; printf '%s: begin\n' a b; cat; } \
    | "$PROGRAM" crowded > out
}

# Each of these gives the transaction $1 work of size $3. The plans whose numbers start with $2 are
# its own.
merged() { repeat "$3" "signup m{N} ${2}1"; echo "$1: merge ${2}1 ${2}2"; }
signed_up() { repeat "$3" "$1: signup m{N} ${2}2"; }
created() { repeat "$3" "$1: create ${2}0{N} P"; }
awaited() { echo "$1: delete ${2}1"; repeat "$3" "$1{N}: begin" "$1{N}: signup m{N} ${2}1"; }
awaited_by_holders() {
  echo "$1: delete ${2}1"
  repeat "$3" "$1{N}: begin" "$1{N}: signup $1{N} 1" "$1{N}: signup m{N} ${2}1"
}

# Two merges wait for w, and $1 sign-ups pass each, in turn. Those that pass the first end with $2,
# and the others commit. $3 is a last line for w.
passing() {
  printf '%s\n' 'signup wu 13' 'signup wu 23' 'w: begin' 'w: signup wu 12' 'w: signup wu 22' \
    'z: begin' 'z: describe 1 Z' "${3-}" 'a: merge 13 12' 'b: merge 23 22'
  repeat "$1" 't: begin' 't: signup p{N} 13' "t: $2" 't: begin' 't: signup p{N} 23' 't: commit'
}

# The t's block a's statement $1, and then wait for b. Its statement $2 is blocked by $3 k's.
queueing() {
  repeat $crowd 't{N}: begin' 't{N}: signup p{N} 13'
  repeat "$3" 'k{N}: begin' 'k{N}: signup k{N} 23'
  printf '%s\n' "a: $1" 'b: create 50 P' "b: $2"
  repeat $crowd 't{N}: signup p{N} 50'
}

# Again and again, a waits for someone who is waiting for z.
waiting_often() {
  echo 'z: begin'
  repeat $crowd 'z: signup p{N} 13' 't: begin' 't: signup q{N} 13' 't: cancel p{N} 13' \
    'a: signup q{N} 13' 't: rollback'
}

# Runs the file named script as `check` does, but goes on after a failure.
status=0
try() { (check "$@" < script) || status=1; }

# The largest cases, in which staff's own merges are part of the run that's timed.
ulimit -t 15  # seconds of CPU time for each run
set_up < /dev/null
{ merged a 1 50000; merged b 2 50000; passing 25000 commit; } > script
try 'passing, after two merges of 50,000' 50000 't: commit -> ok'
{ merged a 1 50000; queueing 'merge 13 12' 'merge 23 50' 1; } > script
try 'queueing, after a merge of 50,000' $crowd '50 -> waits for b'

ulimit -t 5
for work in merged signed_up created awaited awaited_by_holders; do
  { $work a 1 $crowd; $work b 2 $crowd; } | set_up

  passing $crowd rollback > script
  try "$work, passing" $crowd 't: commit -> ok'
  for first in 'merge 13 12' 'delete 13'; do
    queueing "$first" 'merge 23 50' $crowd > script
    try "$work, queueing between $first and a merge" $crowd '50 -> waits for b'
  done

  # Here the waits go further, so there has to be a search. It visits each waiter who holds a plan.
  [ $work != awaited_by_holders ] || continue
  passing $crowd rollback 'w: describe 1 W' > script
  try "$work, passing, with a blocker who waits" $crowd 't: commit -> ok'
  queueing 'merge 13 12' 'renumber 23 51' $crowd > script
  try "$work, queueing for a renumber" $crowd '50 -> waits for b'
  waiting_often > script
  try "$work, waiting often" $crowd '13 -> waits for t'
done

exit $status
