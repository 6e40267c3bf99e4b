#!/bin/sh
# Tries each kind of traffic that could set off a search for a deadlock, past each kind of large
# transaction, in the built program, $PROGRAM. A run takes under a second, but far longer if each
# statement goes through that transaction's work, or through a crowd.
set -eu
ulimit -t 5  # seconds of CPU time for each run
crowd=20000
. "$(dirname "$0")/crowd_helpers.sh"

# Each of these makes the transaction $1 large. The plans whose numbers start with $2 are its own.
merged() { repeat $crowd "signup m{N} ${2}1"; echo "$1: merge ${2}1 ${2}2"; }
signed_up() { repeat $crowd "$1: signup m{N} ${2}2"; }
created() { repeat $crowd "$1: create ${2}0{N} P"; }
awaited() { echo "$1: delete ${2}1"; repeat $crowd "$1{N}: begin" "$1{N}: signup m{N} ${2}1"; }
awaited_by_holders() {
  echo "$1: delete ${2}1"
  repeat $crowd "$1{N}: begin" "$1{N}: signup $1{N} 1" "$1{N}: signup m{N} ${2}1"
}

# Two merges wait for w, and sign-ups pass them in turn. $1 is a last line for w.
passing() {
  printf '%s\n' 'signup wu 13' 'signup wu 23' 'w: begin' 'w: signup wu 12' 'w: signup wu 22' \
    'z: begin' 'z: describe 1 Z' "$1" 'a: merge 13 12' 'b: merge 23 22'
  repeat $crowd 't: begin' 't: signup p{N} 13' 't: rollback' 't: begin' 't: signup p{N} 23' 't: commit'
}

# The t's block a's statement $1, and then wait for b. Its statement $2 is blocked by the k's.
queueing() {
  repeat $crowd 't{N}: begin' 't{N}: signup p{N} 13' 'k{N}: begin' 'k{N}: signup k{N} 23'
  printf '%s\n' "a: $1" 'b: create 50 P' "b: $2"
  repeat $crowd 't{N}: signup p{N} 50'
}

# Again and again, a waits for someone who is waiting for z.
waiting_often() {
  echo 'z: begin'
  repeat $crowd 'z: signup p{N} 13' 't: begin' 't: signup q{N} 13' 't: cancel p{N} 13' \
    'a: signup q{N} 13' 't: rollback'
}

status=0
try() { (check "$work, $1" $crowd "$2") || status=1; }

for work in merged signed_up created awaited awaited_by_holders; do
  rm -rf crowded
  {
    printf 'create %s P\n' 1 11 12 13 21 22 23
    printf '%s: begin\n' a b
    $work a 1
    $work b 2
  } | "$PROGRAM" crowded > out

  passing '' > script
  try 'passing' 't: commit -> ok' < script
  for first in 'merge 13 12' 'delete 13'; do
    queueing "$first" 'merge 23 50' > script
    try "queueing between $first and a merge" '50 -> waits for b' < script
  done

  # Here the waits go further, so there has to be a search. It visits each waiter who holds a plan.
  [ $work != awaited_by_holders ] || continue
  passing 'w: describe 1 W' > script
  try 'passing, with a blocker who waits' 't: commit -> ok' < script
  queueing 'merge 13 12' 'renumber 23 51' > script
  try 'queueing for a renumber' '50 -> waits for b' < script
  waiting_often > script
  try 'waiting often' '13 -> waits for t' < script
done

exit $status
