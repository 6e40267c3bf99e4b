#!/bin/sh
# Has people sign up around two staff transactions that are waiting to merge, in the built program,
# $PROGRAM. A run takes about a second, but minutes if each sign-up goes through the staff's work.
set -eu
ulimit -t 15  # seconds of CPU time for each run
. "$(dirname "$0")/crowd_helpers.sh"

repeat 9 'create {M} P' | "$PROGRAM" crowded > out

{
  repeat 50000 'signup m{N} 1' 'signup n{N} 4'
  printf '%s\n' 'signup wu 2' 'signup wu 5' 'w: begin' 'w: signup wu 3' 'w: signup wu 6' \
    'a: begin' 'a: merge 1 3' 'a: merge 2 3' 'b: begin' 'b: merge 4 6' 'b: merge 5 6'
  repeat 25000 't: begin' 't: signup p{N} 2' 't: commit' 't: begin' 't: signup q{N} 5' 't: commit'
} | check 'sign-ups that pass two waiting merges in turn' 50000 't: commit -> ok'

{
  repeat 50000 'signup m{N} 1'
  repeat 20000 't{N}: begin' 't{N}: signup p{N} 3'
  printf '%s\n' 'k: begin' 'k: signup kim 5' 'a: begin' 'a: merge 1 2' 'a: merge 3 2' \
    'b: begin' 'b: create 50 P' 'b: merge 5 50'
  repeat 20000 't{N}: signup p{N} 50'
} | check "one merge's blockers that start to wait for another" 20000 '50 -> waits for b'
