#!/bin/sh
# Sends each kind of traffic past a crowd of holders and a crowd of waiters, in the built program,
# $PROGRAM. A run takes a second or two, but minutes if each statement looks at a whole crowd.
set -eu
ulimit -t 30  # seconds of CPU time for each run
crowd=100000
. "$(dirname "$0")/crowd_helpers.sh"

# The h's hold plan 2. Staff wait for them, and the w's wait for staff. Plan 3 is free.
{
  printf '%s\n' 'create 1 Dental' 'create 2 Vision' 'create 3 Legal'
  repeat $crowd 'h{N}: begin' 'h{N}: signup h{N} 2'
  printf '%s\n' 'staff: begin' 'staff: renumber 1 10' 'staff: renumber 2 20'
  repeat $crowd 'w{N}: begin' 'w{N}: signup w{N} 10'
} > script
"$PROGRAM" crowded script > out || { echo 'the crowds took too long to gather'; exit 1; }

repeat $crowd 't{N}: begin' 't{N}: signup t{N} 3' 't{N}: commit' \
  | check 'sign-ups for another plan' $crowd 'commit -> ok'

repeat $crowd 't{N}: begin' 't{N}: signup t{N} 3' 't{N}: signup t{N} 10' \
  | check 'holders that start to wait' $crowd 'waits for staff'

repeat $crowd 'w{N}: rollback' | check 'waiters that give up' $crowd 'rollback -> ok'

repeat $crowd 'h{R}: rollback' | check 'holders that leave, newest first' 1 'after waiting, ok'

repeat $crowd 'h{N}: signup h{N} 10' | check 'deadlocks' $crowd 'staff, who waits for it'

{ repeat $crowd 'cancel h{N} 2'; repeat $crowd 'h{N}: commit'; } \
  | check 'a waiter for each holder' $crowd '2 -> after waiting, ok'

{ repeat $crowd 'describe 1 Teeth'; echo 'staff: rollback'; } \
  | check 'waiters that all go on at once' $crowd 'Teeth -> after waiting, ok'

# Each one overlaps the next, so the group is long though it has just one or two open holders.
{
  printf '%s\n' 't0: begin' 't0: signup t0 3' 'delete 3'
  repeat $((3 * crowd)) 't{M}: begin' 't{M}: signup t{M} 3' 't{N}: commit'
} | check 'sign-ups that pass a waiting delete' $((3 * crowd)) 'commit -> ok'
