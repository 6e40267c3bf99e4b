#!/bin/sh
# Has a merge of 50,000 members wait for as many others, in each way, in the built program, $PROGRAM.
# A run takes about a second, but minutes if each statement looks at all of the members.
set -eu
ulimit -t 15  # seconds of CPU time for each run
crowd=50000
. "$(dirname "$0")/crowd_helpers.sh"

# The p's are on plan 7, and each w is signing one of them up for plan 8.
{
  printf '%s\n' 'create 7 Dental' 'create 8 Plus' 'create 9 Legal'
  repeat $crowd 'signup p{N} 7' 'w{N}: begin' 'w{N}: signup p{N} 8'
} | "$PROGRAM" crowded > out

expect_merge() { check "$1" 1 "after waiting, ok, $2 sign-ups moved, $3 duplicates dropped"; }

{
  repeat $crowd 'h{N}: begin' 'h{N}: signup h{N} 7'
  echo 'merge 7 8'
  repeat $crowd 'h{R}: commit'
  repeat $crowd 'w{N}: rollback'
} | expect_merge 'holders, and then changes that are rolled back' 100,000 0

{ echo 'merge 7 8'; repeat $crowd 'w{R}: commit'; } | expect_merge 'changes that commit' 0 50,000

{ echo 'merge 7 8'; repeat $crowd 'cancel p{N} 7'; } | expect_merge 'members who leave' 0 0

# Each of these is the only blocker while it's open, and then all of the changes block it again.
{ echo 'merge 7 8'; repeat $crowd 't: begin' 't: cancel p{N} 7' 't: commit'; } \
  | expect_merge 'holders who come and go' 0 0

{
  printf '%s\n' 'signup p0 9' 'merge 9 8'
  repeat $crowd 'signup p{M} 9' 'w{N}: rollback'
} | expect_merge 'members who join, each with a new blocker' 50,001 0

printf '%s\n' 'merge 7 8' blockers | check 'the list of blockers' $crowd 'sign-up for plan 8'

{
  repeat $crowd 'create 1{N} Small' 'signup p{N} 1{N}' 'merge 1{N} 8'
  repeat $crowd 'w{N}: signup w{N} 8' 'w{N}: commit'
} | check 'many merges into one plan' $crowd '1 duplicate dropped'

# A search for a deadlock would visit each of the late ones, who hold a plan and wait for staff. So
# there mustn't be one each time that a holder leaves.
{
  repeat $crowd 'signup q{N} 9'
  printf '%s\n' 'staff: begin' 'staff: merge 9 8' 'staff: merge 7 8'
  repeat $crowd 't: begin' 't: cancel p{N} 7' 't: commit' \
    'late{N}: begin' 'late{N}: signup late{N} 8' 'late{N}: signup late{N} 9'
} | expect_merge 'holders who come and go, while a crowd waits for the merge' 0 0
