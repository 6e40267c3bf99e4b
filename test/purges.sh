#!/bin/sh
# Purges 10,000 plans in the built program, $PROGRAM, past as many that have to stay.
set -eu
crowd=10000
. "$(dirname "$0")/crowd_helpers.sh"

# The 1's are empty, the 2's have a member, and the 3's are held, with a delete waiting for each.
{
  repeat $crowd 'create 1{N} Empty' 'close 1{N}'
  repeat $crowd 'create 2{N} Chosen' 'signup p{N} 2{N}' 'close 2{N}'
  repeat $crowd 'create 3{N} Held' 'h{N}: begin' 'h{N}: signup h{N} 3{N}' 'close 3{N}' 'delete 3{N}'
} | "$PROGRAM" crowded > out

ulimit -t 1  # a second of CPU time for the purge, including opening and saving
echo purge | check 'the purge' $crowd ' Empty'
[ "$(head -n 1 out)" = 'purge -> deleted 10,000 plans' ] || { head -n 1 out; exit 1; }

left=$(printf '%s\n' plans blockers | "$PROGRAM" db | grep -- ' -> ' | tr '\n' ';')
[ "$left" = 'plans -> 20,000 plans;blockers -> 10,000 waiting changes;' ] || { echo "$left"; exit 1; }
