#!/bin/sh
# Overwrites a long script while the built program, $PROGRAM, waits for its output to be read.
set -eu

old_script() { echo '# Job 11'; seq -f 'delete %g' 100000 149999; }

seq -f 'create %g P' 100000 249999 | "$PROGRAM" full > /dev/null
cp -r full db
old_script | "$PROGRAM" db > expected

rm -r db
cp -r full db
old_script > job
"$PROGRAM" db job | {
  IFS= read -r first
  { echo '# Job 12'; seq -f 'close  %g' 200000 249999; } 1<> job
  echo "$first"
  cat
} > out

cmp -s expected out || { diff expected out | grep -m 3 '^>'; exit 1; }
