#!/bin/sh
# Changes a long script while the built program, $PROGRAM, waits for its output to be read. However
# the script was given, and whatever becomes of it, the run has to carry out the one that it began.
set -eu

old_script() { echo '# Job 11'; seq -f 'delete %g' 100000 149999; }
new_script() { echo '# Job 12'; seq -f 'close  %g' 200000 "$1"; }

named() { "$PROGRAM" db job; }
redirected() { "$PROGRAM" db < job; }
as_descriptor() { "$PROGRAM" db /dev/fd/3 3< job; }
open_for_writing() { "$PROGRAM" db 0<> job; }
partly_read() { { read -r _; "$PROGRAM" db; } < job; }

overwrite() { new_script 249999 1<> job; }
lengthen() { new_script 299999 > job; }
shorten() { new_script 200009 > job; }

seq -f 'create %g P' 100000 149999 | "$PROGRAM" full > /dev/null
cp -r full db
old_script | "$PROGRAM" db > expected

status=0
for run in named redirected as_descriptor open_for_writing partly_read; do
  for change in overwrite lengthen shorten; do
    cp full/database db
    old_script > job
    { $run || echo "exit $?"; } | { IFS= read -r first; $change; echo "$first"; cat; } > out
    cmp -s expected out || { echo "$run, $change: $(diff expected out | grep -m 1 '^>')"; status=1; }
  done
done

exit $status
