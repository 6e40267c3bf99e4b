#!/bin/sh
# Tests the output and exit codes of the built program, $PROGRAM. It runs in an empty folder.
set -eu

# Runs a command, saves what it prints in the files out and err, and checks its exit code.
expect_exit() {
  expected_code=$1
  shift
  code=0
  "$@" > out 2> err || code=$?
  if [ "$code" != "$expected_code" ]; then
    echo "$*: expected exit code $expected_code, but got $code: $(cat err)"
    exit 1
  fi
}

expect_text() {
  grep -qF -- "$2" "$1" || { echo "expected '$2' in $1, but got: $(cat "$1")"; exit 1; }
}

printf 'create 7 Dental\nann: begin\nann: signup ann 7\ndelete 7\n' > script
expect_exit 0 "$PROGRAM" db script
expect_text out 'delete 7 -> waits for ann'

echo 'ann: commit' | expect_exit 1 "$PROGRAM" db
expect_text out 'delete 7 -> after waiting, refused: plan 7 has 1 sign-up'

# A last line needs its newline, except in an ordinary file that's named as the script.
expect_cut_short() {
  expect_exit 2 "$PROGRAM" db "$@"
  expect_text err 'holdplan: line 2: the line has no newline'
}

printf 'plans\ncreate 8 Vision' > unfinished
cat unfinished | expect_cut_short
cat unfinished | expect_cut_short /dev/stdin
expect_cut_short < unfinished
mkfifo pipe
timeout 20 cp unfinished pipe &
expect_cut_short pipe
wait

ln -s unfinished link
expect_exit 0 "$PROGRAM" db link
expect_text out 'create 8 Vision -> ok'

# A run that can't say what it drops leaves that to the next.
size=$(($(wc -c < db/database)))
printf torn >> db/database
expect_exit 3 sh -c '"$0" db < /dev/null 2> /dev/full' "$PROGRAM"
expect_exit 0 "$PROGRAM" db < /dev/null
expect_text err "end of the log, from byte $size to byte $((size + 4))"

expect_exit 2 "$PROGRAM" db missing
expect_text err 'no such file or folder'

expect_exit 3 "$PROGRAM" script script

expect_exit 0 "$PROGRAM" --help
expect_text out usage
