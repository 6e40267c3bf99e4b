#!/bin/sh
# Kills the built program, $PROGRAM, among commits, rollbacks, renumbers, merges and woken waiters.
# After each kill, the database must match a twin that ran the same first lines and was never killed,
# and those must include every line that was reported. The next round goes on from there.
set -eu

fail() { echo "round $round: $1"; exit 1; }

# Each turn of the script leaves one more plan. A and B are its plan numbers, and @0 to @9 count
# from its first transaction.
cat > turn <<'END'
@0: create A Dentl -> ok
ann: begin -> ok
ann: signup ann A -> ok
bob: begin -> ok
bob: signup bob A -> ok
staff: begin -> ok
staff: describe A Dental -> ok
staff: renumber A B -> waits for ann, bob
ann: rollback -> ok
bob: rollback -> ok
staff: renumber A B -> after waiting, ok
@4: signup cy B -> waits for staff
@5: signup cy A -> waits for staff
staff: commit -> ok
@4: signup cy B -> after waiting, ok
@5: signup cy A -> after waiting, refused: there's no plan A
ann: begin -> ok
ann: cancel cy B -> ok
ann: signup ann B -> ok
@7: delete B -> waits for ann
ann: commit -> ok
@7: delete B -> after waiting, refused: plan B has 1 sign-up
bob: begin -> ok
bob: signup bob B -> ok
@9: close B -> ok
staff: begin -> ok
staff: create A Plus -> ok
staff: signup ann A -> ok
staff: merge B A -> waits for bob
bob: commit -> ok
staff: merge B A -> after waiting, ok, 1 sign-up moved, 1 duplicate dropped
staff: commit -> ok
END
turn_size=$(grep -vc 'after waiting' turn)

# Prints the output that's expected after the first $1 statements. It never ends by itself.
transcript() {
  awk -v skipped="$1" -v size="$turn_size" '{ lines[NR] = $0 } END {
    for (turn = int(skipped / size); ; turn++) {
      statement = turn * size
      for (at = 1; at <= NR; at++) {
        line = lines[at]
        if (line !~ /after waiting/) statement++
        gsub(/A/, 2 * turn, line)
        gsub(/B/, 2 * turn + 1, line)
        sub(/^@./, "@" (11 * turn + substr(line, 2, 1)), line)
        if (statement > skipped) print line
      }
    }
  }' turn 2> /dev/null
}

statements() {
  transcript "$1" | sed '/after waiting/d; s/ -> .*//; s/^@[0-9]*: //' 2> /dev/null
}

# Some of these statements are refused, which is exit code 1.
run() { "$PROGRAM" "$1" || [ $? = 1 ]; }

state() {
  printf '%s\n' plans 'ann: plans' 'staff: plans' transactions blockers groups \
    "inspect $((2 * turn))" "inspect $((2 * turn + 1))" \
    "signups $((2 * turn))" "signups $((2 * turn + 1))" | run "$1"
}

# Has the twin run the script up to statement $1.
advance_twin() {
  statements "$saved" | head -n $(($1 - saved)) | run twin > /dev/null
  saved=$1
}

mkfifo input
saved=0

for round in $(seq 20); do
  statements "$saved" > input &
  : > out
  "$PROGRAM" db < input >> out &
  victim=$!
  while [ "$(wc -l < out)" -lt $((round * 100)) ] && kill -0 "$victim"; do sleep 0.002; done
  kill -9 "$victim"
  wait 2> /dev/null || true

  # The kill may have cut the last line short.
  printed=$(wc -l < out)
  head -n "$printed" out > reported
  transcript "$saved" | head -n "$printed" | diff - reported || fail 'the output is wrong'
  advance_twin $((saved + $(grep -vc 'after waiting' reported)))

  # More may have been saved than was reported. The number of plans says which turn that reached.
  turn=$(($(echo plans | run db | wc -l) - 2))
  if [ "$saved" -lt $((turn * turn_size)) ]; then advance_twin $((turn * turn_size)); fi
  state db > recovered
  until state twin | cmp -s - recovered; do
    [ "$saved" -lt $(((turn + 1) * turn_size)) ] || fail 'a statement was lost, or half done'
    advance_twin $((saved + 1))
  done
done
