#!/bin/sh
# Kills the built program, $PROGRAM, again and again as sign-ups pour in. After each kill, every
# sign-up that it had reported must still block a delete, and nobody may be missing in between.
set -eu

echo 'create 7 Dental' | "$PROGRAM" db > /dev/null
mkfifo input
holders=0

for round in 1 2 3 4 5 6; do
  # The input never ends by itself, so the kill always comes in the middle of the work.
  awk -v round="$round" 'BEGIN {
    for (n = 0; ; n++) {
      id = round "-" n
      print "t" id ": begin\nt" id ": signup p" id " 7"
      if (n % 50 == 0) print "describe 7 Dental " id
    }
  }' > input &
  feeder=$!
  : > out
  "$PROGRAM" db < input >> out &
  victim=$!
  while [ "$(wc -l < out)" -lt $((round * 7000)) ] && kill -0 "$victim"; do sleep 0.01; done
  kill -9 "$victim"
  kill "$feeder" 2> /dev/null || true
  wait 2> /dev/null || true

  reported=$(grep -c 'signup .* -> ok$' out)
  echo 'inspect 7' | "$PROGRAM" db > state
  kept=$(grep -c "^  t$round-.* key-share" state)
  [ "$kept" -ge "$reported" ] || { echo "round $round: $reported reported, $kept kept"; exit 1; }
  grep -q "^  t$round-$((kept - 1)) " state || { echo "round $round: there's a gap"; exit 1; }

  holders=$((holders + kept))
  [ "$(grep -c ' key-share$' state)" = "$holders" ] || { echo "an earlier lock was lost"; exit 1; }
done

echo 'delete 7' | "$PROGRAM" db | grep -q "waits for t1-0, .* and $((holders - 5)) more"
