#!/bin/sh
# Pipes the built program, $PROGRAM, into itself on one folder. No run may keep the folder from
# another while it waits, for its input or for someone to read its output.
set -eu

fail() { echo "$1"; exit 1; }
run() { timeout 20 "$PROGRAM" db; }

# A list of these is more than any pipe holds.
enroll() { seq -f 'signup a-person-with-a-long-name-%g 7' 50000 | run > /dev/null; }
cancels() { echo 'signups 7' | run | awk 'NR > 1 { print "cancel", $1, 7 }'; }

expect_signups() {
  echo plans | run | grep -q "^  7  $1 sign-ups" || fail "$2"
}

echo 'create 7 Dental' | run > /dev/null

enroll
cancels | (sleep 0.3; run) > out || fail 'the second run hung, when it started last'
expect_signups 0 'cancels were lost, when the second run started last'

enroll
{ echo 'staff: begin'; sleep 0.3; cancels | sed 's/^/staff: /'; echo 'staff: commit'; } | run > out
expect_signups 0 'a run hung, when the second one started first'

# The first run is stuck on its output until the loop has started another.
enroll
echo 'signups 7' | run | {
  read -r _
  read -r person
  echo "cancel $person 7" | run > out || fail 'a run waited for one whose output was unread'
  [ "$(wc -l)" = 49999 ] || fail 'the list was cut short'
}
expect_signups 49,999 'a cancel was lost'
