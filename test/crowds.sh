#!/bin/sh
# Has 100,000 sign-ups wait in the built program, $PROGRAM, while as many others go ahead. That takes
# about a second, but minutes if each statement looks at the whole crowd.
set -eu
ulimit -t 30

awk 'BEGIN {
  print "create 1 Dental\ncreate 2 Vision\nstaff: begin\nstaff: renumber 1 10"
  for (n = 0; n < 100000; n++) {
    print "w" n ": begin\nw" n ": signup w" n " 10"
    print "t" n ": begin\nt" n ": signup t" n " 2\nt" n ": commit"
  }
  print "staff: commit"
}' | "$PROGRAM" db > out
[ "$(grep -c 'after waiting, ok$' out)" = 100000 ]
