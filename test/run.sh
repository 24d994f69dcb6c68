#!/bin/sh
# Tries the built program, $PROGRAM, on a real pipe and on output that can't be written.
set -eu

printf 'read down\nface 1 1 1 1\nface 2 1 -1 -1\nface 3 -1 1 -1\nface 4 -1 -1 1\n' > d4.die

# A d4 that isn't turned at all is balanced on an edge.
echo '0 0 0' | "$PROGRAM" d4.die - --tilt-limit 5 --euler zyx > report
grep -qxF '  line 1: 54.736 degrees from face 2' report

if [ -w /dev/full ]; then
  code=0
  echo '0 0 0' | "$PROGRAM" d4.die - --tilt-limit 5 --euler zyx > /dev/full 2> errors || code=$?
  [ "$code" = 3 ]
  grep -qF 'the report is incomplete' errors
fi

# A reader that stops early ends the program quietly, and not with a code that means a whole report.
awk 'BEGIN { for (i = 0; i < 100000; i++) print "0 0 0" }' > log
{
  code=0
  "$PROGRAM" d4.die log --tilt-limit 5 --euler zyx 2> errors || code=$?
  echo "$code" > code
} | head -n 1 > report
[ "$(cat report)" = 'Rolls: 100000' ]
[ "$(cat code)" = 141 ]
[ ! -s errors ]
