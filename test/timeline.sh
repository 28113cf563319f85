#!/bin/sh
# Checks that the built program, $PROGRAM, doesn't take much longer when it prints a timeline.
set -eu

# Prints the milliseconds of processor time that playing the script takes.
cost() (
  "$PROGRAM" play script --timeline "$1" > out || exit
  times > used
  awk -F '[ms ]+' 'NR == 2 { print int(60000 * ($1 + $3) + 1000 * ($2 + $4)) }' used
)

# Thousands of sheets each have 200,000 corrections, which the timeline shows as "#1-200000".
awk 'BEGIN {
  print "offices 0 1 2"
  for (n = 0; n < 200000; n++) print 0, 0, "submits", n
  for (n = 1; n <= 8000; n++) print n * 100, n % 3, "submits", n
}' > script

without=$(cost off)
code=0
for detail in events messages; do
  with=$(cost "$detail")
  if [ "$with" -gt $((5 * without)) ]; then
    echo "--timeline $detail took $with ms, and --timeline off took $without ms"
    code=1
  fi
done
exit "$code"
