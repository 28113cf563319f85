#!/bin/sh
# Runs the built program, $PROGRAM, on large and hostile scenarios.
set -eu

expect_totals() {
  expected=$1
  shift
  "$PROGRAM" "$@" --timeline off > out
  tail -n 1 out | grep -qF -- "$expected" || { echo "$*: got $(tail -n 1 out)"; exit 1; }
}

# With no crashes nothing is turned away, so every correction has to be issued.
expect_totals 'with 50,000 of 50,000' random --crashes 0 --corrections 50000 --span 1000000
expect_totals 'with 1,000 of 1,000' random --crashes 0 --offices 200 --corrections 1000
expect_totals 'with 10 of 10' random --crashes 0 --loss 99 --repeats 99
expect_totals 'with 10 of 10' random --crashes 0 --max-delay 4294967295 --span 72057594037927936

# The largest run that has to work, with nearly every correction on a sheet of its own.
expect_totals 'with 100,000 of 100,000' random --crashes 0 --corrections 100000 --span 100000000

# Each office in turn takes a correction, and crashes before it can hear an answer.
awk 'BEGIN {
  print "offices 0 1 2"
  for (n = 0; n < 20000; n++) {
    print n * 30, n % 3, "submits correction", n
    print n * 30 + 1, n % 3, "crashes"
    print n * 30 + 40, n % 3, "restarts"
  }
}' > script
expect_totals 'with 20,000 of 20,000' play script

# Each of 100,000 corrections replaces the last. They come `gap` ms apart, and those before number
# `taken` go to an office that's down.
replacements() {
  awk -v gap="$1" -v taken="$2" 'BEGIN {
    print "offices down 0 1 2"
    print 0, "down crashes"
    for (n = 1; n <= 100000; n++) {
      print n * gap, (n < taken ? "down" : n % 3), (n == 1 ? "submits" : "replaces #" (n - 1) " with"), n
    }
  }' > script

  expect_totals 'with 100,000 of 100,000' play script
  [ "$(grep -c 'strikes out' out)" = 99999 ] || { echo "$*: wrong number of strikes"; exit 1; }

  "$PROGRAM" play script --edition newest > out
  head -n 1 out | grep -qF ': 100,000 corrections, 1 in force' || { head -n 1 out; exit 1; }
}

replacements 1000 1    # Each gets a sheet of its own.
replacements 0 1       # Nearly all wait for their offices' second sheets.
replacements 1 100000  # The last brings in all the others.

expect_totals 'with 100,000 of 100,000' random --crashes 0 --corrections 100000 --notices 100

# An office that's at work on #1 takes 99,999 more, and then cancels each, starting with the last.
# They're submitted by `verb`, in which %d is the number before their own.
cancels() {
  awk -v verb="$1" 'BEGIN {
    print "offices 0 1 2"
    print 0, 0, "submits first"
    print 0, 0, "submits second"
    for (n = 3; n <= 100000; n++) print 0, 0, sprintf(verb, n - 1), n
    for (n = 100000; n >= 2; n--) print 0, 0, "cancels #" n
  }' > script

  expect_totals '1 sheet in 1 edition, with 1 of 100,000' play script
  [ "$(grep -c '(cancelled)$' out)" = 99999 ] || { echo "$*: wrong number cancelled"; exit 1; }
}

cancels 'submits %d'
cancels 'replaces #%d with'
cancels 'replaces #2 with %d'

# The last of 100,000 replacements brings in all but the first, which is under way, and is submitted
# and cancelled 50,000 times. The others were turned away, and none of them is left waiting.
awk 'BEGIN {
  print "offices down 0 1"
  print 0, "down crashes"
  print 0, 0, "submits 1"
  for (n = 2; n < 100000; n++) print 0, "down replaces #" (n - 1), "with", n
  for (n = 0; n < 50000; n++) {
    print 0, 0, "replaces #99999 with last"
    print 0, 0, "cancels #100000"
  }
}' > script
expect_totals '1 sheet in 1 edition, with 1 of 100,000' play script
[ "$(grep -c '(turned away' out)" = 99998 ] || { echo "wrong number turned away"; exit 1; }

# A is busy until 100,000 ms, and holds up C's withdrawal until then. It comes out once A stops.
awk 'BEGIN {
  print "offices A B C"
  print 11, "C submits hem 30 cm"
  print 20, "C withdraws #1"
  for (n = 0; n <= 100000; n += 2) print n, "A submits fix", n
}' > script
expect_totals 'with 50,003 of 50,003' play script --loss 0 --repeats 0 --max-delay 1
grep -B 1 -F '+ #2 (withdraws #1)' out | grep -qF 'issued by C at 100007 ms' \
  || { echo "the withdrawal didn't come out as A stopped"; exit 1; }
