#!/bin/sh
# Runs the built program, $PROGRAM, with the most offices that `random` allows, and a script with
# more. Without --thorough, the build isn't optimized and this takes most of a minute.
set -eu

"$PROGRAM" random --crashes 0 --offices 100000 --corrections 1 > out
tail -n 1 out | grep -qF 'with 1 of 1' || { tail -n 1 out; exit 1; }

awk 'BEGIN { printf "offices"; for (n = 0; n <= 100000; n++) printf " %d", n }' > script
"$PROGRAM" play script > out
grep -qF 'with 0 of 0' out || { cat out; exit 1; }
