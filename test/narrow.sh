#!/bin/sh
# Runs two hours of narrow links through the built program, in which a round outlasts the election time.
set -eu
scenarios=$(dirname "$0")/../scenarios

(sed -E 's/[0-9]+[kM]bit/4.8kbit/' "$scenarios/valley.txt"; echo 'run 2h') | timeout 60 "$PROGRAM" > out
grep -Eq '^changes committed +2,500 +2,500$' out
grep -Eq '^towers that have them all +19 +19$' out

awk 'BEGIN {
  print "towers t0"
  for (t = 1; t < 45; t++) print "towers t" t "\nlink t" t - 1 " t" t " 9.6kbit 5ms"
  print "at 1s load 200 every 10ms\nrun 2h"
}' | timeout 60 "$PROGRAM" > out
grep -Eq '^changes committed +200 +200$' out
grep -Eq '^towers that have them all +45 +45$' out
