#!/bin/sh
# Runs 1,001 towers through the built program, with a failed relay in every group.
set -eu

awk 'BEGIN {
  print "towers hq core"
  print "link hq core 1Mbit 5ms"
  for (g = 0; g < 27; g++) {
    group = "group hub" g
    print "towers hub" g
    print "link core hub" g " 100Mbit 2ms"
    for (m = 0; m < 36; m++) {
      name = "t" g "-" m
      print "towers " name
      print "link hub" g " " name " 10Mbit 1ms"
      group = group " " name
    }
    print group
    print "at 5s crash hub" g
  }
  print "run 60s"
  print "election 30s"
  print "at 1s load 2000 every 20ms"
}' > large.txt

"$PROGRAM" large.txt > out
head -15 out
grep -q '^1,001 towers, majority 501, 2,000 changes' out
grep -Eq '^changes committed +2,000 ' out
grep -Eq '^towers that have them all +974 ' out
grep -Eq '^relays bypassed +27 ' out

# No link is ever more than fully busy.
awk '$2 == ">" && ($6 + 0 > 100 || $8 + 0 > 100) { print; bad = 1 } END { exit bad }' out

# Relays that reply once still get every change through, with a slow member in every group as well.
awk '{ print } $1 == "group" { print "at 0s slow " $3 " 300ms" } END { print "relay-replies one" }' large.txt > once.txt
"$PROGRAM" once.txt > out
grep -Eq '^changes committed +2,000 ' out
