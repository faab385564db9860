#!/bin/sh
# Runs the sample scenarios through the built program.
set -eu
scenarios=$(dirname "$0")/../scenarios

"$PROGRAM" "$scenarios/valley.txt" > out
grep -Eq '^changes committed +2,500 ' out
grep -Eq '^towers that have them all +19 ' out

# Relays leave most of the uplink free, and direct voting fills it.
awk '$1 == "hq" && $2 == ">" { ok = $6 + 0 < 30 && $8 + 0 > 90 } END { exit !ok }' out

"$PROGRAM" --settings < "$scenarios/storm.txt" > out
grep -Eq '^changes committed +5 +5$' out
grep -Eq '^cy +20Mbit$' out

code=0
printf 'towers \377\n' | "$PROGRAM" 2> err || code=$?
test "$code" = 1
grep -q "isn't UTF-8" err

# Both checks against a deadline take about a second on the valley.
(cat "$scenarios/valley.txt"; echo 'deadline 1s') | timeout 30 "$PROGRAM" --capacity --outages 10s > out
grep -Eq '^relayed +292 ' out
grep -Eq '^direct +86 ' out
grep -A1 '^outage ' out | grep -q '^site north '
