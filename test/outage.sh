#!/bin/sh
# Runs a long history and then two days without a majority, in which candidates keep asking for promises.
# This takes seconds, or many minutes if each promise costs more as the history grows.
set -eu

cat > outage.txt <<END
towers a b c d e
link a b 1Gbit 1ms
link a c 1Gbit 1ms
at 0s crash d
at 0s crash e
heartbeat 10ms
run 49h
at 1h crash c
at 1h restart a
at 2h change ann fast
at 48h restart c
END

timeout 60 "$PROGRAM" outage.txt > out
grep -Eq '^changes committed +1 +1$' out
