#!/bin/sh
# A week of readings, one each second, goes into a spool that thins and has room for a tenth of
# them. No hole may be wide, and every reading has to end up on shore or else in a loss record.
set -eu
export LC_ALL=C

spool() { "$PROGRAM" "$@"; }

capacity=2400000

awk 'BEGIN {
  for (i = 0; i < 604820; i++)
    printf "%d%s wave=%.2f wind=%d temp=%.1f\n", 1799280000 + i, i % 9973 ? "" : "!",
      i % 700 / 100, i % 41, 8 + i % 50 / 10
}' > storm

spool init buoy --capacity $capacity --when-full thin
head -n 604800 storm | timeout 30 "$PROGRAM" add buoy > /dev/null
tail -n 20 storm | while read -r line; do
  echo "$line" | spool add buoy > /dev/null
  [ "$(cat buoy/*.seg | wc -c)" -le $capacity ]
done

spool status buoy | tail -n 1 > hole

for _ in $(seq 10); do
  spool batch buoy --bytes 300000 > sent
  spool decode sent >> shore
  spool receipt sent | spool ack buoy > /dev/null
done

spool status buoy | grep -qx "used 0 of $capacity bytes in 0 segments"
spool status buoy | tail -n 1 | cmp - hole

# One such storm takes far less than the room that README.md says to allow.
[ "$(cat buoy/*.loss buoy/*.ack | wc -c)" -le $((80 * $(wc -l < shore))) ]

spool losses buoy > losses
awk 'NR == FNR { n = split($1, ends, "-"); for (id = ends[1]; id <= ends[n]; id++) lost[id]; next }
  !(FNR in lost) { print FNR, $0 }' losses storm > expected
sort -n shore | cmp - expected
[ "$(grep -c '!' shore)" = "$(grep -c '!' storm)" ]

# The widest hole is the widest gap in what the shore got, and is under twice an even spacing.
awk '{ time = $2 + 0 } NR > 1 && time - last > to - from { from = last; to = time } { last = time }
  END { printf "widest hole from %d to %d\n", from, to; exit to - from >= 20 }' expected > gap
cmp gap hole
