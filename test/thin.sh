#!/bin/sh
# A week of readings, one each second, goes into a spool that thins and has room for a tenth of
# them. No hole may be wide, and every reading has to end up on shore or else in a loss record.
. "$(dirname "$0")/common.sh"

capacity=2400000

storm_readings $((week_seconds + 20)) > storm

spool init buoy --capacity $capacity --when-full thin
head -n $week_seconds storm | timeout 30 "$PROGRAM" add buoy > /dev/null
tail -n 20 storm | while read -r line; do
  echo "$line" | spool add buoy > /dev/null
  [ "$(cat buoy/*.seg | wc -c)" -le $capacity ]
done

spool status buoy | tail -n 1 > hole

for _ in $(seq 10); do
  spool batch buoy --bytes 300000 > sent
  spool decode sent >> shore
  spool receipt sent | spool ack buoy > /dev/null
done

spool status buoy | grep -qx "used 0 of $capacity bytes in 0 segments"
spool status buoy | tail -n 1 | cmp - hole

# This storm's logs take about 42 bytes for each reading that was kept. The limit of 80 is only this
# test's, to catch logs that grow. It's far tighter than the room that a user is told to allow.
[ "$(cat buoy/*.loss buoy/*.ack | wc -c)" -le $((80 * $(wc -l < shore))) ]

readings_not_lost buoy storm > expected
sort -n shore | cmp - expected
[ "$(grep -c '!' shore)" = "$(grep -c '!' storm)" ]

# The widest hole is the widest gap in what the shore got, and is under twice an even spacing.
awk '{ time = $2 + 0 } NR > 1 && time - last > to - from { from = last; to = time } { last = time }
  END { printf "widest hole from %d to %d\n", from, to; exit to - from >= 20 }' expected > gap
cmp gap hole
