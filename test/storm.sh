#!/bin/sh
# A week of readings, one each second, overflows the spool, which is then drained over a link that
# drops. Every reading has to end up on shore, once and unchanged, or else in a loss record.
. "$(dirname "$0")/common.sh"

capacity=20000000
allowance=3000000

storm_readings $week_seconds > week

spool init buoy --capacity $capacity
split -l 86400 week day.
for day in day.*; do
  spool add buoy "$day" > /dev/null
  [ "$(cat buoy/*.seg | wc -c)" -le $capacity ]
done

for _ in $(seq 10); do
  spool batch buoy --bytes $allowance > sent
  [ "$(wc -c < sent)" -le $allowance ]
  head -c 2500000 sent > arrived

  # These exit with 1 if the cut is inside a reading.
  spool decode arrived >> shore 2> err || [ $? = 1 ]
  spool receipt arrived > receipt 2> err || [ $? = 1 ]
  spool ack buoy receipt > /dev/null
done

spool status buoy | grep -qx "used 0 of $capacity bytes in 0 segments"
[ "$(cat buoy/* | wc -c)" -le 100000 ]

readings_not_lost buoy week > expected
sort -n shore | cmp - expected
[ "$(grep -c '!' shore)" = "$(grep -c '!' week)" ]
