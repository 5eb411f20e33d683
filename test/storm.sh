#!/bin/sh
# A week of readings, one each second, overflows the spool, which is then drained over a link that
# drops. Every reading has to end up on shore, once and unchanged, or else in a loss record.
set -eu
export LC_ALL=C

spool() { "$PROGRAM" "$@"; }

capacity=20000000
allowance=3000000

awk 'BEGIN {
  for (i = 0; i < 604800; i++)
    printf "%d%s wave=%.2f wind=%d temp=%.1f\n", 1799280000 + i, i % 9973 ? "" : "!",
      i % 700 / 100, i % 41, 8 + i % 50 / 10
}' > week

spool init buoy --capacity $capacity
split -l 86400 week day.
for day in day.*; do
  spool add buoy "$day" > /dev/null
  [ "$(cat buoy/*.seg | wc -c)" -le $capacity ]
done

for _ in $(seq 10); do
  spool batch buoy --bytes $allowance > sent
  [ "$(wc -c < sent)" -le $allowance ]
  head -c 2500000 sent > arrived

  # These exit with 1 if the cut is inside a reading.
  spool decode arrived >> shore 2> err || [ $? = 1 ]
  spool receipt arrived > receipt 2> err || [ $? = 1 ]
  spool ack buoy receipt > /dev/null
done

spool status buoy | grep -qx "used 0 of $capacity bytes in 0 segments"
[ "$(cat buoy/* | wc -c)" -le 100000 ]

spool losses buoy > losses
[ -s losses ]
awk 'NR == FNR { n = split($1, ends, "-"); for (id = ends[1]; id <= ends[n]; id++) lost[id]; next }
  !(FNR in lost) { print FNR, $0 }' losses week > expected
sort -n shore | cmp - expected
[ "$(grep -c '!' shore)" = "$(grep -c '!' week)" ]
