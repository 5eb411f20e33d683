#!/bin/sh
# A week of readings, one each second, is sent as text: first in one line, and then over a link that
# drops. Every reading has to end up on shore, once and unchanged.
. "$(dirname "$0")/common.sh"

allowance=8000000

storm_readings $week_seconds > week
awk '{ print NR, $0 }' week > expected

spool init buoy --capacity 30000000
spool add buoy week > /dev/null

spool batch buoy --bytes 40000000 --text --out line
{ spool batch buoy --bytes 30000000 | base64 | tr -d '\n'; echo; } | cmp - line
spool decode --text line > decoded
sort -n decoded | cmp - expected

# The link drops at each place in a group of four, and the last line arrives whole.
for cut in $(seq 7000000 7000004); do
  spool batch buoy --bytes $allowance --text > sent
  [ "$(wc -c < sent)" -le $allowance ]
  head -c "$cut" sent > arrived
  if cmp -s sent arrived; then exit_code=0; else exit_code=1; fi

  [ "$(spool decode --text arrived >> shore 2> err && echo 0 || echo $?)" = $exit_code ]
  [ "$(spool receipt --text arrived > receipt 2> err && echo 0 || echo $?)" = $exit_code ]
  spool ack buoy receipt > /dev/null
done

spool batch buoy --bytes $allowance --text > sent
[ ! -s sent ]
sort -n shore | cmp - expected
