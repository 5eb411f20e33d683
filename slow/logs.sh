#!/bin/sh
# Three buoys whose logs grow in different ways, and have to stay in the room that README.md allows.
# It takes two minutes. Run it in an empty folder, with the built program's path in PROGRAM.
. "$(dirname "$0")/../test/common.sh"

# Takes the spool, the size of an entry, and the most readings that it has held.
expect_room() {
  size=$(cat "$1"/*.ack "$1"/*.loss 2> err | wc -c)
  room=$(spool status "$1" | awk -v entry="$2" -v held="$3" '
    function min(a, b) { return a < b ? a : b }
    { count[$1] = $2 }
    END {
      ranges = held + min(count["acknowledged"], count["lost"]) + 1
      print min(2 * entry * count["added"], 65536 + 5 * entry * ranges)
    }')
  [ "$size" -le "$room" ] || { echo "$1: the logs take $size bytes, against $room"; exit 1; }
}

contact() { spool batch "$1" --bytes "$2" | spool receipt | spool ack "$1" > /dev/null; }

payload=$(printf '%027d' 0)

# A log can reach the segment size, however small the spool.
spool init small --capacity 4000 --when-full thin
for minute in $(seq 2880); do
  echo "$((1700000000 + 60 * minute)) $payload" | spool add small > /dev/null
done
expect_room small 19 103

# Times in nanoseconds make larger entries.
spool init fine --capacity 6000000 --when-full thin
for start in $(seq 1700000000 3600 1700604799); do
  seq -f "%.0f000000000 ${payload#0000}" "$start" $((start + 3599)) | spool add fine > /dev/null
done
for _ in $(seq 16); do contact fine 400000; done
spool status fine | grep -q '^held 0 '
expect_room fine 29 150025

# Under oldest too, the logs keep growing while the link is slower than the sensor.
spool init slow --capacity 100000
for start in $(seq 1700000000 3600 $((1700000000 + 180 * 86400 - 1))); do
  seq -f "%.0f $payload" "$start" 60 $((start + 3599)) | spool add slow > /dev/null
  contact slow 340
done
expect_room slow 21 2500
