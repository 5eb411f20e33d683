#!/bin/sh
# A week of readings is damaged and repaired, in many segments and in one. Every reading has to come
# back unchanged, or else be listed as damaged.
. "$(dirname "$0")/common.sh"

# From reading 8,192 on, each record takes 40 bytes.
awk 'BEGIN { for (i = 0; i < 604800; i++) printf "%d wave=%022d\n", 1799280000 + i, i }' > week

expect_the_rest() {
  readings_not_lost "$1" week > expected
  spool list "$1" | cmp - expected
  spool status "$1" | grep -qx "lost $2"
}

# Every segment loses the size of its first record.
spool init many --capacity 30000000
spool add many week > /dev/null
count=$(ls many | grep -c seg)
for segment in many/*.seg; do printf x | dd of="$segment" conv=notrunc 2> err; done
spool repair many > /dev/null
expect_the_rest many "$count"

# 8 MB of noise covers 199,999 records, and parts of two more.
spool init one --capacity 30000000 --segment-size 30000000
spool add one week > /dev/null
awk 'BEGIN {
  for (x = i = 1; i <= 8000000; i++) printf "%c", (x = x * 16807 % 2147483647) % 255 + 1
}' > noise
dd if=noise of=one/00000001.seg bs=1000000 seek=1 conv=notrunc 2> err
spool repair one > /dev/null
expect_the_rest one 200001

# Every other reading is acknowledged, which compacts nothing. Then noise covers half of that log, so
# the readings of just those entries are held again.
spool init logged --capacity 30000000 --segment-size 30000000
spool add logged week > /dev/null
seq 20000 2 604800 | spool ack logged --unchecked > /dev/null
dd if=noise of=logged/00000000.ack bs=21000 seek=100 count=150 conv=notrunc 2> err
[ -z "$(timeout 30 "$PROGRAM" repair logged || echo failed)" ]
awk 'NR < 20000 || NR % 2 || (NR >= 220000 && NR < 520000) { print NR, $0 }' week > expected
spool list logged | cmp - expected
