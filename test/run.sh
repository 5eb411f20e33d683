#!/bin/sh
# Tries the built program, $PROGRAM, on real files and pipes. It runs in an empty folder.
. "$(dirname "$0")/common.sh"

expect() {
  [ "$1" = "$2" ] || { echo "expected '$2', but got '$1'"; exit 1; }
}

spool --help | grep -q usage
spool init buoy --capacity 1000000
expect "$(seq -f '%g0 calm' 8 | spool add buoy)" "added 1-8"
expect "$(printf '85! gale\n90 easing\n' | spool add buoy)" "added 9-10"

spool batch buoy --bytes 50 > contact
expect "$(spool decode contact | cut -d' ' -f1 | xargs)" "10 9 5 3"

# The link drops partway through the third reading.
head -c 30 contact > arrived
if spool receipt arrived > receipt 2> err; then echo "a cut batch wasn't reported"; exit 1; fi
expect "$(spool ack buoy receipt)" "acknowledged 9-10"
expect "$(spool batch buoy --bytes 11 | spool decode)" "5 50 calm"

# A payload needn't be text.
printf '100 \000\377\r\n' | spool add buoy > /dev/null
printf '11 100 \000\377\r\n' > expected
spool batch buoy --bytes 11 | spool decode | cmp - expected

# As text, a payload of every byte but the line feed is still one printable line, and comes back.
every_byte=$(seq 0 255 | grep -vx 10 | xargs printf '\\%03o')
spool init modem --capacity 1000
printf "1 $every_byte\r\n" | spool add modem > /dev/null
spool batch modem --bytes 1000 --text > line
{ spool batch modem --bytes 1000 | base64 | tr -d '\n'; echo; } | cmp - line
spool decode --text line > decoded
printf "1 1 $every_byte\r\n" | cmp - decoded

# --out may be a link, but not one into the spool's folder.
ln -s /dev/stdout outward
spool batch buoy --bytes 11 --out outward | spool decode | cmp - expected
ln -s buoy/new inward
expect "$(spool batch buoy --bytes 11 --out inward 2> err || echo $?)" 1
[ ! -e buoy/new ]
