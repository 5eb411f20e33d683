# What the scripts share. It has no #! line, so it isn't run as a test.
set -eu
export LC_ALL=C

spool() { "$PROGRAM" "$@"; }

week_seconds=604800

# Prints this many readings, one each second, with an extreme about every three hours.
storm_readings() {
  awk -v count="$1" 'BEGIN {
    for (i = 0; i < count; i++)
      printf "%d%s wave=%.2f wind=%d temp=%.1f\n", 1799280000 + i, i % 9973 ? "" : "!",
        i % 700 / 100, i % 41, 8 + i % 50 / 10
  }'
}

# Takes a spool, and the file of all that was added to it. Prints the readings that its loss records
# don't name, each after its id. It fails if there are no loss records.
readings_not_lost() {
  spool losses "$1" > losses
  [ -s losses ]
  awk 'NR == FNR { n = split($1, end, "-"); for (id = end[1]; id <= end[n]; id++) lost[id]; next }
    !(FNR in lost) { print FNR, $0 }' losses "$2"
}
