#!/bin/sh
# Tries the built program, $PROGRAM, on real files and pipes. It runs in an empty folder.
set -eu

spool() { "$PROGRAM" "$@"; }

spool --help | grep -q usage
spool decode < /dev/null
