#!/bin/sh
# Scans parts with the built program, from many processes at once.
set -eu

for number in $(seq 40); do
  "$PROGRAM" scan "SN-$number" HD-4T E12 2026-06-01 > /dev/null &
done
wait

# This fails if any of the scans was lost.
"$PROGRAM" remove $(seq -f 'SN-%g' 40) > /dev/null
