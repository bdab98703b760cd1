#!/bin/sh
# Runs a large ensemble, and a member whose output is far larger than a pipe.
set -eu
. "$(dirname "$0")/helpers.sh"
build_router

# A closed tank that rises a millimetre for each m3 that comes in.
printf '0 0\n1000 1000000\n' > tank
printf '0 0\n1000 0\n' > closed

# Member N peaks at N millimetres, and the long one at 499.999 m.
mkdir members
for n in $(seq 999); do printf '1 2\n%d\n%d\n' "$n" "$n" > "members/$n"; done
{ echo 1 500000; yes 1 | head -n 500000; } > members/long

expect_exit 0 "$PROGRAM" --router ./levelpool --storage tank --outflow closed \
  --start-level 0 --crest 0.75 --jobs 64 members
expect_text out 'long     499.999  spill'
expect_text out 'Spill odds: 25.0% (250 of 1000 completed members)'
test "$(awk '$1 ~ /^[0-9]+$/ && $2 == sprintf("%.3f", $1 / 1000)' out | wc -l)" = 999
test "$(grep -c 'info: completed' err)" = 1000
