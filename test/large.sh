#!/bin/sh
# Runs a large ensemble, and a member whose output is far larger than a pipe, with and without
# an outlook, and from one folder and from many.
set -eu
. "$(dirname "$0")/helpers.sh"
build_router

# A closed tank that rises a millimetre for each m3 that comes in.
printf '0 0\n1000 1000000\n' > tank
printf '0 0\n1000 0\n' > closed

# Member N peaks at N millimetres, and the long one at 499.999 m. Each is still rising at its end.
mkdir members
for n in $(seq 999); do printf '1 2\n%d\n%d\n' "$n" "$n" > "members/$n"; done
{ echo 1 500000; yes 1 | head -n 500000; } > members/long

expect_exit 0 "$PROGRAM" --router ./levelpool --storage tank --outflow closed \
  --start-level 0 --crest 0.75 --jobs 64 members
expect_text out 'long     499.999  spill'
expect_text out 'Spill odds: 25.0% (250 of 1000 completed members)'
test "$(awk '$1 ~ /^[0-9]+$/ && $2 == sprintf("%.3f", $1 / 1000)' out | wc -l)" = 999
test "$(grep -c '^warn: completed .* router="[^\]* still rising at the end"$' err)" = 1000

# An outlook for every hour that's allowed. One argument can't hold them all.
mv out report
hours=$(for from in $(seq 0 10000 90000); do echo --hours "$(seq -s , "$from" $((from + 10000)))"; done)
expect_exit 0 "$PROGRAM" --router ./levelpool --storage tank --outflow closed \
  --start-level 0 --crest 0.75 --jobs 64 --levels 400 $hours members
head -n "$(wc -l < report)" out | diff report -
test "$(grep -c '% to ' out)" = 200004
expect_text out '    0.750     end  250 of 1000  25.0%  25.0% to 25.0%'
expect_text out '  400.000     111    0 of 1000   0.0%  0.0% to 99.9%'
expect_text out '  400.000     112    1 of 1000   0.1%  0.1% to 100.0%'
expect_text out 'Earliest above 400.000 m: long, after 111:06:41'

# With a folder for each member, in the opposite order, the summary and the outlook's table stay.
totals() { sed -n '/^Crest:/,/^Earliest/p' out | grep -v '^Earliest'; }
totals > expected
folders=$(ls -r members | sed 's|^|each/|')
mkdir each $folders
for folder in $folders; do mv "members/${folder#each/}" "$folder/m"; done
expect_exit 0 "$PROGRAM" --router ./levelpool --storage tank --outflow closed \
  --start-level 0 --crest 0.75 --jobs 64 --levels 400 $hours $folders
totals | diff expected -
sed -n '2,1001s|/m .*||p' out > order
expect_all order $folders
expect_text out 'Earliest above 400.000 m: each/long/m, after 111:06:41'

# Long lists mustn't slow the reading down enough to time a run out, even if its times run backward.
mkdir backward
echo 'cat "$2"' > replay
awk 'BEGIN { for (n = 1000000; n > 0; n--) print n * 360, 1; print "END 1000000" }' > backward/m
expect_exit 0 "$PROGRAM" --router sh --storage replay --outflow closed \
  --start-level 0 --crest 0.75 --timeout 20s $hours backward
expect_text out 'Earliest above 0.750 m: m, after 0:06:00'
