#!/bin/sh
# Runs the built program and the real router on the example's members, and on damaged and odd ones.
set -eu
. "$(dirname "$0")/helpers.sh"
set_up_example

expect_exit 0 forecast members
expect_text out 'Spill odds: 80.0% (4 of 5 completed members)'
expect_text out 'Excluded: 0 of 5 members'

# An outlook leaves the log as it was.
sort err > expected_log
expect_exit 0 forecast --levels 107 --hours 22 members
sort err | diff expected_log -

expect_exit 0 forecast --hours 12,24 members
expect_text out '105.000      12  0 of 5   0.0%'
expect_text out '105.000      24  3 of 5  60.0%'

# A link to a folder that's already given adds no members.
expect_exit 0 forecast members earlier
mv out expected
ln -s members latest
expect_exit 0 forecast members latest earlier
diff expected out
expect_text err 'warn: a repeated folder only counts once folder="latest"'

# Each peak is the largest level that the router prints when it's run by hand.
for member in $(ls members); do
  peak=$(./levelpool storage.txt outflow.txt "members/$member" 102 |
    grep -v END | cut -d ' ' -f 2 | sort -n | tail -n 1)
  expect_text out "$member   $peak  "
done

# The wettest hydrograph is cut off before its flood, so it mustn't pass for a dry one.
head -n 5 members/m5.txt > members/m6.txt
expect_exit 1 forecast members
expect_text out 'excluded: failed with exit code 1'
expect_text out 'Spill odds: 80.0% (4 of 5 completed members)'
expect_text out 'Excluded: 1 of 6 members'

# A hydrograph stalls after its flood has passed the crest, so its run is killed. The report says so.
mkdir stalls
mkfifo stalls/m5.txt
exec 3<> stalls/m5.txt
head -n 18 members/m5.txt >&3
expect_exit 1 forecast --timeout 3s stalls
exec 3>&-
expect_text out 'm5.txt   107.297  excluded: timed out, already above the crest'

# A member may have any name, or be a link to a file elsewhere.
mkdir odd
cp members/m1.txt 'odd/-a b; $c'
cp members/m1.txt "odd/$(printf 'caf\351')"
ln -s ../members/m5.txt odd/link
expect_exit 0 forecast odd
expect_text out '(1 of 3 completed members)'

# So may a folder, and its name can't add a line to the report.
odd_folder=$(printf -- '-caf\351\nb')
mv -- odd "$odd_folder"
expect_exit 0 forecast -- "$odd_folder" "$PWD/earlier/"
expect_text out '(2 of 5 completed members)'
expect_text out "$PWD/earlier/m1.txt "
test "$(wc -l < out)" = 10

rm levelpool
expect_exit 2 forecast members
expect_text err "can't run ./levelpool"
