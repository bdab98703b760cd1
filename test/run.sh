#!/bin/sh
# Runs the built program, $PROGRAM, with the real router on the example ensemble.
set -eu
. "$(dirname "$0")/helpers.sh"
set_up_example

expect_exit 0 forecast members
expect_text out 'Spill odds: 80.0% (4 of 5 completed members)'
expect_text out 'Excluded: 0 of 5 members'

# That's the whole report that README.md shows. model.sh checks the levels behind it.
sed -n '/^    member  peak/,/^    Excluded:/{s/^    //;p;}' "$project/README.md" | diff - out

# So is the outlook, which follows the same report and log.
{ cat out; echo; } > expected
sort err > expected_log
sed -n '/^    level (m)/,/^    Earliest above 107/{s/^    //;p;}' "$project/README.md" >> expected
expect_exit 0 forecast --levels 107 --hours 22 members
diff expected out
sort err | diff expected_log -

expect_exit 0 forecast --hours 12,24 members
expect_text out '105.000      12  0 of 5   0.0%'
expect_text out '105.000      24  3 of 5  60.0%'

# So is the report on two folders.
mkdir example
cp -R members earlier example
expect_exit 0 forecast example/members example/earlier
sed -n '/^    member   *  peak/,/^    Excluded:/{s/^    //;p;}' "$project/README.md" | diff - out

# A link to a folder that's already given adds no members.
mv out expected
ln -s members example/latest
expect_exit 0 forecast example/members example/latest example/earlier
diff expected out
expect_text err 'warn: a repeated folder only counts once folder="example/latest"'

# Each peak is the largest level that the router prints when it's run by hand.
for member in $(ls members); do
  peak=$(./levelpool storage.txt outflow.txt "members/$member" 102 |
    grep -v END | cut -d ' ' -f 2 | sort -n | tail -n 1)
  expect_text out "$member   $peak  "
done

# With the tables swapped, every member looks dry, so the report has to show the router's warnings.
expect_exit 0 forecast --storage outflow.txt --outflow storage.txt members
test "$(grep -c '  dry, with a warning$' out)" = 5
expect_text out 'Warnings: 5 of 5 completed members (see the log)'

# On a reservoir that starts empty, they go unnoticed, as README.md says.
expect_exit 0 forecast --storage outflow.txt --outflow storage.txt --start-level 90 members
test "$(grep -c '  dry$' out)" = 5

# With just their first six flows, the floods are still rising, so none is plain dry.
mkdir early
for member in $(ls members); do
  { echo 10800 6; sed -n 3,8p "members/$member"; } > "early/$member"
done
expect_exit 0 forecast early
expect_text out 'm5.txt   104.315  dry, with a warning'
expect_text out 'Spill odds: 0.0% (0 of 5 completed members)'
expect_text out 'Warnings: 5 of 5 completed members (see the log)'
test "$(grep -c 'router="levelpool: warning: the level is still rising at the end"$' err)" = 5

# A dry spell before each flood draws the level below 102 m. A storage table that begins there makes
# up water, so every member is marked.
mkdir spell
for member in $(ls members); do
  { echo 10800 61; yes 5 | head -n 40; tail -n 21 "members/$member"; } > "spell/$member"
done
expect_exit 0 forecast spell
expect_text out 'm2.txt   102.447  dry'
expect_text out 'Spill odds: 40.0% (2 of 5 completed members)'
test "$(grep -c warning out)" = 0
awk '$1 + 0 >= 102' storage.txt > short
expect_exit 0 forecast --storage short spell
expect_text out 'm2.txt   105.202  spill, with a warning'
expect_text out 'Spill odds: 80.0% (4 of 5 completed members)'
expect_text out 'Warnings: 5 of 5 completed members (see the log)'
test "$(grep -c 'router="levelpool: warning: the level fell below [^\]* first row"$' err)" = 5

# The wettest hydrograph is cut off before its flood, so it mustn't pass for a dry one.
head -n 5 members/m5.txt > members/m6.txt
expect_exit 1 forecast members
expect_text out 'excluded: failed with exit code 1'
expect_text out 'Spill odds: 80.0% (4 of 5 completed members)'
expect_text out 'Excluded: 1 of 6 members'

# A hydrograph stalls after its flood has passed the crest, so its run is killed. The report says so.
mkdir stalls
mkfifo stalls/m5.txt
exec 3<> stalls/m5.txt
head -n 18 members/m5.txt >&3
expect_exit 1 forecast --timeout 3s stalls
exec 3>&-
expect_text out 'm5.txt   107.297  excluded: timed out, already above the crest'

# A member may have any name, or be a link to a file elsewhere.
mkdir odd
cp members/m1.txt 'odd/-a b; $c'
cp members/m1.txt "odd/$(printf 'caf\351')"
ln -s ../members/m5.txt odd/link
expect_exit 0 forecast odd
expect_text out '(1 of 3 completed members)'

# So may a folder, and its name can't add a line to the report.
odd_folder=$(printf -- '-caf\351\nb')
mv -- odd "$odd_folder"
expect_exit 0 forecast -- "$odd_folder" "$PWD/earlier/"
expect_text out '(2 of 5 completed members)'
expect_text out "$PWD/earlier/m1.txt "
test "$(wc -l < out)" = 10

rm levelpool
expect_exit 2 forecast members
expect_text err "can't run ./levelpool"
