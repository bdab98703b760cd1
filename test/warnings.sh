#!/bin/sh
# Checks that the real router's warnings reach the report, on mistakes made with the example.
set -eu
. "$(dirname "$0")/helpers.sh"
set_up_example

# With the tables swapped, every member looks dry, so the report has to show the router's warnings.
expect_exit 0 forecast --storage outflow.txt --outflow storage.txt members
test "$(grep -c '  dry, with a warning$' out)" = 5
expect_text out 'Warnings: 5 of 5 completed members (see the log)'

# On a reservoir that starts empty, they go unnoticed, as README.md says.
expect_exit 0 forecast --storage outflow.txt --outflow storage.txt --start-level 90 members
test "$(grep -c '  dry$' out)" = 5

# With just their first six flows, the floods are still rising, so none is plain dry.
mkdir early
for member in $(ls members); do
  { echo 10800 6; sed -n 3,8p "members/$member"; } > "early/$member"
done
expect_exit 0 forecast early
expect_text out 'm5.txt   104.315  dry, with a warning'
expect_text out 'Spill odds: 0.0% (0 of 5 completed members)'
expect_text out 'Warnings: 5 of 5 completed members (see the log)'
test "$(grep -c 'router="levelpool: warning: the level is still rising at the end"$' err)" = 5

# A dry spell before each flood draws the level below 102 m. A storage table that begins there makes
# up water, so every member is marked.
mkdir spell
for member in $(ls members); do
  { echo 10800 61; yes 5 | head -n 40; tail -n 21 "members/$member"; } > "spell/$member"
done
expect_exit 0 forecast spell
expect_text out 'm2.txt   102.447  dry'
expect_text out 'Spill odds: 40.0% (2 of 5 completed members)'
test "$(grep -c warning out)" = 0
awk '$1 + 0 >= 102' storage.txt > short
expect_exit 0 forecast --storage short spell
expect_text out 'm2.txt   105.202  spill, with a warning'
expect_text out 'Spill odds: 80.0% (4 of 5 completed members)'
expect_text out 'Warnings: 5 of 5 completed members (see the log)'
test "$(grep -c 'router="levelpool: warning: the level fell below [^\]* first row"$' err)" = 5
