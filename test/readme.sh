#!/bin/sh
# Runs README.md's examples as they're written. Each `text` block there is all that's printed by the
# `sh` block before it. model.sh checks the levels behind them.
set -eu
. "$(dirname "$0")/helpers.sh"

# This stands in for the block that builds the programs.
build_router
mkdir -p top/out
mv levelpool top/out
ln -s "$PROGRAM" top/out/spillodds
cp -R "$project/example" top

awk '
  /^```sh$/ { file = "commands." ++block; next }
  /^```text$/ { file = "printed." block; next }
  /^```/ { file = ""; next }
  file { print > file }' "$project/README.md"

# Only the block that builds the programs shows nothing that it prints.
test "$(ls commands.* | wc -l)" = "$(($(ls printed.* | wc -l) + 1))"

for printed in printed.*; do
  expect_exit 0 sh -ec "cd top; . ../commands.${printed#printed.}"
  diff "$printed" out
done
