#!/bin/sh
# Compares the router's levels and its warning of a long step with model.awk's, on tables of many rows.
set -eu
. "$(dirname "$0")/helpers.sh"
build_router

# agrees CASE STORAGE OUTFLOW INFLOW START_LEVEL: each level is the model's, to the nearest mm,
# and the router warns of a long step exactly when the model has one at the peak.
agrees() {
  expect_exit 0 ./levelpool "$2" "$3" "$4" "$5"
  awk -f "$project/test/model.awk" -v start="$5" "$2" "$3" "$4" > expected 2> long_step
  echo "END $(awk 'END { print NR }' expected)" >> expected
  paste out expected | awk -v name="$1" '
    NF != 4 || $1 != $3 || ($2 - $4) ^ 2 > 0.0005001 ^ 2 {
      print name ": the router and the model differ: " $0
      exit 1
    }'

  cat long_step >> long_steps
  if [ "$(grep -c 'the step is too long' err)" != "$(grep -c 'at the peak' long_step)" ]; then
    echo "$1: a step is too long $(cat long_step), but the router said: $(cat err)"
    exit 1
  fi
}

for member in "$project"/example/members/*; do
  agrees "$member" "$project/example/storage.txt" "$project/example/outflow.txt" "$member" 102
done

# Writes the files storage, outflow and inflow from a seed, and prints a starting level. The tables
# have 2 to 40 rows, at different levels. It draws its own numbers, as rand() varies between awks.
draw() {
  awk -v seed="$1" '
    function between(low, high) {
      seed = seed * 16807 % 2147483647
      return low + seed % (high - low + 1)
    }
    BEGIN {
      bottom = h = between(-20, 100)
      stored = between(0, 1) * 50000
      for (rows = between(2, 40); rows > 0; rows--) {
        printf "%.2f %d\n", h, stored > "storage"
        top = h
        h += between(1, 8) / 4
        stored += between(1000, 900000)
      }

      h = bottom + between(-8, 16) / 4
      released = h > bottom ? 0 : between(0, 20)
      for (rows = between(2, 40); rows > 0; rows--) {
        printf "%.2f %d\n", h, released > "outflow"
        h += between(1, 20) / 10
        if (between(0, 3) > 0) released += between(1, 60)
      }

      flows = between(1, 40)
      print between(1, 7200), flows > "inflow"
      for (most = 10 ^ between(1, 4); flows > 0; flows--) print between(0, most) / 3 > "inflow"
      printf "%.3f\n", bottom + (top - bottom) * between(0, 10) / 10
    }'
}

for seed in $(seq 200); do
  agrees "seed $seed" storage outflow inflow "$(draw "$seed")"
done

# Each kind was drawn.
for kind in 'at the peak' elsewhere never; do expect_text long_steps "$kind"; done
