#!/bin/sh
# Compares the router's levels and warnings with model.awk's, on tables of many rows.
set -eu
. "$(dirname "$0")/helpers.sh"
build_router

# warns_when CASE WARNING FINDING: the router gave the warning once if the model had that finding,
# and otherwise not at all.
warns_when() {
  if [ "$(grep -c "$2" err)" != "$(grep -cx "$3" findings)" ]; then
    echo "$1: the model found $(cat findings), but the router said: $(cat err)"
    exit 1
  fi
}

# agrees CASE STORAGE OUTFLOW INFLOW START_LEVEL: each level is the model's, to the nearest mm,
# and so are the warnings.
agrees() {
  expect_exit 0 ./levelpool "$2" "$3" "$4" "$5"
  awk -f "$project/test/model.awk" -v start="$5" "$2" "$3" "$4" > expected 2> findings
  echo "END $(awk 'END { print NR }' expected)" >> expected
  paste out expected | awk -v name="$1" '
    NF != 4 || $1 != $3 || ($2 - $4) ^ 2 > 0.0005001 ^ 2 {
      print name ": the router and the model differ: " $0
      exit 1
    }'

  cat findings >> all_findings
  warns_when "$1" 'the step is too long' 'long step: at the peak'
  warns_when "$1" 'the level is still rising at the end' 'last step: rising'
  warns_when "$1" 'the level fell below the storage table' 'first row: made up water'
}

for member in "$project"/example/members/*; do
  agrees "$member" "$project/example/storage.txt" "$project/example/outflow.txt" "$member" 102
done

# The harm would be a false all-clear. Wherever one of the example's floods is cut, once the level
# has begun to rise, the run either has the whole flood's peak or is warned of.
peak() { awk '$1 != "END" && (NR == 1 || $2 > top) { top = $2 } END { print top }' out; }
for member in "$project"/example/members/*; do
  for flows in $(seq 21 -1 1); do
    { echo 10800 "$flows"; sed -n "3,$((flows + 2))p" "$member"; } > inflow
    agrees "$member, cut at $flows" "$project/example/storage.txt" "$project/example/outflow.txt" \
      inflow 102
    if [ "$flows" = 21 ]; then whole=$(peak); fi
    case $(peak) in
      "$whole" | 102.000) ;;
      *) expect_text err warning ;;
    esac
  done
done

# Writes the files storage, outflow and inflow from a seed, and prints a starting level. The tables
# have 2 to 40 rows, at different levels. It draws its own numbers, as rand() varies between awks.
draw() {
  awk -v seed="$1" '
    function between(low, high) {
      seed = seed * 16807 % 2147483647
      return low + seed % (high - low + 1)
    }
    BEGIN {
      bottom = h = between(-20, 100)
      stored = between(0, 1) * 50000
      for (rows = between(2, 40); rows > 0; rows--) {
        printf "%.2f %d\n", h, stored > "storage"
        top = h
        h += between(1, 8) / 4
        stored += between(1000, 900000)
      }

      h = bottom + between(-8, 16) / 4
      released = h > bottom ? 0 : between(0, 20)
      for (rows = between(2, 40); rows > 0; rows--) {
        printf "%.2f %d\n", h, released > "outflow"
        h += between(1, 20) / 10
        if (between(0, 3) > 0) released += between(1, 60)
      }

      flows = between(1, 40)
      print between(1, 7200), flows > "inflow"
      for (most = 10 ^ between(1, 4); flows > 0; flows--) print between(0, most) / 3 > "inflow"
      printf "%.3f\n", bottom + (top - bottom) * between(0, 10) / 10
    }'
}

for seed in $(seq 200); do
  start=$(draw "$seed")
  agrees "seed $seed" storage outflow inflow "$start"

  # The harm would be other levels than the whole table's, with no warning. This leaves out the
  # rows that the starting level doesn't need.
  mv out whole
  awk -v start="$start" '$1 <= start && NR < last { first = NR } { row[NR] = $0 }
    END { for (n = first; n <= NR; n++) print row[n] }' last="$(wc -l < storage)" storage > short
  agrees "seed $seed, with a short table" short outflow inflow "$start"
  cmp -s whole out || expect_text err 'the level fell below the storage table'
done

# Each kind was drawn.
for kind in 'at the peak' elsewhere never; do expect_text all_findings "long step: $kind"; done
for kind in rising bouncing 'not rising' none; do expect_text all_findings "last step: $kind"; done
for kind in 'made up water' 'ran dry' 'never passed'; do
  expect_text all_findings "first row: $kind"
done
