#!/bin/sh
# Tests the C routing program by itself, against answers that are worked out another way.
set -eu
. "$(dirname "$0")/helpers.sh"
build_router

above='levelpool: warning: the level rose above a table, which was extended'
below='levelpool: warning: the level fell below the storage table, and was held at its first row'
too_long='levelpool: warning: the step is too long, so levels may overshoot'
rising='levelpool: warning: the level is still rising at the end'

# A tank of 3,600 m2 rises a metre for each m3/s that stays in it for an hour.
printf '# level storage\n0 0\n\n10 36000\r\n' > tank
printf '0 0\n10 0\n' > closed

# With no outlet, the level is the volume that has come in.
printf '3600 4\n0\n2  # the peak\n1\n0\n' > in
expect_exit 0 ./levelpool tank closed in 1
expect_all out '0 1.000' '3600 2.000' '7200 3.500' '10800 4.000' 'END 4'
expect_all err "$rising"

# Worked by hand: the weir begins at 2 m, so 2h + (h - 2) = 0 + 6 + 2 gives h = 10/3.
printf '2 0\n10 8\n' > weir
printf '3600 3\n0\n6\n0\n' > in
expect_exit 0 ./levelpool tank weir in 1
expect_all out '0 1.000' '3600 3.333' '7200 4.444' 'END 3'

# A linear reservoir fills as 5 (1 - exp(-t / 3600)).
printf '0 0\n10 10\n' > linear
{ echo 10 1000; yes 5 | head -n 1000; } > in
expect_exit 0 ./levelpool tank linear in 0
awk '$1 != "END" { d = $2 - 5 * (1 - exp(-$1 / 3600)); if (d * d > 0.00051 ^ 2) exit 1; n++ }
     END { if (n != 1000) exit 1 }' out

# A flood above the tables is routed to its end, with a warning.
printf '3600 2\n30\n30\n' > in
expect_exit 0 ./levelpool tank closed in 1
expect_all out '0 1.000' '3600 31.000' 'END 2'
expect_text err 'rose above a table'

# One table that's too short is enough for that warning. A level at its top isn't above it.
printf '0 0\n40 144000\n' > tall_tank
printf '0 0\n40 0\n' > tall_closed
printf '3600 2\n9.001\n9.001\n' > in
expect_exit 0 ./levelpool tank tall_closed in 1
expect_all err "$above" "$rising"
expect_exit 0 ./levelpool tall_tank closed in 1
expect_all err "$above" "$rising"
expect_exit 0 ./levelpool tall_tank tall_closed in 1
expect_all err "$rising"
printf '3600 1\n0\n' > in
expect_exit 0 ./levelpool tank closed in 10
test ! -s err

# It's the peak that counts, even if the flood has gone down by the end.
printf '3600 4\n0\n24\n0\n0\n' > in
expect_exit 0 ./levelpool tank linear in 0
expect_all out '0 0.000' '3600 8.000' '7200 10.667' '10800 3.556' 'END 4'
expect_all err "$above"

# The linear reservoir's response time is 3,600 s, so a step of over 7,200 s is too long, whether
# the level rises or falls, and even if it has settled by the last step.
for start in 1 9; do
  for step in 7199 7200; do
    printf '%d 4\n5\n5\n5\n5\n' "$step" > in
    expect_exit 0 ./levelpool tank linear in "$start"
    test ! -s err
  done
  printf '7201 4\n5\n5\n5\n5\n' > in
  expect_exit 0 ./levelpool tank linear in "$start"
  expect_all err "$too_long"
done

# A level that moves by less than a millimetre can't be seen to overshoot.
expect_exit 0 ./levelpool tank linear in 5.0009
test ! -s err
expect_exit 0 ./levelpool tank linear in 5.0011
expect_all err "$too_long"

# This outlet opens fully in the first metre, so a step is too long only if it goes that low.
# Draining nearly empty after the flood does nothing to the peak, so it isn't warned of.
printf '0 0\n1 20\n10 20\n' > steep
printf '3600 5\n20\n22\n18\n18\n0\n' > in
expect_exit 0 ./levelpool tank steep in 3
expect_all out '0 3.000' '3600 4.000' '7200 4.000' '10800 2.000' '14400 0.091' 'END 5'
test ! -s err

# A long step is warned of if it begins at the largest level as that's printed, and not 1 mm below.
printf '3600 3\n20\n19.9992\n0\n' > in
expect_exit 0 ./levelpool tank steep in 3
expect_all out '0 3.000' '3600 3.000' '7200 0.273' 'END 3'
expect_all err "$too_long"
printf '3600 3\n20\n19.9988\n0\n' > in
expect_exit 0 ./levelpool tank steep in 3
expect_all out '0 3.000' '3600 2.999' '7200 0.273' 'END 3'
test ! -s err

# The same goes for one that ends there.
printf '3600 3\n6\n20\n20.0008\n' > in
expect_exit 0 ./levelpool tank steep in 0
expect_all out '0 0.000' '3600 3.000' '7200 3.000' 'END 3'
expect_all err "$too_long"
printf '3600 3\n6\n20\n20.0012\n' > in
expect_exit 0 ./levelpool tank steep in 0
expect_all out '0 0.000' '3600 3.000' '7200 3.001' 'END 3'
expect_all err "$rising"

# A step that's too long is warned of, and the reservoir can't be drawn below its bottom.
printf '36000 2\n0\n0\n' > in
expect_exit 0 ./levelpool tank linear in 5
expect_all out '0 5.000' '36000 0.000' 'END 2'
expect_text err 'the step is too long'

# The level is still rising if the last that's printed is higher than the one before, however little
# it has really moved. It needn't be the peak.
printf '3600 2\n0\n0.0004\n' > in
expect_exit 0 ./levelpool tank closed in 1.0004
expect_all out '0 1.000' '3600 1.001' 'END 2'
expect_all err "$rising"
printf '3600 2\n0\n0.0016\n' > in
expect_exit 0 ./levelpool tank closed in 0.9996
expect_all out '0 1.000' '3600 1.000' 'END 2'
test ! -s err
printf '3600 3\n0\n0\n9\n' > in
expect_exit 0 ./levelpool tank linear in 9
expect_all out '0 9.000' '3600 3.000' '7200 4.000' 'END 3'
expect_all err "$rising"

# A single flow has no last step.
printf '3600 1\n9\n' > in
expect_exit 0 ./levelpool tank closed in 1
test ! -s err

# A nearly empty dam's level bounces, so a last step that's too long doesn't count. An earlier one
# makes no difference.
printf '3600 5\n20\n18\n18\n0\n9\n' > in
expect_exit 0 ./levelpool tank steep in 5
expect_all out '0 5.000' '3600 4.000' '7200 2.000' '10800 0.091' '14400 0.335' 'END 5'
test ! -s err
printf '3600 6\n20\n18\n18\n0\n24\n18\n' > in
expect_exit 0 ./levelpool tank steep in 5
expect_all out '0 5.000' '3600 4.000' '7200 2.000' '10800 0.091' '14400 1.182' '18000 2.182' 'END 6'
expect_all err "$rising"

# The example's outflow at 102 m is 41.34 m3/s. That inflow rests on a first row there, with any
# step. Any less is warned of, once, even if a step would have fallen by far less than a millimetre.
awk '$1 + 0 >= 102' "$project/example/storage.txt" > short
steady() {
  { echo "$1" 50; yes "$2" | head -n 50; } > in
  expect_exit 0 ./levelpool short "$project/example/outflow.txt" in 102
  test "$(grep -c ' 102.000$' out)" = 50
}
for step in 1 7 60 3600 10800 86400; do
  steady "$step" 41.34
  test ! -s err
  steady "$step" 41.339
  expect_all err "$below"
done

# Reaching the first row isn't falling below it. One step that does is enough, wherever it comes.
printf '0 500\n10 36500\n' > wet_tank
printf '0 1\n10 1\n' > pump
printf '3600 5\n0\n0\n2\n2\n0\n' > in
expect_exit 0 ./levelpool wet_tank pump in 1
expect_all out '0 1.000' '3600 0.000' '7200 0.000' '10800 1.000' '14400 1.000' 'END 5'
test ! -s err
expect_exit 0 ./levelpool wet_tank pump in 0.9999
expect_all out '0 1.000' '3600 0.000' '7200 0.000' '10800 1.000' '14400 1.000' 'END 5'
expect_all err "$below"

# If that row has no storage, the reservoir is just empty.
expect_exit 0 ./levelpool tank pump in 0.5
test ! -s err

# A level that drains ever closer to the first row never falls below it.
for step in 60 3600 7200; do
  { echo "$step" 5000; yes 0 | head -n 5000; } > in
  expect_exit 0 ./levelpool wet_tank linear in 5
  test ! -s err
done

# Levels may be below the datum, and are rounded to the nearest millimetre.
printf -- '-5 0\n5 36000\n' > low
printf '3600 2\n0\n0.002\n' > in
expect_exit 0 ./levelpool low closed in -0.0014
expect_all out '0 -0.001' '3600 0.000' 'END 2'

# The longest line is 255 bytes, and its comment doesn't count.
printf '3600 2\n1\n%0255d#%0300d\n' 1 0 > in
expect_exit 0 ./levelpool tank closed in 1
expect_all out '0 1.000' '3600 2.000' 'END 2'

# refuses MESSAGE ARGUMENT...
refuses() {
  message=$1
  shift
  expect_exit 1 ./levelpool "$@"
  expect_text err "$message"
  if grep -q END out; then echo "$*: printed END"; exit 1; fi
}

# A hydrograph that's cut at any byte never gets to END.
printf '3600 3\n10\n20\n950\n' > whole
for size in $(seq 0 $(($(wc -c < whole) - 1))); do
  head -c "$size" whole > in
  refuses 'levelpool: in:' tank closed in 1
done

refuses_inflow() { printf "$2" > in; refuses "$1" tank closed in 1; }
refuses_inflow 'in:3: the flow is negative' '3600 2\n1\n-999\n'
refuses_inflow 'the flow is negative' '3600 2\n-0.001\n1\n'
refuses_inflow 'expected one number' '3600 2\n1\n1 5\n'
refuses_inflow 'expected one number' '3600 2\n1\nnan\n'
refuses_inflow 'expected one number' '3600 2\n1\n1,5\n'
refuses_inflow 'more flows' '3600 1\n1\n2\n'
refuses_inflow 'in:3: the last line has no line ending' '3600 2\n1\n9'
refuses_inflow 'fewer flows' '3600 3\n1\n2\n'
refuses_inflow 'whole seconds' '0 1\n1\n'
refuses_inflow 'whole seconds' '1.5 1\n1\n'
refuses_inflow 'whole seconds' '1e16 1\n1\n'
refuses_inflow 'the number of flows' '3600 0\n1\n'
refuses_inflow 'the number of flows' '3600 1.5\n1\n1\n'
refuses_inflow "isn't text" '3600 2\n1\n9\00050\n'
refuses_inflow 'too large to give' '3600 2\n1\n1e300\n'
refuses_inflow 'too large to route' '3600 2\n1e308\n1e308\n'
refuses_inflow 'too long' "3600 1\n$(printf '%0300d' 1)\n"
refuses_inflow 'too long' "3600 1\n$(printf '%0256d' 1)\n"

refuses_storage() { printf "$2" > bad; refuses "$1" bad closed whole 1; }
refuses_storage 'levels have to rise' '5 0\n0 10\n'
refuses_storage 'storage has to rise' '0 10\n5 10\n'
refuses_storage 'value falls' '0 10\n5 9\n'
refuses_storage 'two rows' '0 0\n'
refuses_storage 'levels have to rise' '0 0\n5 10\n5 20\n'
refuses_storage 'bad:1: the value is negative' '0 -0.001\n5 10\n'
refuses_storage 'expected two numbers' '0 0\n5\n'
refuses_storage 'expected two numbers' '0 0\n5 inf\n'
refuses_storage 'expected two numbers' ' -inf 0\n5 10\n'
refuses_storage 'expected two numbers' '0 0\n5+10\n'

refuses_outflow() { printf "$2" > bad; refuses "$1" tank bad whole 1; }
refuses_outflow 'bad:1: the value is negative' '0 -0.001\n5 10\n'
refuses_outflow 'value falls' '0 0\n5 10\n6 9\n'

printf '2 1\n10 8\n' > gap
refuses 'begin with no flow' tank gap whole 1
refuses 'outside the storage table' tank closed whole 11
refuses 'outside the storage table' tank closed whole 10.001
refuses 'outside the storage table' tank closed whole -0.001
refuses "can't be read" tank closed . 1
refuses 'missing: No such file' tank closed missing 1
expect_exit 2 ./levelpool tank closed whole high
expect_exit 2 ./levelpool tank closed whole
expect_exit 2 ./levelpool

# Output that's lost is a failure, whether it's short or fills many buffers.
{ echo 1 5000; yes 0 | head -n 5000; } > long
for hydrograph in whole long; do
  expect_exit 1 sh -c "./levelpool tank closed $hydrograph 1 >&-"
  expect_text err "the output couldn't be written"
done
