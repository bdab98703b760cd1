#!/bin/sh
# Runs the built program on real processes that hang, crash and print without end.
set -eu
. "$(dirname "$0")/helpers.sh"

# In this test each member is a shell script, and the router runs it.
printf '#!/bin/sh\n. "$4"\n' > router
chmod +x router
touch s o
options='--router ./router --storage s --outflow o --start-level 1 --crest 5'

# Waits up to ten seconds for a command to succeed.
wait_for() {
  for _ in $(seq 100); do
    if "$@"; then return; fi
    sleep 0.1
  done
  echo "still not true: $*"
  exit 1
}

is_gone() { ! kill -0 "$(cat "$1")" 2> /dev/null; }

mkdir members
echo 'echo 0 1.000; kill -KILL $$' > members/crashes
echo 'exec yes 0 2.000' > members/endless
echo 'exec cat /dev/zero >&2' > members/noisy
echo 'echo 0 6.000; echo END 1' > members/spills
echo 'printf "0 3.000\n60 4"' > members/stops
echo 'trap "" TERM; echo 0 7.000; sleep 60 & echo $! > sleeper; wait' > members/stuck

expect_exit 1 "$PROGRAM" $options --jobs 6 --timeout 3s members
expect_all out \
  'member   peak (m)  outcome' \
  'crashes     1.000  excluded: killed by signal 9' \
  'endless     2.000  excluded: timed out' \
  'noisy           -  excluded: timed out' \
  'spills      6.000  spill' \
  'stops       3.000  excluded: truncated output' \
  'stuck       7.000  excluded: timed out, already above the crest' \
  '' \
  'Crest: 5.000 m' \
  'Spill odds: 100.0% (1 of 1 completed member)' \
  'Excluded: 5 of 6 members, 1 already above the crest'
is_gone sleeper

# An outlook changes none of that, and counts what the killed runs had printed.
mv out report
expect_exit 1 "$PROGRAM" $options --jobs 6 --timeout 3s --levels 1.5 members
head -n "$(wc -l < report)" out | diff report -
expect_text out '1.500     end  1 of 1  100.0%  66.7% to 100.0%'
expect_text out 'Earliest above 1.500 m: endless (excluded), after 0:00:00'

# A run that has printed all of its output still has to end in time.
mkdir late
echo 'echo 0 1.000; echo 3600 5.001; sleep 60' > late/a
echo 'echo 0 1.000; echo 3600 4.000; echo END 2; sleep 60' > late/b
echo 'echo 0 1.000; kill -KILL $$' > late/c
echo 'echo 0 1.000; echo 3600 4.000; echo END 2' > late/d
expect_exit 1 "$PROGRAM" $options --jobs 4 --timeout 3s late
expect_all out \
  'member  peak (m)  outcome' \
  'a          5.001  excluded: timed out, already above the crest' \
  'b          4.000  excluded: timed out' \
  'c          1.000  excluded: killed by signal 9' \
  'd          4.000  dry' \
  '' \
  'Crest: 5.000 m' \
  'Spill odds: 0.0% (0 of 1 completed member)' \
  'Excluded: 3 of 4 members, 1 already above the crest'
expect_text err 'warn: timed out member="b" levels=2'

# If the command itself is stopped, it prints no report and leaves no run behind.
rm sleeper
mkdir one
cp members/stuck one
"$PROGRAM" $options one > out &
running=$!
wait_for test -s sleeper
kill -TERM $running
wait $running || test $? = 143
wait_for is_gone sleeper
test ! -s out

# While nobody reads the log, as under a pager, members still run and a stuck one is still killed.
# These members' lines would fill a pipe twice, and none of them is lost.
rm sleeper
mkdir chatty
for n in $(seq 130); do echo 'printf %01000d 7 >&2; echo 0 1.000; echo END 1' > "chatty/$n"; done
cp members/stuck chatty
"$PROGRAM" $options --jobs 4 --timeout 3s chatty 2>&1 > out | {
  wait_for test -s sleeper
  wait_for is_gone sleeper
  cat > err
}
expect_text out '(0 of 130 completed members)'
{
  for n in $(seq 130); do printf 'warn: completed member="%d" levels=1 router="%01000d"\n' "$n" 7; done
  echo 'warn: timed out member="stuck" levels=1'
} | sort > expected
sort err | diff expected -

# While the command is suspended, as by Ctrl-Z, a healthy run fills its pipe and has to wait. That
# doesn't use up its timeout. A stuck run is still killed afterward.
rm sleeper
mkdir held
cp members/stuck held
echo 'until test -e go; do sleep 0.1; done; yes 0 1.000 | head -n 50000; echo END 50000' > held/long
"$PROGRAM" $options --jobs 2 --timeout 4s held > out 2> err &
running=$!
wait_for test -s sleeper
kill -STOP $running
touch go
sleep 5
kill -CONT $running
wait $running || test $? = 1
expect_text out 'long       1.000  dry'
expect_text out 'stuck      7.000  excluded: timed out'
is_gone sleeper

# The log and the report can share a file, and a report that's lost is a failure.
rm one/stuck
cp members/spills one
"$PROGRAM" $options one > both 2>&1
head -n 2 both > out
expect_all out 'info: completed member="spills" levels=1' 'member  peak (m)  outcome'
expect_exit 2 sh -c '"$@" > /dev/full' sh "$PROGRAM" $options one
