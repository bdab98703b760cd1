#!/bin/sh
# Runs the built program on real processes that hang, crash and print without end.
set -eu
. "$(dirname "$0")/helpers.sh"

# In this test each member is a shell script, and the router runs it.
printf '#!/bin/sh\n. "$4"\n' > router
chmod +x router
options='--router ./router --storage s --outflow o --start-level 1 --crest 5'

# Waits up to ten seconds for a command to succeed.
wait_for() {
  for _ in $(seq 100); do
    if "$@"; then return; fi
    sleep 0.1
  done
  echo "still not true: $*"
  exit 1
}

is_gone() { ! kill -0 "$(cat "$1")" 2> /dev/null; }

mkdir members
echo 'echo 0 1.000; kill -KILL $$' > members/crashes
echo 'exec yes 0 2.000' > members/endless
echo 'exec cat /dev/zero >&2' > members/noisy
echo 'echo 0 6.000; echo END 1' > members/spills
echo 'printf "0 3.000\n60 4"' > members/stops
echo 'trap "" TERM; echo 0 7.000; sleep 60 & echo $! > sleeper; wait' > members/stuck

expect_exit 1 "$PROGRAM" $options --jobs 6 --timeout 3s members
expect_all out \
  'member   peak (m)  outcome' \
  'crashes     1.000  excluded: killed by signal 9' \
  'endless     2.000  excluded: timed out' \
  'noisy           -  excluded: timed out' \
  'spills      6.000  spill' \
  'stops       3.000  excluded: truncated output' \
  'stuck       7.000  excluded: timed out, already above the crest' \
  '' \
  'Crest: 5.000 m' \
  'Spill odds: 100.0% (1 of 1 completed member)' \
  'Excluded: 5 of 6 members'
is_gone sleeper

# If the command itself is stopped, it prints no report and leaves no run behind.
rm sleeper
mkdir one
cp members/stuck one
"$PROGRAM" $options one > out &
running=$!
wait_for test -s sleeper
kill -TERM $running
wait $running || test $? = 143
wait_for is_gone sleeper
test ! -s out
