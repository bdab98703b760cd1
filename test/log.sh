#!/bin/sh
# Runs the built program on errors that aren't UTF-8, which a scripted router can't write.
set -eu
. "$(dirname "$0")/helpers.sh"
build_router
mkdir bad
printf '#!/bin/sh\ncat noise >&2\nexec ./levelpool "$@"\n' > router
chmod +x router

# forecast CODE: the router's own errors come after those in the file `noise`.
forecast() {
  expect_exit "$1" "$PROGRAM" --router ./router --storage "$project/example/storage.txt" \
    --outflow "$project/example/outflow.txt" --start-level 102 --crest 105 bad
}

# repeat COUNT TEXT
repeat() { for _ in $(seq "$1"); do printf %s "$2"; done; }

printf '3600 3\n20\n-999\n20\n' > bad/m1.txt
failed='warn: failed with exit code 1 member="m1.txt" levels=1'
negative='levelpool: ./bad/m1.txt:3: the flow is negative'

# These lines of Latin-1 and the router's come to under 1,000 bytes, so the log has them all.
printf 'd\351bit \351lev\351 %d m\263/s\n' $(seq 45) > noise
forecast 1
expect_all err "$failed router=\"$(printf 'd�bit �lev� %d m�/s\\x0a' $(seq 45))$negative\""

# The last 1,000 bytes of these begin partway through a character.
{ repeat 200 日本語; printf 000; } > noise
forecast 1
expect_all err "$failed router=\"��語$(repeat 105 日本語)000$negative\""

# A member that completes keeps the end of its warning too.
printf '3600 1\n20\n' > bad/m1.txt
{ repeat 2000 "$(printf '\377')"; echo ' warning: the table was extended'; } > noise
forecast 0
expect_text out 'dry, with a warning'
kept="$(repeat 968 �) warning: the table was extended"
expect_all err "warn: completed member=\"m1.txt\" levels=1 router=\"$kept\""
