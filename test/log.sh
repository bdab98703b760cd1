#!/bin/sh
# Runs the built program on errors that aren't UTF-8, which a scripted router can't write.
set -eu
. "$(dirname "$0")/helpers.sh"
set_up_example
mkdir bad

# The router's own errors come after those in the file `noise`.
printf '#!/bin/sh\ncat noise >&2\nexec ./levelpool "$@"\n' > noisy_router
chmod +x noisy_router

# repeat COUNT TEXT
repeat() { for _ in $(seq "$1"); do printf %s "$2"; done; }

printf '3600 3\n20\n-999\n20\n' > bad/m1.txt
failed='warn: failed with exit code 1 member="m1.txt" levels=1'
negative='levelpool: ./bad/m1.txt:3: the flow is negative'

# These lines of Latin-1 and the router's come to under 1,000 bytes, so the log has them all.
printf 'd\351bit \351lev\351 %d m\263/s\n' $(seq 45) > noise
expect_exit 1 forecast --router ./noisy_router bad
expect_all err "$failed router=\"$(printf 'd�bit �lev� %d m�/s\\x0a' $(seq 45))$negative\""

# The last 1,000 bytes of these begin partway through a character.
{ repeat 200 日本語; printf 000; } > noise
expect_exit 1 forecast --router ./noisy_router bad
expect_all err "$failed router=\"��語$(repeat 105 日本語)000$negative\""

# A member that completes keeps the end of its warning too.
printf '3600 1\n20\n' > bad/m1.txt
{ repeat 2000 "$(printf '\377')"; echo ' warning: the table was extended'; } > noise
expect_exit 0 forecast --router ./noisy_router bad
expect_text out 'dry, with a warning'
kept="$(repeat 968 �) warning: the table was extended"
expect_all err "warn: completed member=\"m1.txt\" levels=1 router=\"$kept\""
