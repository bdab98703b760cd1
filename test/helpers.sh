# What the scripts in this folder share. Each of them runs in an empty folder.
project=$(cd "$(dirname "$0")/.." && pwd)

build_router() {
  cc -std=c89 -pedantic -Wall -Wextra -Werror -O2 -o levelpool "$project/router/levelpool.c" -lm
}

# Puts the router, and the example's tables and folders, in this folder.
set_up_example() {
  build_router
  cp -R "$project/example/." .
}

# forecast ARGUMENT...: runs the built program, with the example's value for each required option
# that isn't given. It's stopped after $time_limit seconds.
time_limit=60
forecast() {
  for option in '--router ./levelpool' '--storage storage.txt' '--outflow outflow.txt' \
    '--start-level 102' '--crest 105'; do
    case " $* " in
      *" ${option% *} "*) ;;
      *) set -- $option "$@" ;;
    esac
  done
  timeout "$time_limit" "$PROGRAM" "$@"
}

# forecast_with_change CHANGE ARGUMENT...: runs one member at a time, and runs the shell commands
# CHANGE just before m3.txt. Its router doesn't wait on a member that's a pipe.
forecast_with_change() {
  echo "$1" > change
  shift
  cat > changing_router <<'END'
#!/bin/sh
case $4 in *m3.txt) . ./change; esac
test -f "$4" && exec ./levelpool "$@"
END
  chmod +x changing_router
  forecast --router ./changing_router --jobs 1 "$@"
}

# Runs a command, saves what it prints in the files out and err, and checks its exit code.
expect_exit() {
  expected_code=$1
  shift
  code=0
  "$@" > out 2> err || code=$?
  if [ "$code" != "$expected_code" ]; then
    echo "$*: expected exit code $expected_code, but got $code: $(cat err)"
    exit 1
  fi
}

# expect_text FILE TEXT: the text is somewhere in the file.
expect_text() {
  grep -qF -- "$2" "$1" || { echo "expected '$2' in $1, but got: $(cat "$1")"; exit 1; }
}

# expect_all FILE LINE...: the file is exactly these lines.
expect_all() {
  file=$1
  shift
  printf '%s\n' "$@" | diff - "$file"
}
