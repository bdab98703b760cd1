# What the scripts in this folder share. Each of them runs in an empty folder.
project=$(cd "$(dirname "$0")/.." && pwd)

build_router() {
  cc -std=c89 -pedantic -Wall -Wextra -Werror -O2 -o levelpool "$project/router/levelpool.c" -lm
}

# Runs a command, saves what it prints in the files out and err, and checks its exit code.
expect_exit() {
  expected_code=$1
  shift
  code=0
  "$@" > out 2> err || code=$?
  if [ "$code" != "$expected_code" ]; then
    echo "$*: expected exit code $expected_code, but got $code: $(cat err)"
    exit 1
  fi
}

# expect_text FILE TEXT: the text is somewhere in the file.
expect_text() {
  grep -qF -- "$2" "$1" || { echo "expected '$2' in $1, but got: $(cat "$1")"; exit 1; }
}

# expect_all FILE LINE...: the file is exactly these lines.
expect_all() {
  file=$1
  shift
  printf '%s\n' "$@" | diff - "$file"
}
