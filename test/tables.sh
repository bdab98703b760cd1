#!/bin/sh
# Changes the example's tables on a real disk, partway through a forecast.
set -eu
. "$(dirname "$0")/helpers.sh"
build_router
cp -R "$project/example/." .
awk '!/^#/ { print $1, $2 * 2 }' storage.txt > larger

# The router runs the file `change` before the third member.
printf '#!/bin/sh\ncase $4 in *m3.txt) . ./change; esac\nexec ./levelpool "$@"\n' > router
chmod +x router

# forecast CODE CHANGE: the storage table is `table`, which begins as a link to a copy.
forecast() {
  rm -rf table
  cp storage.txt copy
  ln -s copy table
  echo "$2" > change
  expect_exit "$1" "$PROGRAM" --router ./router --storage table --outflow outflow.txt \
    --start-level 102 --crest 105 --jobs 1 members
}

# The second of these keeps the file's size and its time.
for change in 'cp larger table' \
  'touch -r copy was; sed s/80000000/90000000/ storage.txt > copy; touch -r was copy' \
  'cp larger new; mv new table' 'ln -sf larger table' 'rm table' 'rm table; mkdir table'; do
  forecast 2 "$change"
  test ! -s out
  expect_text err '"table"'
  expect_text err 'member="m5.txt"'
done

# Only the bytes count.
for change in 'touch table' 'cp storage.txt new; mv new table' 'ln -sf storage.txt table'; do
  forecast 0 "$change"
  expect_text out 'Spill odds: 80.0% (4 of 5 completed members)'
done

# A named pipe can't be read twice, and the command doesn't wait for someone to write to one. The
# table becomes a pipe during the first of these forecasts, and is one when the second begins.
mkdir third
cp members/m3.txt third
echo 'rm table; mkfifo table; exit' > change
for _ in during before; do
  expect_exit 2 timeout 20 "$PROGRAM" --router ./router --storage table --outflow outflow.txt \
    --start-level 102 --crest 105 third
  expect_text err '"table"'
done

# A device is refused in the same way, and so is a link to one. /dev/zero comes last, since a
# command that read the others would read it until memory ran out.
mv err refusal
echo 'touch ran' > change
ln -s /dev/null link
for device in /dev/null link /dev/zero; do
  expect_exit 2 "$PROGRAM" --router ./router --storage "$device" --outflow outflow.txt \
    --start-level 102 --crest 105 third
  sed "s|\"table\"|\"$device\"|" refusal | diff - err
  test ! -s out
  test ! -e ran
done

# So is a table that becomes a device during a forecast.
forecast 2 'ln -sf /dev/null table'
expect_text err "a table can no longer be read: $(cut -d ' ' -f 2- refusal)"
