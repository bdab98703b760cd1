#!/bin/sh
# Changes the example's tables on a real disk, partway through a forecast.
set -eu
. "$(dirname "$0")/helpers.sh"
set_up_example
time_limit=20
awk '!/^#/ { print $1, $2 * 2 }' storage.txt > larger

# The storage table is `table`, which begins as a link to a copy.
restore_table() {
  rm -rf table
  cp storage.txt copy
  ln -s copy table
}

# The second of these keeps the file's size and its time.
for change in 'cp larger table' \
  'touch -r copy was; sed s/80000000/90000000/ storage.txt > copy; touch -r was copy' \
  'cp larger new; mv new table' 'ln -sf larger table' 'rm table' 'rm table; mkdir table'; do
  restore_table
  expect_exit 2 forecast_with_change "$change" --storage table members
  test ! -s out
  expect_text err '"table"'
  expect_text err 'member="m5.txt"'
done

# Only the bytes count.
for change in 'touch table' 'cp storage.txt new; mv new table' 'ln -sf storage.txt table'; do
  restore_table
  expect_exit 0 forecast_with_change "$change" --storage table members
  expect_text out 'Spill odds: 80.0% (4 of 5 completed members)'
done

# A named pipe can't be read twice, and the command doesn't wait for someone to write to one. The
# table becomes a pipe during the first of these forecasts, and is one when the second begins.
mkdir third
cp members/m3.txt third
for _ in during before; do
  expect_exit 2 forecast_with_change 'rm table; mkfifo table; exit' --storage table third
  expect_text err '"table"'
done

# A device is refused in the same way, and so is a link to one. /dev/zero comes last, since a
# command that read the others would read it until memory ran out.
mv err refusal
ln -s /dev/null link
for device in /dev/null link /dev/zero; do
  expect_exit 2 forecast_with_change 'touch ran' --storage "$device" third
  sed "s|\"table\"|\"$device\"|" refusal | diff - err
  test ! -s out
  test ! -e ran
done

# So is a table that becomes a device during a forecast.
restore_table
expect_exit 2 forecast_with_change 'ln -sf /dev/null table' --storage table members
expect_text err "a table can no longer be read: $(cut -d ' ' -f 2- refusal)"
