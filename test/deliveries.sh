#!/bin/sh
# Changes the example's members on a real disk, partway through a forecast.
set -eu
. "$(dirname "$0")/helpers.sh"
set_up_example
cp storage.txt original

# `latest` is a link to `cycle`, which has the example's members. The last is a link to a file
# elsewhere.
deliver() {
  rm -rf cycle next latest far
  cp original storage.txt
  cp -R members cycle
  cp -R members next
  mv cycle/m5.txt far
  ln -s ../far cycle/m5.txt
  ln -s cycle latest
}

# expect_refusal MESSAGE...: there's no report, and these follow the log of the runs.
expect_refusal() {
  test ! -s out
  expect_text err 'm5.txt" levels='
  sed -n 's/^spillodds: //p' err > messages
  expect_all messages "$@"
}

changed() { echo "the folder \"$1\" changed during the forecast"; }

# The third of these keeps the file's size and its time.
for change in 'cp cycle/m1.txt cycle/m6.txt' 'cp cycle/m1.txt cycle/m4.txt' \
  'sed s/10800/10801/ members/m1.txt > next/m1.txt; touch -r cycle/m1.txt next/m1.txt
   cp -p next/m1.txt cycle' \
  'rm cycle/m1.txt' 'rm cycle/*' 'mv cycle/m1.txt cycle/m0.txt' 'mv cycle/m1.txt cycle/m1.txt~' \
  'mkdir cycle/sub' 'rm cycle/m1.txt; mkfifo cycle/m1.txt' 'ln -sf /dev/zero cycle/m1.txt' \
  'echo >> far' 'rm far' 'ln -sf ../next/m1.txt cycle/m5.txt' \
  'cp next/m1.txt next/m2.txt; ln -sfn next latest'; do
  deliver
  expect_exit 2 forecast_with_change "$change" latest
  expect_refusal "$(changed latest)"
done

deliver
expect_exit 2 forecast_with_change 'rm latest' latest/
expect_refusal 'a folder can no longer be read: "latest/": no such file or folder'

# Only the members' names and bytes count.
for change in 'touch cycle/* far' 'cp next/m1.txt cycle/.part; mv cycle/.part cycle/m1.txt' \
  'cp cycle/m1.txt cycle/m1.txt~; echo > cycle/.lock' 'ln -sfn next latest' \
  'ln -sf ../next/m5.txt cycle/m5.txt' 'mv next/m5.txt cycle'; do
  deliver
  expect_exit 0 forecast_with_change "$change" latest
  expect_text out 'Spill odds: 80.0% (4 of 5 completed members)'
done

# The first folder that differs is named as it was written, after any table.
deliver
expect_exit 2 forecast_with_change 'echo >> far; echo >> next/m1.txt; echo >> storage.txt' \
  earlier ./latest// next
expect_refusal 'the table "storage.txt" changed during the forecast' "$(changed ./latest//)"

# A repeat gave no members, so it doesn't matter what becomes of it.
for change in 'ln -sfn earlier latest' 'rm latest'; do
  deliver
  expect_exit 0 forecast_with_change "$change" cycle latest
  expect_text out 'Spill odds: 80.0% (4 of 5 completed members)'
done

# A member that isn't a readable plain file is never read, and only matters if it becomes one.
deliver
mkdir cycle/sub
mkfifo cycle/pipe
ln -s /dev/zero cycle/zero
ln -s nowhere cycle/broken
ln -s loop cycle/loop
expect_exit 1 forecast_with_change 'echo > cycle/sub/note; rm cycle/pipe; mkdir cycle/pipe' latest
expect_text out 'Spill odds: 80.0% (4 of 5 completed members)'
expect_text out 'Excluded: 5 of 10 members'
expect_exit 2 forecast_with_change 'touch cycle/nowhere~; ln -sf nowhere~ cycle/broken' latest
expect_refusal "$(changed latest)"

# Every byte counts, however large the file is.
deliver
truncate -s 100M cycle/large
expect_exit 2 forecast_with_change \
  'printf x | dd of=cycle/large bs=1 seek=104857599 conv=notrunc 2> /dev/null' latest
expect_refusal "$(changed latest)"
