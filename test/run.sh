#!/bin/sh
# Runs the built program, $PROGRAM, on real files in an empty folder.
set -eu

# Runs a command, saves what it prints in the files out and err, and checks its exit code.
expect_exit() {
  expected_code=$1
  shift
  code=0
  "$PROGRAM" "$@" > out 2> err || code=$?
  if [ "$code" != "$expected_code" ]; then
    echo "$*: expected exit code $expected_code, but got $code: $(cat err)"
    exit 1
  fi
}

expect_exit 0 make -o healthy.db
expect_exit 2 make -o healthy.db
expect_exit 0 check healthy.db
expect_exit 0 dump healthy.db
mv out healthy.txt

# Wiping the header and one sector of the first branch loses no record.
cp healthy.db damaged.db
dd if=/dev/zero of=damaged.db bs=4096 count=1 conv=notrunc 2> err
dd if=/dev/zero of=damaged.db bs=512 seek=16 count=1 conv=notrunc 2> err
cp damaged.db damaged.copy
expect_exit 1 check damaged.db
grep -q '^page 0 is blank' out
grep -q '^page 2 is torn' out
grep -q 'more (see --all)' out
tail -n 1 out | grep -q ' 2 root causes$'
expect_exit 1 check damaged.db --all
if grep 'see --all' out; then exit 1; fi
expect_exit 1 rebuild damaged.db -o fresh.db
expect_exit 0 dump fresh.db
cmp out healthy.txt

# No other name for the original lets it be overwritten.
ln -s damaged.db soft.db
ln damaged.db hard.db
for name in damaged.db ./damaged.db soft.db hard.db; do
  expect_exit 2 rebuild damaged.db -o "$name"
  expect_exit 2 rebuild damaged.db -o "$name" --force
  expect_exit 2 rebuild soft.db -o "$name" --force
  expect_exit 2 make -o "$name"
done
cmp damaged.db damaged.copy

# Nor does any name for a backup, which needn't be writable.
cp healthy.db night.db
chmod 444 night.db
ln -s night.db soft-night.db
ln night.db hard-night.db
for name in night.db ./night.db soft-night.db hard-night.db; do
  expect_exit 2 rebuild damaged.db --backup night.db -o "$name"
  expect_exit 2 rebuild damaged.db --backup soft-night.db -o "$name" --force
done
expect_exit 0 rebuild damaged.db --backup soft-night.db -o filled.db
cmp filled.db fresh.db
cmp night.db healthy.db

# A made file has the usual permissions. One that fails, or is named as a folder, leaves nothing.
mkdir saves
(umask 022 && expect_exit 0 make -o saves/new.db)
ls -l saves/new.db | grep -q '^-rw-r--r--'
(ulimit -f 100 && expect_exit 2 make -o saves/too-large.db)
expect_exit 2 make -o saves/folder/
test "$(ls -A saves)" = new.db

# A rebuilt file is private, whatever the original's mode, which stays as it is.
expect_mode() {
  if [ -z "$(find "$1" -perm "$2")" ]; then
    echo "expected mode $2: $(ls -l "$1")"
    exit 1
  fi
}

for modes in "600 022 600" "666 000 600" "444 077 600" "640 277 400"; do
  set -- $modes
  cp damaged.db "original$1.db"
  chmod "$1" "original$1.db"
  (umask "$2" && expect_exit 1 rebuild "original$1.db" -o "rebuilt$1.db")
  expect_mode "rebuilt$1.db" "$3"
  expect_mode "original$1.db" "$1"
done

# Whatever a command found, it says so and exits with 2 if what it printed was lost.
if [ -c /dev/full ]; then
  for command in "check damaged.db" "check healthy.db" "dump healthy.db" "make -o unheard1.db" \
      "rebuild damaged.db -o unheard2.db" "rebuild healthy.db -o unheard3.db" --help; do
    code=0
    "$PROGRAM" $command > /dev/full 2> err || code=$?
    if [ "$code" != 2 ] || ! grep -q 'standard output' err; then
      echo "$command: lost its output, and exited with $code: $(cat err)"
      exit 1
    fi
  done
fi

mkfifo pipe
expect_exit 2 check pipe
expect_exit 2 check .
grep -qx "pagedoc: \".\": it's a folder" err
for name in pipe .; do
  expect_exit 2 rebuild damaged.db --backup "$name" -o unmade.db
  grep -q "^pagedoc: backup \"$name\"" err
done

# --force replaces a read-only file, but not if the rebuild fails, and passes on no mode.
mkdir tries
cp healthy.txt tries/try.db
chmod 444 tries/try.db
(ulimit -f 100 && expect_exit 2 rebuild damaged.db -o tries/try.db --force)
cmp tries/try.db healthy.txt
(umask 022 && expect_exit 1 rebuild damaged.db -o tries/try.db --force)
cmp tries/try.db fresh.db
expect_mode tries/try.db 600
test "$(ls -A tries)" = try.db

# It replaces nothing but a regular file.
ln -s tries/try.db link
ln -s nothing broken-link
for name in tries link broken-link pipe /dev/null; do
  expect_exit 2 rebuild damaged.db -o "$name" --force
  test ! -s out
  grep -qx "pagedoc: \"$name\": it already exists" err
done

# Nor does it replace the original if that's moved into the output's folder, once the folder has
# another name. The doubts are more than the pipe holds, so the rebuild waits for the moves.
expect_exit 0 make -o app.db --records 100000 --fanout 8 --changes 50000 --torn 3000 --stale 1000
cp app.db app.copy
mkdir new
("$PROGRAM" rebuild app.db -o new/app.db --force 2> err || echo "exit code $?") |
  (read -r _; mv new crash; mv app.db crash/; tail -n 1 > out)
cmp crash/app.db app.copy
grep -qx 'exit code 2' out
test "$(ls -A crash)" = app.db

# A write that leaves the file's size and time alone, as one through a mapping may, is noticed too.
expect_exit 0 make -o later.db --records 100000 --fanout 8 --changes 50000
touch -r app.copy live.time
("$PROGRAM" rebuild app.copy -o new.db 2> err || echo "exit code $?") |
  (read -r _; cat later.db 1<> app.copy; touch -r live.time app.copy; tail -n 1 > out)
test "$(wc -c < app.copy)" = "$(wc -c < crash/app.db)"
grep -qx 'pagedoc: "app.copy": it has changed since it was read' err
grep -qx 'exit code 2' out
test ! -e new.db

# An original or a backup that has the hidden file's name stays, though it was opened by a name that
# it has since lost.
hidden=.o.af63e24c8601f6be.saving~
cp healthy.db $hidden
ln $hidden x.db
exec 7< x.db
rm x.db
expect_exit 2 rebuild /dev/fd/7 -o o
expect_exit 2 rebuild damaged.db --backup /dev/fd/7 -o o --force
cmp $hidden healthy.db
test ! -e o
expect_exit 0 rebuild /dev/fd/7 -o elsewhere.db
