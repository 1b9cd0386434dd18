#!/bin/sh
# Rebuilds as on a system with no /proc, such as a rescue chroot, which strace imitates.
set -eu

without_proc() { strace -o /dev/null -e inject=readlinkat:error=ENOENT "$@"; }
if ! without_proc true 2> err; then
  echo "this needs strace" > "$SKIP_FILE"
  exit 0
fi

hidden=.o.af63e24c8601f6be.saving~
"$PROGRAM" make -o healthy.db > out
cp healthy.db $hidden
for inputs in "$hidden" "healthy.db --backup $hidden"; do
  (without_proc "$PROGRAM" rebuild $inputs -o o 2> err || echo "exit code $?") > out
  cmp $hidden healthy.db
  test "$(cat out)" = "exit code 2"
  test ! -e o
done

# Any other rebuild works, and removes that file, since it's only a copy.
without_proc "$PROGRAM" rebuild healthy.db -o o > out
test ! -e $hidden
without_proc "$PROGRAM" rebuild healthy.db --backup healthy.db -o o --force > out
"$PROGRAM" check o > out
