#!/bin/sh
# Runs README.md's examples in order, in one folder, and compares what they print with what it shows.
set -eu

# The examples use options that only GNU's chown, chmod and dd have.
if ! chmod --version > /dev/null 2>&1; then
  echo "this needs GNU coreutils" > "$SKIP_FILE"
  exit 0
fi

sed -n 's/^    //p' "$(dirname "$0")/../README.md" > examples
sed -n 's/^\$ //p' examples > commands
test -s commands
ln -s "$PROGRAM" pagedoc

# Each command is echoed as README.md shows it. Most of them find damage, and so exit with 1.
while read -r command; do
  printf '$ %s\n' "$command"
  eval "$command" < /dev/null || test $? = 1
done < commands > printed 2>&1
diff examples printed
