#!/bin/sh
# Checks and rebuilds a file of about 300 MB, and compares the results with what really happened.
set -eu

database="--records 5000000 --changes 200000 --seed 7"
"$PROGRAM" make -o whole.db $database > made
"$PROGRAM" check whole.db > checked
"$PROGRAM" make -o damaged.db $database --torn 1500 > made

# Every torn page is a root cause, and nothing else is.
"$PROGRAM" check damaged.db --all > checked || test $? = 1
awk '/^left page/ { print $3 }' made > victims
awk '/^page/ { print $2 }' checked | cmp - victims
if grep unexplained checked; then exit 1; fi
"$PROGRAM" check damaged.db > checked || test $? = 1
grep -q '^and 500 more root causes' checked

# The rebuilt file has exactly the true records, less those in the ranges that it calls lost.
"$PROGRAM" rebuild damaged.db -o fresh.db > doubts || test $? = 1
"$PROGRAM" check fresh.db > checked
"$PROGRAM" dump fresh.db > fresh.txt
"$PROGRAM" dump whole.db | awk '
  BEGIN { count = at = 0 }
  NR == FNR {
    if ($0 !~ /: lost/) next
    low[count] = ($2 == "from" ? $3 : $2) + 0
    high[count++] = $2 == "from" ? 1e19 : ($1 == "key" ? $2 : $4) + 0
    next
  }
  {
    while (at < count && high[at] < $1) at++
    if (at == count || $1 < low[at]) print
  }
' doubts - | cmp - fresh.txt
