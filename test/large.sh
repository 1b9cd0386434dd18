#!/bin/sh
# Checks and rebuilds a file of about 300 MB, and compares the results with what really happened.
set -eu

loaded="--records 5000000 --seed 7"
database="$loaded --changes 200000"
"$PROGRAM" make -o whole.db $database > made
"$PROGRAM" check whole.db > checked
"$PROGRAM" make -o damaged.db $database --torn 1500 > made

# Every torn page is a root cause, and nothing else is.
"$PROGRAM" check damaged.db --all > checked || test $? = 1
awk '/^left page/ { print $3 }' made > victims
awk '/^page/ { print $2 }' checked | cmp - victims
if grep unexplained checked; then exit 1; fi
"$PROGRAM" check damaged.db > checked || test $? = 1
grep -q '^and 500 more root causes' checked

# Prints a file's records that are inside (1) or outside (0) the ranges in `doubts` with this word.
records_of() {
  "$PROGRAM" dump "$1" | awk -v inside="$2" -v word=": $3" '
    BEGIN { count = at = 0 }
    NR == FNR {
      if ($0 !~ word) next
      low[count] = ($2 == "from" ? $3 : $2) + 0
      high[count++] = $2 == "from" ? 1e19 : ($1 == "key" ? $2 : $4) + 0
      next
    }
    {
      while (at < count && high[at] < $1) at++
      if ((at < count && $1 >= low[at]) == inside) print
    }
  ' doubts -
}

# The rebuilt file has exactly the true records, less those in the ranges that it calls lost.
"$PROGRAM" rebuild damaged.db -o fresh.db > doubts || test $? = 1
"$PROGRAM" check fresh.db > checked
"$PROGRAM" dump fresh.db > fresh.txt
records_of whole.db 0 lost | cmp - fresh.txt

# With a backup, those very ranges are restored, and have just the backup's records.
"$PROGRAM" make -o night.db $loaded --changes 0 > made
sed -n 's/: lost.*//p' doubts > holes
"$PROGRAM" rebuild damaged.db --backup night.db -o filled.db > doubts || test $? = 1
sed -n 's/: restored (taken from the backup, as of stamp 5000000)$//p' doubts | cmp - holes
"$PROGRAM" dump filled.db > filled.txt
records_of night.db 1 restored > restored.txt
sort -m -n fresh.txt restored.txt | cmp - filled.txt
tail -n 1 doubts | tr -d , | grep -q " $(($(wc -l < restored.txt))) from the backup"

# A forced rebuild puts just the same file in place of the first try.
"$PROGRAM" rebuild damaged.db --backup night.db -o fresh.db --force > forced || test $? = 1
cmp forced doubts
cmp fresh.db filled.db
