# Notes

## Open questions about the spec
- **What does a leaf "claim"?** Here it claims a whole range of keys, and not just those that it
  holds. So if the later leaf covers a key and lacks it, the key was deleted, and an older leaf
  doesn't bring it back.
- **What if two overlapping leaves have the same stamp?** A power failure can't cause that. The
  lower page number wins, and the range is listed as doubtful.
- **Does "a few bits of memory per page" cover rebuilding?** It's taken to cover checking only.
  Rebuilding has to sort the leaves, so it keeps an entry for each.

## Rules that must always hold
1. My damaged file is never changed.
2. A healthy file draws no complaints, and a rebuilt file is healthy.
3. Where two intact leaves claim the same key, the later one wins.
4. Every record in the rebuilt file came from a page whose checksum passed.
5. I can trust every key outside the doubtful ranges: it's just as the database had it at the
   newest stamp that survives in the file.
6. After a power failure, every complaint is put under a page that really is torn or stale.
7. No file, however damaged, crashes the doctor or keeps it going forever.
