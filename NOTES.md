# Notes

## Open questions about the spec
- **What does a leaf "claim"?** Here it claims a whole range of keys, and not just those that it
  holds. So if the later leaf covers a key and lacks it, the key was deleted, and an older leaf
  doesn't bring it back.
- **What if two overlapping leaves have the same stamp?** A power failure can't cause that. The
  lower page number wins, and the range is listed as doubtful.
- **Does "a few bits of memory per page" cover rebuilding?** It's taken to cover checking only.
  Rebuilding has to sort the leaves, so it keeps an entry for each, and for each pointer to one that
  isn't there. That's about 90 bytes a page, but more than the file's own size if it's full of forged
  branches. `check --all` keeps every complaint.
- **May `check` use more memory to save time?** Here it may not, so under wholesale damage its time
  grows faster than the file does.
- **How narrow must a doubtful range be?** Here a leaf is trusted only if a chain of pointers leads to
  it from a page with the newest stamp. A little more could be deduced. For one, a leaf under a torn
  branch is current if it has the very stamp that a current page expects of that branch. It's still
  listed as unconfirmed.
- **Which page explains one that nothing leads to?** Here it's the nearest damaged page above it that
  any intact page tells of. If that page is stale, and there's more damage, the guess can be another
  damaged page than the one that cut it off. Trusting only current pages would always name one on
  the way to it, but less often its own parent: 84% of the time in trials, against 95%.

## Rules that must always hold
1. My damaged file is never changed.
2. A healthy file draws no complaints, and a rebuilt file is healthy.
3. Where two intact leaves claim the same key, the later one wins.
4. Every record in the rebuilt file came from a page whose checksum passed.
5. I can trust every key outside the doubtful ranges: it's just as the database had it at the
   newest stamp that survives in the file.
6. After a power failure, every complaint is put under a page that really is torn or stale.
7. No file, however damaged, crashes the doctor or keeps it going forever.
8. However damaged my file is, `check` needs only a few bits of memory for each page, beyond a fixed
   few megabytes, unless I ask for `--all`.
9. At no moment do a rebuilt file's permissions let anyone but its owner read or write it, whether
   it's finished or not.
10. A file in which any page starts with `PFD1` is never turned away as no tree file.
11. A file that changes while it's being read is refused.

## Other rules that a user would notice
- A stale page is blamed only if some intact page shows it up. One under a torn branch may go
  unnamed, though its keys are still listed as doubtful. If the lost writes leave a consistent older
  tree, header and all, the file is healthy.
- Besides torn and stale, a root cause may be blank (all zeros), cut off (past the end of the file,
  where all such pages are one cause) or corrupt (its checksum passes, but it isn't intact, if only
  because an unused byte isn't zero).
- Complaints that no power failure could cause, such as a leaked page or a free list that loops, are
  listed last as unexplained. But if damage hides part of the tree or the free list, a leaked page
  may belong there, so it's put under that damage or called stale.
- Rebuilding uses every intact leaf, even one that nothing leads to, and no record of any other page.
- A page is known to be *current* if it has the newest stamp, or if a current page has the right
  pointer to it. A key is doubtful just if one of these words fits, and gets the first that does. The
  best records there are still kept.
  - *Lost*: no intact leaf claims it.
  - *Tied*: its leaf overlaps another with the same stamp.
  - *Outdated*: its leaf is known to have missed a write. Either a later leaf overlaps it, or it isn't
    current and an intact page has a later pointer to its page, or to a leaf for any of its keys.
  - *Unconfirmed*: its leaf isn't known to be current. Sibling links don't count either way, so
    `check` may call such a leaf stale.
- `rebuild` lists the doubtful ranges before it writes the file. If it can't print them all, as on a
  full disk or after `| head`, it makes no file.
- A rebuilt file has full leaves, no free pages, and stamp 1 on every page.
- `make` and `rebuild` refuse a name that's taken. If another run is still saving under it, they
  say that it's busy.
- An interrupted `make` or `rebuild` leaves a hidden file, whose name ends in `.saving~`, until the
  next save to the same name removes it. So `rebuild` refuses an original with such a name.
- A file in which no page starts with `PFD1` is refused, as is one that isn't a regular file.
- One read error refuses the whole file. The page doesn't count as torn.
- `dump` refuses a file that draws any complaint. It prints a key, a tab and a value on each line,
  with `%` and any byte that isn't printable ASCII written as `%XX`.
