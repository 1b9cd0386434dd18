# Notes

## Rules that must always hold
1. My damaged file and my backup are never changed, removed or replaced, and every rule that guards
   one guards the other. I accept the one instant that README.md names, between the look at a name
   and the rename or removal.
2. A healthy file draws no complaints, and a rebuilt file is healthy.
3. Where two intact leaves claim the same key, the later one wins.
4. Every record in the rebuilt file came from a page whose checksum passed.
5. I can trust every key outside the doubtful ranges: it's just as the database had it at the
   newest stamp that survives in the file. If I give a backup, it has to be a true one.
6. With a true backup, no key is older than the backup: each is as the database had it at the
   backup's stamp or later.
7. No backup, even a wrong one, changes or casts doubt on a key that a rebuild without it would
   trust.
8. After a power failure, every complaint is put under a page that really is torn or stale.
9. No file, however damaged, crashes the doctor or keeps it going forever, and no write to a file
   during a run crashes it.
10. However damaged my file is, `check` needs only a few bits of memory for each page, beyond a fixed
    few megabytes, unless I ask for `--all`. It may not use more to save time.
11. At no moment do a rebuilt file's permissions let anyone but its owner read or write it, whether
    it's finished or not.
12. A file in which any page starts with `PFD1` is never turned away as no tree file.
13. Without `--force`, no file is ever replaced. With it, a name that had a file has either that
    file, whole, or the new one, whole, at every moment and even after a power loss.
14. A rebuild that finishes has used just one version of each page, however the files were written
    to.

## Other rules that a user would notice

### Checking and dumping
- A stale page is blamed only if some intact page shows it up. One under a torn branch may go
  unnamed, though its keys are still listed as doubtful. If the lost writes leave a consistent older
  tree, header and all, the file is healthy.
- Besides torn and stale, a root cause may be blank (all zeros), cut off (past the end of the file,
  where all such pages are one cause) or corrupt (its checksum passes, but it isn't intact, if only
  because an unused byte isn't zero).
- Complaints that no power failure could cause, such as a leaked page or a free list that loops, are
  listed last as unexplained. But if damage hides part of the tree or the free list, a leaked page
  may belong there, so it's put under that damage or called stale.
- `dump` refuses a file that draws any complaint. It prints a key, a tab and a value on each line,
  with `%` and any byte that isn't printable ASCII written as `%XX`.

### Choosing leaves and doubts
- Rebuilding uses every intact leaf, even one that nothing leads to, and no record of any other page.
- A leaf claims its whole range of keys, and not just those that it holds. So if the later leaf
  covers a key and lacks it, the key was deleted, and an older leaf doesn't bring it back.
- A leaf is trusted only by a chain of pointers from a page with the newest stamp. That is, a page is
  known to be *current* just if it has that stamp, or a current page has the right pointer to it.
- A key is doubtful just if one of these words fits, and gets the first that does.
  - *Lost*: no intact leaf claims it.
  - *Tied*: its leaf overlaps another with the same stamp.
  - *Outdated*: its leaf is known to have missed a write. Either a later leaf overlaps it, or it isn't
    current and an intact page has a later pointer to its page, or to a leaf for any of its keys.
  - *Unconfirmed*: its leaf isn't known to be current. Sibling links don't count either way, so
    `check` may call such a leaf stale.
- A rebuilt file has full leaves, no free pages, and stamp 1 on every page.

### Backups
- The backup's pages count as the file's own do in all of those rules, and a page that's the same in
  both counts once, as the file's. So a tie goes to the lower page, whichever file has it, and no key
  is lost. A doubtful key whose leaf is only in the backup is *restored*, in place of any other word.
- A backup's stamp is its header's. A wrong one is refused with nothing on standard output.
- A backup *lacks a write* (README.md's third reason) if the file has an intact page whose stamp is
  no later than the backup's, and the backup's page of that number is missing, is earlier, or has the
  same stamp and other bytes. The message names the lowest such page.
- It *contradicts* the file (the fourth reason) if a leaf that the file alone would trust is
  overlapped by a leaf that only the backup has, whose stamp is as late or later. The message names
  both pages, for the lowest such keys.
- With `--backup`, any other refusal of either file names that file. If one of them changed while it
  was being read, that's reported in place of the second, third or fourth reason.

### Saving
- `rebuild` lists the doubtful ranges before it writes the file, so a pipe that closes before they're
  all printed, as with `| head`, leaves no file.
- `make` refuses a name that's taken.
- If another run is still saving under the new file's name, `make` and `rebuild` say that it's busy,
  even with `--force`.
- `--force` also replaces a regular file that's given the name during the rebuild.
- If the new file's folder is moved during a save, the file goes into that folder, wherever it now
  is, and it's the name there that `--force` judges.
- An interrupted `make` or `rebuild` leaves a hidden file, whose name ends in `.saving~`, until the
  next save to the same name removes it. So `rebuild` refuses an original or a backup that is its own
  hidden file, by whatever name it was opened. It also refuses one whose real path ends in any such
  name, if the system can tell it that path.

### The command line
- An input that isn't a regular file is refused. The message for a folder names it, and says that
  it's a folder.
- In every command, an option that takes a value is refused if it's given twice, in either spelling,
  even with the same value. The message names it by its long form. A flag may be repeated.
