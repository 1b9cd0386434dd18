# Reviews

## 2027-01-07, at 9f6d39b
I looked where the review below didn't, and found two more bugs. Neither needs a file to change during
a run. The code is the same, so its three bugs still stand.

### What I tried
- `check`'s verdicts, and `rebuild` alone and with a true backup, after 12,000 power failures in a
  database that also moves and swaps pages, uses the middle of its free list, and has branches with
  one child. Some lost the file's growth, or ended in part of a page. Every answer was right.
- 4,000 more in one that also shortens its file. The rebuilds were right, and `check` is noted below.
- 1,645 rebuilds, with and without `--force`, in which strace failed one system call, as a full or
  failing disk would. None left a partial file under the name, or reported a false success.
- Time and memory on files of up to 11 GB, with up to 600,000 torn and stale pages.
- Each way to write an option, names that aren't UTF-8, file dates from 1901 to 2400, a deleted file
  through /dev/fd, a deleted working folder, tmpfs, and a standard output that doesn't block.
- A system with no /proc, and a kernel with no `openat2`, `statx` or `renameat2`, both imitated by
  strace.

I didn't try a real power cut, a disk that's really full, or a user other than root.

### Bugs
**1. Where there's no /proc, `rebuild` deletes an original that has the hidden file's name.** That's
the file that an interrupted `make` or `rebuild` to the same name leaves, and a rescue chroot may well
lack /proc. Here strace stands in for one. The only calls that it fails are three that read /proc.

    hidden=.o.af63e24c8601f6be.saving~
    pagedoc make -o $hidden --torn 1 --stale 1 --seed 2
    strace -o /dev/null -e inject=readlinkat:error=ENOENT pagedoc rebuild $hidden -o o

- Right: exit code 2, and the original stays, by rule 1. NOTES.md says that `rebuild` "refuses an
  original or a backup with such a name", and without strace it does.
- Seen: `rebuilt: 10,321 records as of stamp 12000, 2 doubtful ranges`, exit code 1, and the original
  is gone. If the rebuild then fails, as with `> /dev/full`, neither file is left. A backup with that
  name is deleted too.
- It also happens with /proc and no strace, for a file that was opened under a name that it has since
  lost: `ln $hidden x.db; exec 7< x.db; rm x.db; pagedoc rebuild /dev/fd/7 -o o`. Both ways are rare.

**2. `dump` and `--backup` take minutes to refuse a large, badly damaged file.** This one is 11 GB.

    pagedoc make -o big.db --records 3000000 --fanout 4 --changes 3000000 --torn 100000 --stale 500000
    pagedoc dump big.db
    pagedoc rebuild big.db -o fresh.db
    pagedoc rebuild fresh.db --backup big.db -o other.db

- Right: a refusal within seconds, since one complaint settles it. `dump` prints all of the same
  database, undamaged, in 9 s, and `rebuild` mends the damaged one in 9 s. Rule 8 and README.md allow
  for a slow `check` in return for its memory, but neither of these lists a complaint.
- Seen, with the file cached: `dump` is silent for 124 s, and then says `that file is damaged, so
  rebuild it first`. The last command takes 120 s to say `it isn't healthy`. With half of each count,
  `dump` takes 36 s, so the time grows nearly as the square. It takes many damaged branches: a file of
  3.9 GB with the usual fanout and 120,000 damaged pages was refused in 3 s.
- `check --all` takes 125 s too, though rule 8 doesn't bind it, and it uses 680 MB.

### For the owner to decide
- **A rebuilt file that's copied over the damaged one, without shortening it, loses to the old pages
  behind it.** Its stamps start again at 1, so theirs look later. I gave each record of README.md's
  fresh.db a new value at stamp 2, and wrote that over crashed.db, as `dd conv=notrunc` would. `check`
  found 69 root causes, though the 67 pages that the header counts were a healthy tree. `rebuild` then
  gave 3,241 records from the old pages outside its doubtful ranges. README.md warns of restarted
  stamps only for a backup. Should a rebuilt file's stamp go on from the original's?
- **May a database shorten its file?** FORMAT.md doesn't say. If it may, rule 6 fails, as it did in 2%
  of the 4,000 trials. Say it drops its last page, which was free, and the power fails once the header
  is written but before the file is cut. `check` says `no torn or stale page explains these`. If only
  the cut arrives, it blames the stale header, but also calls the dropped page `cut off`.
- **Of two `--backup` options, the first is ignored without a word.** So
  `--backup noon.db --backup night.db` gave two doubtful ranges, where noon.db alone gave one. Nor is
  the first one guarded: adding `-o noon.db --force` replaces it. Should a second one be refused?

## 2027-01-07, at 22cfe56
I found three bugs. Each needs something else to change the files while a command runs. With the files
left alone, I found none.

### What I tried
- 10,000 power failures in a database of my own, each rebuilt alone and with a true backup, and
  judged against its history. Also 6,000 forged files, and 2,000 runs of `make` with odd options.
- The highest keys and stamps, values of 4,034 bytes, and rebuilt branches that are just full or one
  over. A file of 1.3 GB that was torn, half wiped or cut short took at most 4 s to rebuild.
- `--force` with links, `..`, odd and long names, and other things under the hidden file's name.
- During a rebuild: signals, a second run, and an original that's moved, replaced, cut or rewritten.
- Closed, full and slow standard output, a pipe as input, and one tree file inside another file.

I didn't try a real power cut, a full disk, or another kind of file system.

### Bugs
**1. `--force` can replace the damaged file, if the folder after `-o` is renamed during the rebuild.**
The pipe here only holds the rebuild up, as a pager or a large file would.

    pagedoc make -o app.db --records 100000 --fanout 8 --changes 50000 --torn 3000 --stale 1000
    mkdir new
    pagedoc rebuild app.db -o new/app.db --force |
      (sleep 2; mv new crash; mv app.db crash/; tail -n 1)

- Right: the damaged file survives, by rule 1. NOTES.md says that whatever gets the name during a
  rebuild is "replaced or refused by the same rules". It is refused, with exit code 2, if the folder
  keeps its name or if there's no `--force`.
- Seen: `rebuilt: 89,612 records as of stamp 150000, 4,121 doubtful ranges`, and exit code 1.
  crash/app.db is the rebuilt file, and the damaged one is gone. A backup, a symbolic link and a pipe
  are replaced in the same way. The moves can come at any time while the rebuild lists its doubts,
  so this isn't the instant before the rename that README.md warns of.

**2. A file that's written through a memory mapping isn't refused, and `rebuild` drops records with
no doubt.** A database that maps its file, and is still running, writes like this.

    pagedoc make -o live.db --records 1000000 --changes 2000
    pagedoc make -o later.db --records 1000000 --changes 3000

The two have the same size, and differ in 60 pages. On ext4, map live.db as shared, and write each of
those pages over itself, as a database that had just used them would have. Start
`pagedoc rebuild live.db -o new.db`. Once its hidden file appears, copy the 60 pages of later.db into
the mapping.

- Right: exit code 2 and no file, since NOTES.md refuses a file "that changes while it's being
  read". That's what happens if the same pages are written by `pwrite`.
- Seen, in three runs out of three: `rebuilt: 999,051 records as of stamp 1002000, 0 doubtful ranges`,
  and exit code 0. new.db lacks 133 records that the database had both before and after, and has 192
  from after that stamp. That breaks rule 5.

**3. `check` and `dump` can panic if a page is overwritten with another page while they run.**

    pagedoc make -o p.db --torn 1 --stale 1 --seed 2

In a loop, write page 131's bytes over page 2, wait 0.2 ms, put page 2 back, and wait 0.5 ms. Meanwhile,
run `pagedoc check p.db` or `pagedoc dump p.db` again and again.

- Right: "it has changed since it was read", and exit code 2, by rule 7 and NOTES.md. README.md also
  called it proved that `dump` can't crash in following a pointer, whatever has been written.
- Seen, in 271 of 5,588 runs of `check` and 212 of 5,588 of `dump`: exit code 101, with
  `stopped: Requires at src/tree_file.stet:169 (TreeFile.with_page: require @intact.has(number))`.
  It's unlikely in real use, and nothing is lost.

### For the owner to decide
These follow the rules as they stand, but could hurt a user.
- **Swapping the two names destroys the damaged file.** After one rebuild,
  `pagedoc rebuild fresh.db -o crashed.db --force` replaces crashed.db, prints `0 doubtful ranges`, and
  exits with 0. A backup that's named only after `-o` isn't guarded either. Should `--force` spare a
  tree file that no rebuild made?
- **An earlier try passes as a backup, and lost keys are then called restored.** For README.md's first
  crashed.db, `--backup fresh.db` turns `keys 9450 to 9796: lost` into `restored (taken from the
  backup, as of stamp 1)`, though the new file is the same and has none of them. Only `0 from the
  backup` hints at it. It's the known gap of a stranger's backup, but this one lies in the same folder.
- **Exit code 2 doesn't mean that the old file is still there.** A forced rebuild with no doubts, whose
  output goes to /dev/full, replaces the file and then fails. README.md warns of that.
