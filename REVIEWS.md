# Reviews

## 2027-01-07, at 22cfe56
I found three bugs. Each needs something else to change the files while a command runs. With the files
left alone, I found none.

### What I tried
- 10,000 power failures in a database of my own, each rebuilt alone and with a true backup, and
  judged against its history. Also 6,000 forged files, and 2,000 runs of `make` with odd options.
- The highest keys and stamps, values of 4,034 bytes, and rebuilt branches that are just full or one
  over. A file of 1.3 GB that was torn, half wiped or cut short took at most 4 s to rebuild.
- `--force` with links, `..`, odd and long names, and other things under the hidden file's name.
- During a rebuild: signals, a second run, and an original that's moved, replaced, cut or rewritten.
- Closed, full and slow standard output, a pipe as input, and one tree file inside another file.

I didn't try a real power cut, a full disk, or another kind of file system.

### Bugs
**1. `--force` can replace the damaged file, if the folder after `-o` is renamed during the rebuild.**
The pipe here only holds the rebuild up, as a pager or a large file would.

    pagedoc make -o app.db --records 100000 --fanout 8 --changes 50000 --torn 3000 --stale 1000
    mkdir new
    pagedoc rebuild app.db -o new/app.db --force |
      (sleep 2; mv new crash; mv app.db crash/; tail -n 1)

- Right: the damaged file survives, by rule 1. NOTES.md says that whatever gets the name during a
  rebuild is "replaced or refused by the same rules". It is refused, with exit code 2, if the folder
  keeps its name or if there's no `--force`.
- Seen: `rebuilt: 89,612 records as of stamp 150000, 4,121 doubtful ranges`, and exit code 1.
  crash/app.db is the rebuilt file, and the damaged one is gone. A backup, a symbolic link and a pipe
  are replaced in the same way. The moves can come at any time while the rebuild lists its doubts,
  so this isn't the instant before the rename that README.md warns of.

**2. A file that's written through a memory mapping isn't refused, and `rebuild` drops records with
no doubt.** A database that maps its file, and is still running, writes like this.

    pagedoc make -o live.db --records 1000000 --changes 2000
    pagedoc make -o later.db --records 1000000 --changes 3000

The two have the same size, and differ in 60 pages. On ext4, map live.db as shared, and write each of
those pages over itself, as a database that had just used them would have. Start
`pagedoc rebuild live.db -o new.db`. Once its hidden file appears, copy the 60 pages of later.db into
the mapping.

- Right: exit code 2 and no file, since NOTES.md refuses a file "that changes while it's being
  read". That's what happens if the same pages are written by `pwrite`.
- Seen, in three runs out of three: `rebuilt: 999,051 records as of stamp 1002000, 0 doubtful ranges`,
  and exit code 0. new.db lacks 133 records that the database had both before and after, and has 192
  from after that stamp. That breaks rule 5.

**3. `check` and `dump` can panic if a page is overwritten with another page while they run.**

    pagedoc make -o p.db --torn 1 --stale 1 --seed 2

In a loop, write page 131's bytes over page 2, wait 0.2 ms, put page 2 back, and wait 0.5 ms. Meanwhile,
run `pagedoc check p.db` or `pagedoc dump p.db` again and again.

- Right: "it has changed since it was read", and exit code 2, by rule 7 and NOTES.md. README.md also
  called it proved that `dump` can't crash in following a pointer, whatever has been written.
- Seen, in 271 of 5,588 runs of `check` and 212 of 5,588 of `dump`: exit code 101, with
  `stopped: Requires at src/tree_file.stet:169 (TreeFile.with_page: require @intact.has(number))`.
  It's unlikely in real use, and nothing is lost.

### For the owner to decide
These follow the rules as they stand, but could hurt a user.
- **Swapping the two names destroys the damaged file.** After one rebuild,
  `pagedoc rebuild fresh.db -o crashed.db --force` replaces crashed.db, prints `0 doubtful ranges`, and
  exits with 0. A backup that's named only after `-o` isn't guarded either. Should `--force` spare a
  tree file that no rebuild made?
- **An earlier try passes as a backup, and lost keys are then called restored.** For README.md's first
  crashed.db, `--backup fresh.db` turns `keys 9450 to 9796: lost` into `restored (taken from the
  backup, as of stamp 1)`, though the new file is the same and has none of them. Only `0 from the
  backup` hints at it. It's the known gap of a stranger's backup, but this one lies in the same folder.
- **Exit code 2 doesn't mean that the old file is still there.** A forced rebuild with no doubts, whose
  output goes to /dev/full, replaces the file and then fails. README.md warns of that.
