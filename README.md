# pagedoc

A doctor for B+ tree files that were left half written by a power failure. It makes such files,
checks them, groups the complaints under the torn or stale pages that explain them, and builds a
fresh file from the leaves that can be trusted. [FORMAT.md](FORMAT.md) describes the files.

Build it with `stet build -o pagedoc`. Then crash a database and look at the damage:

    $ ./pagedoc make -o crashed.db --torn 1 --stale 1 --seed 2
    left page 131 torn
    left page 142 stale
    made 163 pages

    $ ./pagedoc check crashed.db
    page 131 is torn: only part of a write reached it
      page 131 fails its checksum
      page 2 can't reach the leaf for keys 9450 to 9796 at page 131
      page 74 can't reach its next leaf at page 131
      page 92 can't reach its previous leaf at page 131
    page 142 is stale: its last write was lost
      page 2 expects page 142 to have stamp 10710, but it has 9312
      page 2 expects page 142 to be the leaf for keys 17030 to 17187, but it's the leaf for keys 17030 to 17639
      page 53 has page 142 as its previous leaf, but that doesn't link back
      page 142 has page 128 as its next leaf, but that doesn't link back
      nothing leads to page 142, the leaf for keys 17030 to 17639
    damaged: 163 pages, 9 complaints, 2 root causes

    $ ./pagedoc rebuild crashed.db -o fresh.db
    keys 9450 to 9796: lost (no intact leaf claims them)
    keys 17030 to 17187: outdated (taken from a leaf that missed a later write)
    rebuilt: 10,321 records as of stamp 12000, 2 doubtful ranges

    $ ./pagedoc check fresh.db
    healthy: 67 pages, no complaints

A page that damage has cut off from the tree is listed under the nearest damaged page above it that
any intact page tells of. Where stale pages lie among other damage, this can be another damaged page
than the one that cut it off.

A rebuilt file has mode 600, less the umask, whatever the original's mode or group. So does the hidden
file that an interrupted rebuild leaves. **Set its owner and mode when you put it into service,** with
`chown` and `chmod`. Rebuild onto a disk that keeps modes: on FAT and many SMB mounts, every file has
the mount's mode instead. `make` gives the usual permissions.

**Move a rebuilt file into place,** with `mv`, and never write it over the start of the old one, as
`dd conv=notrunc` would. Its stamps start again at 1, so the old pages that are left behind it would
look later, and the next rebuild would trust their records.

`pagedoc dump FILE` prints a healthy file's records. `make` with the same seed and no `--torn` or
`--stale` gives the file as it should have been, to compare with. `make --help` has its other options.

The exit code is 1 if `check` or `dump` finds damage or `rebuild` has doubts, and 2 if the command
couldn't be done or its output was lost. A closed pipe ends it quietly with 141.

One read error refuses the whole file. If yours has unreadable sectors, first copy it with a tool that
puts zeros in their place, and rebuild the copy. The `umask` here keeps the copy private too.

    $ (umask 077 && dd if=crashed.db of=copy.db bs=512 conv=noerror,sync)
    $ ./pagedoc rebuild copy.db -o fresh.db

## Filling the holes from a backup
`rebuild FILE --backup OLD -o NEW` also takes leaves from OLD, an earlier copy of the same database's
file. The later leaf wins each key, whichever file it's in, so the day's work is kept. OLD is guarded
as FILE is: it's never changed, and it's refused for a read error or if it changes while it's read.

    $ db="--records 16 --fanout 4 --seed 9"
    $ ./pagedoc make -o night.db $db --changes 0
    made 12 pages

    $ ./pagedoc make -o today.db $db --changes 8 --torn 1 --stale 1
    left page 1 stale
    left page 9 torn
    made 13 pages

    $ ./pagedoc rebuild today.db --backup night.db -o filled.db
    keys 0 to 19: outdated (taken from a leaf that missed a later write)
    keys 100 to 110: restored (taken from the backup, as of stamp 16)
    rebuilt: 19 records as of stamp 24, 2 from the backup, 2 doubtful ranges

Without the backup, keys 100 to 110 would be lost. A *restored* range is as the backup had it, so it
lacks any later change, and **it may bring back records that were deleted since.** If the backup has
just the version of a leaf that a current page points to, that comes back with no doubt. The last
line counts the records of both kinds.

The wrong backup is refused, with exit code 2 and no new file, for the first of these that fits.
1. It isn't healthy.
2. No intact page of FILE is as late as it is. Keep such a backup, since **it may be the best copy
   that you have.**
3. It lacks a write that FILE shows it should have.
4. It has a leaf that would beat or tie with one that FILE alone would trust.

**Take a fresh backup after each rebuild.** Stamps start again at 1 in a rebuilt file, so an older
backup is a stranger to it.

**An earlier try is no true backup.** A file that was rebuilt from FILE may pass as one, but it has
the same holes. Keys that were lost are then called restored, though none of them comes back.

**A stranger's backup can still pass,** since a file doesn't say which database it belongs to. It
can't change or cast doubt on a key that's trusted without it. But it fills the holes with its own
records, and not always with a doubt. Here another database wrote the same page at the same stamp:

    $ ./pagedoc make -o stranger.db --records 16 --fanout 4 --seed 2 --changes 3
    made 12 pages

    $ ./pagedoc rebuild today.db --backup stranger.db -o mixed.db
    keys 100 to 110: restored (taken from the backup, as of stamp 19)
    rebuilt: 21 records as of stamp 24, 6 from the backup, 1 doubtful range

Keys 0 to 19 aren't listed, yet mixed.db has keys 11 and 12, which this database never had, and lacks
its keys 1 and 2.

## Replacing an earlier try
`rebuild` refuses a name that's taken, unless you add `--force`. Then the rebuilt file replaces the
one that has the name, whatever that holds, and even if it's read-only.

    $ ./pagedoc rebuild today.db --backup night.db -o filled.db --force

The output, the exit code and the new file are those of a rebuild to a free name. So the new file is
private, and doesn't keep the old one's owner or mode.

The old file goes only in the step that puts the finished new one in its place, so the disk needs room
for both. A rebuild that's refused, or that fails or is killed before that step, leaves it as it was.
After that step, one can still exit with 2, if it can't sync the folder or print its last line. A
power loss leaves either file whole, unless the disk has no journal: FAT and exFAT can lose both.

These are still refused, with exit code 2 and nothing on standard output.
- A folder, a symbolic link, a pipe or a device.
- The file to rebuild or its backup, under any name, even a second hard link.

Each is also refused if it gets the name during the rebuild, though the doubts are listed by then.

`make` has no such option.

## If a file changes during a run
**Stop the database first.** Every command refuses a file whose size or modification time changes
while it's being read, with `it has changed since it was read` and exit code 2. But a write through a
memory mapping may change neither, and nor may one whose time is put back, or that comes within a tick
of the disk's clock.

`rebuild` never mixes two versions of one page, even then. It keeps 64-bit hashes of each page of the
file and the backup, and refuses in the same way if a page reads differently the second time. The
hashes are drawn afresh for each run, so two versions can pass as one only by a remote chance.

It can still miss such a write if that comes before its first read of the page, or after its last. It
then works from pages of different moments, as after a power failure, and may lack the latest changes.

`check` and `dump` keep no hashes. They notice such a write only if they read the page again and find
it spoiled, or if `dump` finds that a pointer no longer fits. Otherwise `check` can call a healthy file
damaged or a damaged one healthy, and `dump` can print records from another version than it checked.

## Speed and memory
`check` keeps eleven bits for each page, and a few megabytes besides, whatever the damage. To stay
within that, it rereads the pages that lead to damage for every 8,192 pages that are cut off, so it's
slower on a file that has tens of thousands of damaged branches or free pages: 25 s for 1.4 million
pages of which 400,000 are torn, and a minute for 500 MB that were forged to be slow. `dump`
and `--backup` make the same check, so they can be as slow to refuse a file as `check` is to examine
it: two minutes for one of 11 GB with 600,000 damaged pages.

It lists up to 1,000 root causes with five complaints each, and counts the rest. `--all` lists
everything, and holds it all in memory.

`rebuild` needs about 110 bytes for each page, for its leaves and hashes. It
also keeps an entry for each pointer to a leaf that isn't there, so a forged file can take more, even
more than its own size: one of 130 MB took 570 MB. A backup's pages add to that, but neither file is
held whole. `make` holds its whole database in memory.

These were measured on a cached file of 4.4 GB, with 1.1 million pages and 70 million records.

| | Time | Memory |
|-|-:|-:|
| `check`, with 40 damaged pages | 2.1 s | 2 MB |
| `check`, with every branch torn | 7.1 s | 3 MB |
| `rebuild` | 7.5 s | 115 MB |
| `rebuild`, with a backup of that size | 15 s | 165 MB |
| `make` | 28 s | 3.4 GB |

## What's proved
**Neither the original nor its backup is ever written.** The only file that the program writes is a
new one, which gets its name by one rename, after all of it has been written and synced. At run time
it's also barred from writing any file but the one after `-o`.

**Without `rebuild --force`, no file is ever replaced.** The rename fails if the name is taken.

**With it, only a finished rebuild replaces a file.** It must never replace the original or its
backup, but only part of that is proved. Once the new file is synced, it looks at what has the name,
in the very folder where it will rename, even if that has been moved. It goes on only if it finds
nothing, or a regular file that's neither of those two. Recognizing them under another name is only
tested. The look misses a file that another program puts there in the instant before the rename.

**It checks before it removes the hidden file that an interrupted save left.** Before it starts
its own, `rebuild` looks at the hidden name in the same way, and goes on only if neither input has
it. That look has the same limits. That it's at the very name that Stet's library removes is only
tested.

**A rebuilt file is private from the start.** `rebuild` asks for mode 600 as it creates its hidden
file, and the program never changes a mode. Applying that mode and the umask is left to Stet's library
and the system, and is only tested.

**A rebuild writes just the right records.** If `rebuild` finishes, then the pages that it wrote have
a record, with its key and every byte of its value, exactly when that record is in the leaf that wins
its key. That's the latest of all the intact leaves of the file and any backup that claim the key, or
in a tie the one on the lowest page. So every record came from a page whose checksum passed, and none
that won is left out. "Intact" and "record" mean what FORMAT.md says, as restated in
[src/layout.stet](src/layout.stet).

**A key is in a *lost* range exactly when no intact leaf claims it,** in the file or any backup.

**A file or a backup is refused as no tree file only if none of its pages starts with `PFD1`,**
counting a last page that's cut short. A file is only ever examined if one of them does.

**No bytes can crash the code that decodes a page,** and it never accepts one whose checksum fails.
Nor can `dump` crash in following a pointer while it prints, whatever has been written to the file.
The rest of the program is only tested for crashes.

The proofs stop at these points.
- Those about what a file holds suppose that every read of a page gives the same bytes. `rebuild`
  checks that on every read, by its hashes, and that check is only tested.
- They say which records are in the new file's leaves. That each is there only once, that they're in
  order, and that the checksums, ranges, branches and header around them are right, is only tested.
  So is that `rebuild` does finish, and that it prints the ranges that it worked out.
- They trust Stet's library for the checksum and for each step of a save. That a power loss during
  the rename leaves one file or the other is only tested.
- Some disks have neither hard links nor a rename that refuses a taken name. There the library looks
  and then renames, so a file that appears in between may be replaced, even without `--force`.
- They say nothing of `check`'s verdicts, of what `dump` prints, or of the other four kinds of
  doubt. Nor do they say which backups are refused, or that the count from the backup is right.

## What's only tested
These are tried on pages made by hand, and on simulated power failures whose true story is known.
Those strike two databases: the one behind `make`, and one written for the tests. That has keys up
to the very top, huge stamps and values of up to 4,034 bytes, and it moves records between neighbors.
"Plain" means a separate reader of FORMAT.md, which uses none of the program's code.
- A file is called healthy exactly when a plain walk down from its header gets through, and `dump`
  then finds the records that the walk does. That's tried on forged files with good checksums too.
- A rebuilt file is healthy, both to `check` and to that walk.
- Only pages that really are damaged get blamed, and every complaint is explained. Every torn page is
  found, and so is a stale page that's the only damage. With only torn pages, or just one stale
  one, a page that's cut off goes under a damaged page that led to it.
- A leaked page is blamed on nothing, unless damage hides part of the tree or the free list.
- Outside the doubtful ranges, the rebuilt records are exactly what the database held at the stamp
  that `rebuild` prints.
- Each doubtful range has just the ends and the word that the rules in NOTES.md give. A key is doubted
  exactly when damage has really cut its leaf off from every page that has the newest stamp. A leaf
  that's called outdated really did miss a write.
- A true backup is never refused. With one, no key is lost, each is as the database had it at the
  backup's stamp or later, and those outside the doubtful ranges are as it had them at the last.
- Strangers' backups, and those of copies that went their own way, are refused for just the first
  reason that fits. One that passes neither changes nor casts doubt on a key that's trusted without
  it. The doubts and the count from the backup are just those that the rules give.
- The peak memory of `check` grows by no more than 24 bits a page from a file of 250 MB to one of
  1 GB, whether they're healthy, torn, stale or forged. test/memory.stet measures that with GNU
  `time`, and is skipped on a machine without it.
- Forged pages with good checksums don't crash or hang `check` or `rebuild`.
- A file that's written to while it's being read is refused, by `check`, `rebuild` and `dump`, if the
  write changes its size or modification time.
- Whatever is written to the file or the backup, between any two reads, and even if the time stays,
  `rebuild` refuses it just if it has read two versions of a page. Otherwise it does what it would
  with a quiet file that held what it read.
- No write between any two reads crashes `check`, `dump` or `rebuild`.
- If any one read fails, `rebuild` refuses the file and makes no new one.
- So it does if a backup can't be read or is written to, and the message names the backup.
- Output that's lost is reported, and a `rebuild` that can't list its doubts makes no file.
- A kill, a power loss or a failing disk leaves the new file whole or absent. With `--force`, a name
  that had a file has that one or the new one, whole, and a failure before the rename keeps the old.
- A forced rebuild does replace a regular file, with the output, exit code and bytes of a rebuild to a
  free name. Beside another run, it acts as if one ran after the other, or says that it's busy.
- An original or a backup that has the hidden name is refused and kept, whatever the new file is
  called, by whatever name it was opened, and with no /proc. test/no_proc.sh imitates that with
  `strace`, and is skipped on a machine without it.
- Wherever a rebuild is killed, what it leaves has mode 600 less the umask, and the original's mode
  is as it was. A file from `make` has mode 666 less the umask.
