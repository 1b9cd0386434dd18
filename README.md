# pagedoc

A power failure can leave a database's B+ tree file half written. `pagedoc` finds the pages that are
to blame, builds a fresh file from the pages that can be trusted, and lists the keys that are in
doubt. It never changes the damaged file.

[FORMAT.md](FORMAT.md) describes the files, whose format is invented. In short, the records are in
pages called *leaves*, and each page has a *stamp* that tells which change last wrote it.

Build the program with `stet build -o pagedoc`. The examples below run in order, in one folder. The
first makes a damaged file to practice on, and `make --help` lists its other options. With the same
seed and no `--torn` or `--stale`, it makes the file as it should have been.

    $ ./pagedoc make -o app.db --torn 1 --stale 1 --seed 2
    left page 131 torn
    left page 142 stale
    made 163 pages

The exit code is 1 if `check` or `dump` finds damage or `rebuild` has doubts, and 2 if the command
couldn't be done or its output was lost. A closed pipe ends it quietly with 141.

## Repairing a file
**1. Stop the database,** since the program can miss a write that's made while it runs.

**2. Check the file.** Each complaint is listed under the page that explains it.

    $ ./pagedoc check app.db
    page 131 is torn: only part of a write reached it
      page 131 fails its checksum
      page 2 can't reach the leaf for keys 9450 to 9796 at page 131
      page 74 can't reach its next leaf at page 131
      page 92 can't reach its previous leaf at page 131
    page 142 is stale: its last write was lost
      page 2 expects page 142 to have stamp 10710, but it has 9312
      page 2 expects page 142 to be the leaf for keys 17030 to 17187, but it's the leaf for keys 17030 to 17639
      page 53 has page 142 as its previous leaf, but that doesn't link back
      page 142 has page 128 as its next leaf, but that doesn't link back
      nothing leads to page 142, the leaf for keys 17030 to 17639
    damaged: 163 pages, 9 complaints, 2 root causes

It lists up to 1,000 root causes with five complaints each, or everything if you add `--all`. A page
that's cut off from the tree goes under the nearest damaged page above it that any intact page tells
of. Where stale pages lie among other damage, that may not be the page that cut it off.

**3. Rebuild it** under a new name, on a disk that keeps modes. The new file is private: it has mode
600 less the umask, as does the hidden file that an interrupted rebuild leaves. On FAT and many SMB
mounts, every file has the mount's mode instead.

    $ ./pagedoc rebuild app.db -o fresh.db
    keys 9450 to 9796: lost (no intact leaf claims them)
    keys 17030 to 17187: outdated (taken from a leaf that missed a later write)
    rebuilt: 10,321 records as of stamp 12000, 2 doubtful ranges

    $ ./pagedoc check fresh.db
    healthy: 67 pages, no complaints

**4. Read the doubts, and keep the list,** since the new file shows no sign of them. Every other key
is just as the database had it at the stamp on the last line. `pagedoc dump fresh.db` prints the
records.

| Word | What it means for your records in that range |
|-|-|
| lost | They're gone, and the new file has none of them. |
| outdated | They come from a leaf that missed a write. Some may be old or missing, and deleted ones may be back. |
| unconfirmed | They may well be right, but the damage hides whether they changed later. |
| tied | Two leaves are equally late, and the one on the lower page was used. The other may be the right one. |
| restored | They're as the backup had them. Later changes are missing, and **records that were deleted since may be back.** |

**5. Set the new file's owner and mode, and move it into place.** Keep the damaged file.

    $ chown --reference=app.db fresh.db
    $ chmod --reference=app.db fresh.db
    $ mv app.db damaged.db
    $ mv fresh.db app.db

**Never write it over the start of the old file,** as `dd conv=notrunc` would. Its stamps start again
at 1, so the old pages left behind it would look later, and the next rebuild would trust them.

**6. Take a fresh backup,** since older ones no longer fit those stamps. Then start the database.

### If the disk has unreadable sectors
One read error refuses the whole file. So copy it with zeros in place of those sectors, and rebuild
the copy. The `umask` keeps the copy private.

    $ (umask 077 && dd if=damaged.db of=copy.db bs=512 conv=noerror,sync status=none)
    $ ./pagedoc rebuild copy.db -o from-copy.db
    keys 9450 to 9796: lost (no intact leaf claims them)
    keys 17030 to 17187: outdated (taken from a leaf that missed a later write)
    rebuilt: 10,321 records as of stamp 12000, 2 doubtful ranges

### Filling the holes from a backup
`--backup` also takes leaves from an earlier copy of the same database's file, which is guarded just
as the damaged file is. The later leaf wins each key, so the day's work is kept.

    $ db="--records 16 --fanout 4 --seed 9"
    $ ./pagedoc make -o night.db $db --changes 0
    made 12 pages

    $ ./pagedoc make -o today.db $db --changes 8 --torn 1 --stale 1
    left page 1 stale
    left page 9 torn
    made 13 pages

    $ ./pagedoc rebuild today.db --backup night.db -o filled.db
    keys 0 to 19: outdated (taken from a leaf that missed a later write)
    keys 100 to 110: restored (taken from the backup, as of stamp 16)
    rebuilt: 19 records as of stamp 24, 2 from the backup, 2 doubtful ranges

Without the backup, keys 100 to 110 would be lost. If the backup has just the version of a leaf that
the file still points to, its records can come back with no doubt. The last line counts both kinds.

A wrong backup is refused, with no new file, for the first of these reasons that fits.
1. It isn't healthy.
2. It's later than every intact page of the file. Keep it, since **it may be your best copy.**
3. It lacks a write that the file shows it should have.
4. It has a leaf that would beat or tie with one that the file alone would trust.

**An earlier rebuild of the file is no true backup,** though it may pass as one. Its lost keys are
then called restored, but none of them comes back.

**Another database's backup can pass too,** since a file doesn't say whose it is. It can't change or
cast doubt on a key that's trusted without it. But it fills the holes with its own records, and not
always with a doubt.

    $ ./pagedoc make -o stranger.db --records 16 --fanout 4 --seed 2 --changes 3
    made 12 pages

    $ ./pagedoc rebuild today.db --backup stranger.db -o mixed.db
    keys 100 to 110: restored (taken from the backup, as of stamp 19)
    rebuilt: 21 records as of stamp 24, 6 from the backup, 1 doubtful range

Keys 0 to 19 aren't listed, yet mixed.db has the stranger's keys 11 and 12, and lacks keys 1 and 2.

### Replacing an earlier try
`rebuild` refuses a name that's taken, unless you add `--force`. Then it replaces the file that has
the name, **whatever that holds,** even if it's read-only. All else is as for a free name, so the old
file's owner and mode aren't kept.

    $ ./pagedoc rebuild today.db --backup night.db -o mixed.db --force
    keys 0 to 19: outdated (taken from a leaf that missed a later write)
    keys 100 to 110: restored (taken from the backup, as of stamp 16)
    rebuilt: 19 records as of stamp 24, 2 from the backup, 2 doubtful ranges

It still refuses a folder, a symbolic link, a pipe, a device, and the damaged file or its backup under
any name, even a hard link. Nothing is on standard output then, unless one of them got the name
during the run.

The old file stays until the finished new one is renamed over it, so the disk needs room for both.
After that rename, a rebuild can still exit with 2, if it can't sync the folder or print its last
line.

## Limits

### Names and disks
- A rebuild looks at a name just before it replaces or removes what has it. If another program moves
  a file there in the instant between the look and the rename or removal, that file is lost, even if
  it's the damaged file or the backup.
- Some disks have neither hard links nor a rename that refuses a taken name. There, a file that
  appears just before the rename may be replaced even without `--force`.
- On a disk with no journal, such as FAT or exFAT, a power loss during a forced rebuild can lose both
  the old file and the new one.
- Without /proc, an input that's named by a symbolic link is refused.

### Files that change during a run
Every command refuses a file whose size or modification time changes while it's being read. But a
write can change neither, if it goes through a memory mapping, has its time put back, or comes within
a tick of the disk's clock.

`rebuild` also keeps 64-bit hashes of each page, and refuses one that reads differently the second
time. The hashes are drawn afresh for each run, so two versions pass as one only by a remote chance.
It can still miss a write before its first read of a page or after its last. It then works from pages
of different moments, as after a power failure, and may lack the latest changes.

`check` and `dump` keep no hashes. They notice such a write only if they reread the page and find it
spoiled, or if `dump` finds that a pointer no longer fits. Otherwise `check` can give the wrong
verdict either way, and `dump` can print another version than it checked.

### Speed and memory
`check` keeps eleven bits for each page and a few megabytes besides, but `--all` holds its whole list
in memory. To stay that small, it's slower where tens of thousands of branches or free pages are
damaged. It took 25 s for 1.4 million pages with 400,000 torn, and a minute for 500 MB that were
forged to be slow. `dump` and `--backup` make the same check, and took two minutes to refuse 11 GB
with 600,000 damaged pages.

`rebuild` holds neither file whole. It needs about 110 bytes for each page, and more with a backup. A
forged file can take more than its own size: one of 130 MB took 570 MB. `make` holds its whole
database in memory.

These were measured on a cached file of 4.4 GB, with 1.1 million pages and 70 million records.

| | Time | Memory |
|-|-:|-:|
| `check`, with 40 damaged pages | 2.1 s | 2 MB |
| `check`, with every branch torn | 7.1 s | 3 MB |
| `rebuild` | 7.5 s | 115 MB |
| `rebuild`, with a backup of that size | 15 s | 165 MB |
| `make` | 28 s | 3.4 GB |

## What's proved
- **Neither the damaged file nor its backup is ever written.** The program writes only a new, hidden
  file, which gets its name by one rename once it's all written and synced. At run time it's also
  barred from writing any file but the one after `-o`.
- **Only a finished `rebuild --force` asks for a rename that can replace a file.** It first looks at
  the name, in the very folder where it will rename. It goes on only if it finds nothing, or a regular
  file whose device and inode aren't an input's.
- **A rebuild looks at the hidden name before it removes what's there,** and goes on only if that
  isn't an input either.
- **A rebuild asks for mode 600** as it creates its file, and the program never changes a mode.
- **A rebuild that finishes has written just the right records,** to the byte. A record is written
  exactly when it's in the latest intact leaf that claims its key, in either file, with a tie going to
  the lowest page. So each came from a page whose checksum passed.
- **A key is in a lost range exactly when no intact leaf of either file claims it.** Printing that
  range is only tested.
- **A file is refused as no tree file only if none of its pages starts with `PFD1`,** counting a last
  page that's cut short. It's examined only if one does.
- **No bytes can crash the code that decodes a page,** and it never accepts a failed checksum. Nor can
  `dump` crash in following a pointer while it prints, whatever has been written to the file.

The proofs take FORMAT.md as [src/layout.stet](src/layout.stet) restates it, and suppose that every
read of a page gives the same bytes. They trust Stet's library for the checksum and for each step of a
save.

## What's only tested
Everything else is only tested. The tests use pages made by hand, forged files, and simulated power
failures in two different databases. They compare the answers with what really happened, and with a
separate, plain reader of FORMAT.md.

**Checking**
- A file is called healthy exactly when the plain reader can walk it, and `dump` prints the records
  that the walk finds.
- After a power failure, only damaged pages are blamed, and every complaint is explained. Every torn
  page is found, and so is a stale page that's the only damage. With only torn pages, or just one
  stale one, a page that's cut off goes under a damaged page that led to it.
- A leaked page is blamed on nothing, unless damage hides part of the tree or the free list.
- The peak memory of `check` grows by at most 24 bits a page, from 250 MB to 1 GB, whether the
  file is healthy, torn, stale or forged. That test is skipped without GNU `time`.

**Rebuilding**
- A rebuild does finish, and its file is healthy, with each record once and in order. Outside the
  doubtful ranges, the records are just what the database held.
- The ranges that are printed, their words and the count from the backup follow the rules in NOTES.md.
  A key is doubted exactly when damage has cut its leaf off from every page with the newest stamp, and
  an outdated leaf really did miss a write.
- A true backup is never refused, and with one no key is lost or older than the backup. A wrong one is
  refused for the first reason that fits, or else leaves every trusted key alone.
- Neither forged pages nor a write between two reads crashes a command, and forged pages hang none.
- Changing files are refused as described above. `rebuild` checks its hashes on every read, and if
  they all agree, it does what it would with a quiet file that held what it read.
- After a read error in either file, or if the doubts can't be printed, no new file is made. With a
  backup, the message names the file that failed. Output that's lost is reported.

**Saving**
- A kill, a power loss or a failing disk leaves the new file whole or absent. With `--force`, the name
  has the old file or the new one, whole, and a failure before the rename keeps the old.
- A forced rebuild does replace a regular file, and is otherwise like one to a free name. Beside
  another run, it acts as if one ran after the other, or says that it's busy.
- An input is recognized under any other name, and the hidden name that's looked at is the one that
  Stet's library removes. That's tried without /proc too, unless `strace` is missing.
- Wherever a rebuild is killed, what it leaves has mode 600 less the umask, and the damaged file's
  mode is as it was. A file from `make` has mode 666 less the umask.
