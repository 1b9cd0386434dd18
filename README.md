# pagedoc

A doctor for B+ tree files that were left half written by a power failure. It makes such files,
checks them, groups the complaints under the torn or stale pages that explain them, and builds a
fresh file from the leaves that can be trusted. [FORMAT.md](FORMAT.md) describes the files.

Build it with `stet build -o pagedoc`. Then crash a database and look at the damage:

    $ ./pagedoc make -o crashed.db --torn 1 --stale 1 --seed 2
    left page 131 torn
    left page 142 stale
    made 163 pages

    $ ./pagedoc check crashed.db
    page 131 is torn: only part of a write reached it
      page 131 fails its checksum
      page 2 can't reach the leaf for keys 9450 to 9796 at page 131
      page 74 can't reach its next leaf at page 131
      page 92 can't reach its previous leaf at page 131
    page 142 is stale: its last write was lost
      page 2 expects page 142 to have stamp 10710, but it has 9312
      page 2 expects page 142 to be the leaf for keys 17030 to 17187, but it's the leaf for keys 17030 to 17639
      page 53 has page 142 as its previous leaf, but that doesn't link back
      page 142 has page 128 as its next leaf, but that doesn't link back
      nothing leads to page 142, the leaf for keys 17030 to 17639
    damaged: 163 pages, 9 complaints, 2 root causes

    $ ./pagedoc rebuild crashed.db -o fresh.db
    keys 9450 to 9796: lost (no intact leaf claims them)
    keys 17030 to 17187: outdated (taken from a leaf that missed a later write)
    rebuilt: 10,321 records as of stamp 12000, 2 doubtful ranges

    $ ./pagedoc check fresh.db
    healthy: 67 pages, no complaints

`pagedoc dump FILE` prints a healthy file's records. `make` with the same seed and no `--torn` or
`--stale` gives the file as it should have been, to compare with. `make --help` has its other options.

The exit code is 0 if all is well, 1 if there's damage or doubt, and 2 if the command couldn't be done.

## Speed and memory
`check` keeps ten bits for each page, and a few megabytes besides, whatever the damage.
It lists up to 1,000 root causes with five complaints each, and counts the rest. `--all` lists
everything, and holds it all in memory. `make` holds its whole database in memory.

These were measured on a cached file of 4.4 GB, with 1.1 million pages and 70 million records.

| | Time | Memory |
|-|-:|-:|
| `check`, with 40 damaged pages | 2.6 s | 2 MB |
| `check`, with every branch torn | 8.6 s | 2 MB |
| `rebuild` | 7.8 s | 100 MB |
| `make` | 28 s | 3.4 GB |

## What's proved
- The only file that the program writes is one whose name it has just found to be free, so the
  damaged original is never written. At run time it's also denied any file but the one after `-o`.
- Of the leaves that are put forward, each key goes to one with the latest stamp that claims it, and
  a key is given up only if none claims it. Finding those leaves, and copying the winners' records,
  is only tested.
- The decoder never accepts a page whose checksum fails, and no bytes can make it crash. The rebuilt
  file's writer takes records only from decoded pages. That it copies them faithfully is only tested.

## What's only tested
These are tried on simulated power failures whose true story is known, and on pages made by hand.
- A healthy file draws no complaints, and a rebuilt file is healthy.
- Only pages that really are damaged get blamed, and every complaint is explained. Every torn page is
  found, and so is a stale page that's the only damage.
- The rebuilt records are those that a plain search of the intact leaves picks. Outside the doubtful
  ranges, they're exactly what the database held at the stamp that `rebuild` prints.
- Forged pages with good checksums don't crash or hang `check` or `rebuild`.
- A kill, a power loss or a failing disk leaves the new file whole or absent.
