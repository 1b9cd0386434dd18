# The tree file format

A tree file is a B+ tree in pages of 4,096 bytes, which are updated in place. Page 0 is the header.
Every other page is either a node of the tree or on the free list, exactly once. A key is a number
from 0 to 2^63 − 2, and a value is up to 4,034 bytes. A database never shortens its file: a page that
it no longer needs goes on the free list.

## Stamps
Each change to the database has a stamp, which is higher than the last. A page holds the stamp of
the change that last wrote it. A *pointer* is a page number (4 bytes) and the stamp that the page
should have (8 bytes). So a change that writes a node also writes each branch above it, and the
header.

## A page
Numbers are little-endian, the top bit of a key or a stamp is clear, and unused bytes are zero.

| At | Bytes | Field |
|-:|-:|-|
| 0 | 4 | `PFD1` |
| 4 | 1 | Kind: 1 for the header, 2 for a node, 3 for a free page |
| 5 | 1 | A node's level, which is 0 for a leaf. In the header, the root's level |
| 6 | 2 | How many records or children a node has |
| 8 | 4 | The page's own number |
| 12 | 4 | A leaf's previous leaf, or 0 |
| 16 | 4 | A leaf's next leaf, or 0 |
| 20 | 4 | A free page's rank: the list's length from here on. In the header, its whole length |
| 24 | 8 | Stamp |
| 32 | 8 | The lowest key that a node claims |
| 40 | 8 | One more than the highest key that it claims |
| 48 | 4,044 | Body |
| 4,092 | 4 | CRC-32C of all the bytes before it |

| Page | Body |
|-|-|
| Header | A pointer to the root, a pointer to the first free page, and the number of pages (4 bytes) |
| Leaf | Records in rising order: a key (8 bytes), the value's size (2 bytes) and the value |
| Branch | From 1 to 202 children in rising order: the child's lowest key (8 bytes) and a pointer |
| Free page | A pointer to the next free page, unless the rank is 1 |

The root claims every key, and a branch's children divide its range among them with no gap.

A page is *intact* if its checksum passes, it has its own number, and it follows this layout, with
its keys in order and inside its range. None of its pointers is to page 0, or has a later stamp than
the page itself.
