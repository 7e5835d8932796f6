# The format
A disk has 40 to 800 blocks of 1,024 bytes. Numbers are little-endian, names are 16 bytes padded with zeros, and checksums are CRC-32, apart from a data block's. README.md says what each earlier version of the package lacks.

| Blocks | What they hold |
|-|-|
| 0 | The label |
| 1–4 and 5–8 | Two slots for the directory. The catalog says which is current |
| 9–11 and 12–14 | On the index disk only, two copies of the catalog |
| The rest | Data. A block is free unless a live entry or a seal lists it |

Piece n of a file is its 8 blocks from byte n × 8,192. A disk takes as many pieces as would fit whole, with 16 blocks to spare for rewrites. Records take up to 6 of the blocks that this leaves.

## The label
`FLOPSET1` (8 bytes), the set's serial number (8), the disk's name (16), its number of blocks (2), whether it's the index disk (1), and a checksum of all those (4).

## A directory
A *mark* is a number that identifies a batch, and the section on the catalog says what it's for. The header has a stamp (4), the mark of the batch that wrote it (4), the number of entries (4), and a checksum of those (4).

Each entry has a file number (1), a bit for each of the piece's 8 blocks, from the lowest (1), and a piece number (2). Then, for each block, it has the block's number (2) and the low 16 bits of its checksum (2). Block number 0 means that it was never written, or was cut off.

If a block's bit is set, its checksum is an XXH64 with seed 0. If not, it's a CRC-32, which only a version from before hashed blocks wrote.

An entry is live only if the catalog puts that piece on this disk.

If a batch has a mark, each of its directories ends in a *seal*, which the header counts as an entry. Its file number is 255, and it lists the 3 blocks of the batch's record, without checksums, or none on the index disk. Its last 4 bytes are the mark, XORed with the checksum of the directory up to there. So the whole directory has the same checksum as the mark's 4 bytes, which can be worked out before it's written. A version from before rebuilds wrote no seals.

The block with the header is written last.

## The catalog
| At byte | What |
|-|-|
| 0 | The revision (4), the number of disks (2) and the number of runs (2) |
| 8 | 16 disks, the index disk first. Each has a name (16), its number of blocks (2), its flags (1), and its current directory's slot (1), stamp (4) and checksum (4). Then comes its mark (4) |
| 520 | 64 files, each a name (16) and a size (4). An unused one is all zeros |
| 1800 | 200 runs of pieces, in order. Each has a file number (1), a disk number (1), and a first (2) and last (2) piece |
| 3000 | Each of the 16 disks' earlier mark (4) |
| 3064 | The stamp of the index disk's directory when it was last rebuilt on a blank floppy, or else 0 (4) |
| 3068 | A checksum of all that comes before (4) |

A disk's flags are 1 if it's retired, plus 2 if it's *unconfirmed*, because a rebuild brought back a batch that may not have reached it. No batch is made while a disk is unconfirmed, so no record has that flag.

A run has a *cut* if a file was shortened to end inside its last piece. Only the first k bytes of that piece count, from 1 to 8,191, whatever its entry lists. Such a run has 128 added to its file number, and 16 × (k div 512) to its disk number. In place of its last piece, it has last − first + 128 × (k mod 512). The first write that goes past byte k takes the later blocks off the entry, fills the rest of k's own block with zeros, and makes the run an ordinary one again.

The whole copy with the higher revision counts. A directory's stamp is the revision that made it current, and a stamp of 0 in the catalog means that the disk has no directory yet.

A rebuild onto a blank floppy moves the index disk's stamp to byte 3064, and leaves it with no directory but the lost one's checksum. From then on, a piece that the catalog puts there and that has no entry is a lost one.

A disk is outdated if its current slot has a lower stamp than the catalog says. If either slot has a higher one, it's the catalog that is outdated, with one exception. Before a batch writes to other disks, it gives each a new mark in the catalog, and its directories carry that mark. The mark that was there becomes the earlier mark. So a later directory with either mark, in the slot that isn't current, is what an unfinished batch left, and is ignored. A mark of 0 means that there's none, and a batch that finishes sets both to 0.

On a disk with an earlier mark, a batch fills the first block of the other slot with zeros before it writes anything else, so that no directory outlasts its blocks.

A batch refuses a disk that has its own mark already, since only another index disk can have put it there. It then takes the mark off that disk and off those that it had yet to reach.

If a disk has both already, the batch first fills the first block of its other slot with zeros, and then drops both. A mark is never used again, since a copy of the index disk may still have it.

## A record
Before it saves a directory on any disk but the index disk, a batch puts a record in 3 free blocks there. That has the form of a catalog. Its files and runs are from after the batch, and all else is from just after the batch gave out its mark. If the batch writes pieces to the index disk, that has the mark too, so the marks say which disks it writes to.

To get the catalog that the batch would save, add 1 to the revision. Then give each disk that has the mark its other slot, the new revision as its stamp, and the checksum of a sealed directory.

A copy that leaves the batch out keeps its own catalog instead, and drops its marks unless its revision is one of its disks' stamps.

A rebuild then gives each listed disk the mark of any later directory there that it's leaving out. Its revision is higher than every stamp that it saw.
