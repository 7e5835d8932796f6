# Notes

## Open questions
- **Should something rebuild a lost index disk?** The list of a set's files is a catalog on its first disk, the index disk, so opening a set takes one disk and not all of them. The price is that each batch of changes ends on that disk, and that a set can't be opened without it. Nothing rebuilds it.
- **Which index disk wins, once both have been used?** An old copy can write to a disk that hasn't changed since it was made, even in a batch that then fails. The true one refuses that disk from then on, as `:newer`, and nothing overrides that. Should something?

## Rules that must always hold
1. Nothing is written to a disk other than the one requested, even if someone changes disks partway through.
2. A missing piece is reported, and never mistaken for an empty range. An empty range is one that was never written, and reads as zeros.
3. A batch of reads asks for each disk at most once, starting with the one already inserted. Rejecting a wrong or outdated disk, until the operator finds the right one or gives up, isn't asking again.
4. An old copy of a disk is never taken for the current one. An old index disk is noticed as soon as a disk that has changed since is needed. Until then it shows the files as they were. In two cases it isn't noticed even then, so it reads the old bytes and may write over the new ones. The owner has settled that both stay, since few swaps matter more.
   - The copy was made in the middle of the last batch on that disk, while the index disk was out of the drive. Repeating that very batch on a copy from just before it, and giving up, comes to the same, and a power cut in that repeat can damage the true one's data. So can a repeat that passes over other blocks than the batch did, after which the true index disk finds that disk `:damaged`.
   - The first block of that disk's newer directory is damaged, or can't be read in two tries.
5. I read back what I wrote, whichever transfers of a successful batch failed. Writing to one file never harms another.
6. If the power or the drive fails, or I give up on a batch of changes, I have all of it or none of it. A failed batch never costs me what I had, and nor does passing over a bad block.
7. The memory that's used doesn't grow with my files, my disks or my batches.

## Other rules
- Names and labels are compared exactly, so `LOG` and `log` are two files.
- A read has to lie wholly inside its file. One read that doesn't, or that names no file, refuses the whole batch.
- Writing no bytes creates the file, and never lengthens it. With empty ranges, a file can be up to 512 MB long.
- A piece takes up 8 KB of a disk's room, however little of it is written.
- Room that a batch frees can be used only by later batches, so replacing a file in one batch needs room for both.
- A new piece goes on the disk of the piece before it, or else on one that the batch needs anyway, or else on the first that holds the rest of the write, or else on the one with most room.
- A full disk has 16 blocks for rewrites. A batch that needs more fails with `:too_many_rewrites`, and has to be split. A write of more than 16 blocks moves the pieces that it replaces whole to another disk, if their own has no room and another has. It uses up room for them either way, so it can be refused as `:set_full` where two smaller writes would fit. A smaller write always needs the piece's own disk, even a retired one.
- A read that fails is tried once more. A failed write of a file's data goes to the disk's next free block, and any other failed write ends the batch.
- A batch passes over up to 16 blocks on each disk. At the 17th failed write, or if it has passed over any and no free block is left, it fails with `:drive_error`. A swap, write protection or an interrupted wait ends it at once.
- Bad blocks aren't recorded, and change neither a disk's room nor the choice of disks. So each batch tries them again, and they come out of a full disk's 16 blocks for rewrites.
- A bad block where a disk's spare directory has to go fails every batch that writes to that disk, as `:drive_error`. One in either copy of the catalog fails every change to the set, as `:in_doubt`. Neither makes do with one copy, which couldn't survive a power cut. The files can still be read, and the cure is to copy that floppy to a good one.
- A batch that changes part of a missing piece, or of a block that's damaged or can't be read, fails. So does appending to a log that ends in one. The log can go on at the next multiple of 8,192, as README.md says.
- A blank disk is one whose every block is filled with a single byte. It's always asked for, even if one is in the drive, and a used disk is never erased. So if creating a set is cut short, that disk has to be wiped before the next try. Adding a disk can just be tried again, as long as its label can be read.
- If a set is opened twice and one of the two changes it, the other is refused the disks that changed, and the index disk, until it's opened again.
- To a copy of the index disk, a disk has changed once a later batch has saved a directory on it, even if that batch never finished.
- Retiring a disk can't be undone.
