# Notes

## Rules that must always hold
1. Nothing is written to a disk other than the one requested, even if someone changes disks partway through.
2. A missing piece is reported, and never mistaken for an empty range. An empty range is one that was never written, and reads as zeros. What was cut off a file counts as never written.
3. A batch of reads asks for each disk at most once, starting with the one already inserted. Rejecting a wrong or outdated disk, until the operator finds the right one or gives up, isn't asking again.
4. An old copy of a disk is never taken for the current one. An old index disk is noticed as soon as a disk that has changed since is needed, even if the batch that saved a directory there never finished. In two cases it isn't noticed even then, so it reads the old bytes and may write over the new ones. The owner has settled that both stay, since few swaps matter more.
   - The copy was made in the middle of the last batch on that disk, while the index disk was out of the drive. Two things come to the same. One is an index disk whose failed batch a rebuild has counted as finished. The other is a copy from just before a batch that repeats it, at the same count of the drive's door, and is given up or breaks off before it can save that it was refused.
   - The first block of that disk's newer directory is damaged, or can't be read in two tries.
5. I read back what I wrote, whichever transfers of a successful batch failed. Writing to or shortening one file never harms another, and shortening changes no byte before the new end.
6. If the power or the drive fails, or I give up on a batch of changes, I have all of it or none of it. A failed batch never costs me what I had, and nor does passing over a bad block.
7. The memory that's used doesn't grow with my files, my disks or my batches.
8. A rebuilt set shows my files as they stood after one batch. What it can't find is reported as missing, and never as empty or as another batch's bytes.
9. A rebuild writes only to the new index disk. One that fails or breaks off costs me nothing, and I can try again, after wiping the blank floppy if need be.
10. A disk that a rebuild didn't list is kept safe in two ways.
    - If that disk has a later batch than the one that came back, it's refused as `:newer` until a rebuild lists it, even if the listed disks suggest that the batch failed. It may have finished, and taking the disk would write over it. The same goes for the true disk, if an old copy was listed in its place.
    - No batch of changes leaves it outdated for good because the last batch never reached it, unless I've retired it.
11. The package can be added to a program with no report of an unproved claim.

## Other rules

### Files
- Names and labels are compared exactly, so `LOG` and `log` are two files.
- A read has to lie wholly inside its file, and a shortening can't go past the end. One that does, or that names no file, refuses its whole batch.
- Writing no bytes creates the file, and never lengthens it. With empty ranges, a file can be up to 512 MB long. Zeros that were written come back as `:bytes`.
- A write past a file's end needs only the disks of the pieces that it writes to. So a log whose end is missing can also go on at the next multiple of 8,192, which keeps that end in case it turns up. The gap is missing to the end of the damaged block, or all through if its disk is lost.
- A piece with a cut keeps its blocks until a write goes past the cut. That write counts as rewriting those that it replaces, and the one that the cut is in.
- A write fails if it changes only part of a missing piece, or of a block that's damaged or can't be read. A lost piece keeps its room, and one write restores it by covering it from its start to its end, or to the file's end.

### Room and swaps
- A piece takes up 8 KB of a disk's room, however little of it is written. Removing or shortening frees each piece that's wholly gone, but only for later batches, so replacing a file in one batch needs room for both.
- A new run begins at each change of disk, after each empty piece, and after a cut.
- A new piece goes on the disk of the piece before it, or else on the first that the batch needs anyway, or else on the first that holds the rest of the write, or else on the one with most room. A disk is needed anyway if the batch has already written to it, or if a later change, or the rest of this one, writes to a piece that's on it.
- A full disk has 16 blocks for rewrites, unless records take some, on a disk other than the index disk whose size isn't a multiple of 8. A batch that needs more fails with `:too_many_rewrites`.
- A write of more than 16 blocks moves the pieces that it replaces whole to another disk, if their own has no room and another has. It uses up room for them either way, so it can be refused as `:set_full` where two smaller writes would fit. A smaller write always needs the piece's own disk, even a retired one.
- If two batches in a row were left unfinished on a disk, the next one starts with an extra visit to that disk, and then to the index disk.

### Disks and the drive
- A blank disk is one whose every block is filled with a single byte. It's always asked for, even if one is in the drive, and a used disk is never erased. So if creating a set breaks off, that disk has to be wiped before the next try. Adding a disk can just be tried again, as long as its label can be read.
- No call undoes a retiring, apart from a rebuild.
- A read that fails is tried once more. A failed write of data or of a record goes to the disk's next free block. The 17th on a disk fails the batch with `:drive_error`, and so does running out of free blocks after one. Any other failed write ends the batch, with `:in_doubt` if it was the catalog's. A swap, write protection or an interrupted wait ends it at once.
- Bad blocks aren't recorded, and change neither a disk's room nor the choice of disks. So each batch tries them again, and they come out of a full disk's blocks for rewrites.
- If a set is opened twice, or from two copies of its index disk, and one changes it, the other is refused the disks that changed. For a set that was opened twice, that includes the index disk, and lasts until it's opened again.
- A copy of the index disk that repeats the batch it missed is refused that disk as `:newer`, before it writes there. It may then ask for the index disk, to save that, so that a second try is refused too.
- For each request, the simulated operator tries every floppy with the right sticker once.

### Which batch a rebuild brings back
- A rebuild refuses an empty list, a repeated label or more than 15, and rejects an index disk that's listed. Without a serial number, the first listed disk says which set it is. The new index disk keeps the lost one's label and size.
- A failed batch counts as finished if every listed disk that it needed still has its directory, and no later batch there shows that it failed. If no batch counts, the rebuild fails with `:no_batch`. A listed disk that joined the set after the batch isn't in the rebuilt set.
- A batch looks unfinished, so that the one before comes back, if its directory or all its records are damaged, or if that directory's first block can't be read. If the rest of the directory or the record can't be read, the rebuild fails with `:drive_error`.
- A listed disk that the others show to be an old copy counts as unlisted, and its pieces are missing. A copy from just before the last batch can instead make that batch look unfinished.
- Of two index disks that were both used, a rebuild follows the one whose last batch on a listed disk has the higher revision. In a tie, it's the one that wrote to the listed disk whose label sorts first. The other's changes are dropped, and a disk that it changed twice is missing, as `:newer`.
- A batch keeps new bytes out of a removed, cut-off or moved piece's block that had the same checksum, if any other free block will do. That doesn't cover a torn write, a block that a batch rewrote before a copy left it out, or a disk that another index disk has used twice. There it's the checksum alone that keeps other bytes out of a file that comes back.

### Rebuilding onto a copy
- The first copy that fits is used. It brings back any pieces that an earlier rebuild onto a blank floppy lost.
- A copy may leave the last batch out only if it has missed no other finished batch's pieces, on any disk. It may have later pieces only if it knows that batch as unfinished, so one that was used on its own and wrote pieces is rejected.
- Such a copy is also rejected if the directory that it needs on a listed disk of that batch has been replaced, erased or damaged, or can't be read. The owner has settled that, since accepting it would leave the whole disk refused, against rule 6.
- When a batch is left out, the set is as the copy shows it, apart from confirming the disks that are listed. A disk that was added since has to be wiped before it's added again. Blocks that a later batch reused read as `:damaged`, and if they held a record, that disk is no help to a rebuild until another batch finishes there.
- An unlisted disk with any unfinished batch is then refused as `:newer`, unless a batch with pieces was the last thing that the copy saved. Otherwise the copy can't tell an earlier batch from a later one.

### Unlisted disks
- A batch visits its disks from the last that was added to the first. An unlisted disk that it needed is unconfirmed unless it left its directory on a listed disk that it visits later. Each rebuild decides that afresh, even for a disk that had been retired, and even if a copy or a later record shows that the batch finished.
- A disk stays unconfirmed when the set is opened again, and keeps its room. Even an empty batch is refused, before any other refusal, naming the first such disk in the set. Reading, adding a disk and retiring one still work.
- If a rebuild lists that disk and the batch never reached it, the batch before comes back, and a copy has to fit that one.
- To get the files off a disk that was retired and left outdated, rebuild onto a spare blank floppy and list that disk alone. That set has the files as they were after the disk's own last batch. Make no changes there, and wipe the spare.
- If a failed batch comes back, an unlisted disk from which a later try had erased it is `:outdated`, but changes aren't refused. It stays so unless a rebuild lists it before any change is made.
