# Notes

## Rules that must always hold
1. Nothing is written to a disk other than the one requested, even if someone changes disks partway through.
2. A missing piece is reported, and never mistaken for an empty range. An empty range is one that was never written, and reads as zeros. What was cut off a file counts as never written.
3. A batch of reads asks for each disk at most once, starting with the one already inserted. Rejecting a wrong or outdated disk, until the operator finds the right one or gives up, isn't asking again.
4. An old copy of a disk is never taken for the current one. An old index disk is noticed as soon as a disk that has changed since is needed. Until then it shows the files as they were. In two cases it isn't noticed even then, so it reads the old bytes and may write over the new ones. The owner has settled that both stay, since few swaps matter more.
   - The copy was made in the middle of the last batch on that disk, while the index disk was out of the drive. Two things come to the same. One is an index disk whose failed batch a rebuild has counted as finished. The other is a copy from just before a batch that repeats it, at the same count of the drive's door, and is given up or cut short before it can save that it was refused.
   - The first block of that disk's newer directory is damaged, or can't be read in two tries.
5. I read back what I wrote, whichever transfers of a successful batch failed. Writing to one file never harms another.
6. If the power or the drive fails, or I give up on a batch of changes, I have all of it or none of it. A failed batch never costs me what I had, and nor does passing over a bad block.
7. The memory that's used doesn't grow with my files, my disks or my batches.
8. A rebuilt set shows my files as they stood after one batch. What it can't find is reported as missing, and never as empty or as another batch's bytes.
9. A rebuild writes only to the new index disk. One that fails or is cut short costs me nothing, and I can try again, after wiping the blank floppy if need be.
10. A disk that a rebuild didn't list, and that turns up with a later batch than the one that came back, is refused as `:newer` until a rebuild lists it, even if the listed disks suggest that the batch failed. It may have finished, and taking the disk would write over it. The same goes for the true disk, if an old copy was listed in its place.
11. After a rebuild, no batch of changes leaves an unlisted disk outdated for good because the last batch never reached it, unless I've retired that disk.
12. Shortening a file changes no byte before its new end, and no other file.
13. The package can be added to a program with no report of an unproved claim.

## Other rules
- Names and labels are compared exactly, so `LOG` and `log` are two files.
- A read has to lie wholly inside its file. One read that doesn't, or that names no file, refuses the whole batch.
- Writing no bytes creates the file, and never lengthens it. With empty ranges, a file can be up to 512 MB long.
- Shortening gives a file exactly the new size, in its order in the batch, and needs only the index disk. A size of 0 keeps the file, and the size that it has changes nothing. A larger size, or a name that's no file's, refuses the whole batch.
- Bytes that were cut off don't come back when the file grows again, only when a rebuild undoes the shortening. A write past the new end leaves a gap that reads as zeros, and needs only the disks of the pieces that it writes to.
- The first write past a new end, in the same piece, also changes the block that this end is in, so it fails if that's damaged, unless it replaces the whole block. The piece's later blocks aren't read, but writing to them counts as rewriting. Until that write, the piece ends its run, and earlier versions of the package can't open the set.
- A piece takes up 8 KB of a disk's room, however little of it is written. Shortening gives back the room of each piece that lies wholly past the new end.
- Room that a batch frees can be used only by later batches, so replacing a file in one batch needs room for both.
- A new piece goes on the disk of the piece before it, or else on one that the batch needs anyway, or else on the first that holds the rest of the write, or else on the one with most room. A disk is needed anyway if the batch has already written to it, or if a later change, or the rest of this one, writes to a piece that's on it. Of those, it takes the first with room.
- A full disk has 16 blocks for rewrites, or as few as 10 if it isn't the index disk and its size isn't a multiple of 8. A batch that needs more fails with `:too_many_rewrites`, and has to be split. A write of more than 16 blocks moves the pieces that it replaces whole to another disk, if their own has no room and another has. It uses up room for them either way, so it can be refused as `:set_full` where two smaller writes would fit. A smaller write always needs the piece's own disk, even a retired one.
- A read that fails is tried once more. A failed write of a file's data, or of a batch's record for rebuilds, goes to the disk's next free block, and any other failed write ends the batch.
- A batch passes over up to 16 blocks on each disk. At the 17th failed write, or if it has passed over any and no free block is left, it fails with `:drive_error`. A swap, write protection or an interrupted wait ends it at once.
- Bad blocks aren't recorded, and change neither a disk's room nor the choice of disks. So each batch tries them again, and they come out of a full disk's blocks for rewrites.
- A bad block where a disk's spare directory has to go fails every batch that writes to that disk, as `:drive_error`. One in either copy of the catalog fails every change to the set, as `:in_doubt`. Neither makes do with one copy, which couldn't survive a power cut. The files can still be read, and the cure is to copy that floppy to a good one.
- A batch that changes part of a missing piece, or of a block that's damaged or can't be read, fails. So does appending to a log that ends in one. The log can be shortened to before that piece or block, or go on at the next multiple of 8,192, as README.md says.
- A blank disk is one whose every block is filled with a single byte. It's always asked for, even if one is in the drive, and a used disk is never erased. So if creating a set is cut short, that disk has to be wiped before the next try. Adding a disk can just be tried again, as long as its label can be read.
- If a set is opened twice and one of the two changes it, the other is refused the disks that changed, and the index disk, until it's opened again.
- To a copy of the index disk, a disk has changed once a later batch has saved a directory on it, even if that batch never finished.
- Retiring a disk can't be undone.
- A copy of the index disk that repeats the batch it missed is refused that disk as `:newer`, before it writes there. It may then ask for the index disk, to save that, so that a second try is refused too.
- A rebuild brings back the last finished batch that wrote to a listed disk, so it undoes any later removing or shortening. A failed batch counts as finished, whole, if every listed disk that it needed still has its share, and no later batch there shows that it failed. A listed disk that the others show to be an old copy counts as unlisted.
- While a disk is unconfirmed, even an empty batch is refused, and that refusal comes before any other. It names the first such disk in the set, and the disk keeps its room.
- Each rebuild decides afresh which disks are unconfirmed, from the batch that comes back. A disk is unconfirmed even if it had been retired before, or if a copy or a later record shows that the batch finished.
- Of two index disks that were both used, a rebuild follows the one whose last such batch has the higher revision. In a tie, it's the one that wrote to the listed disk whose label sorts first.
- A rebuild refuses more than 15 labels, and rejects an index disk that's listed. Without a serial number, the first listed disk says which set it is. A listed disk that joined the set after the batch that comes back isn't in the rebuilt set.
- A rebuild fails with `:drive_error` if it finds a later batch than the one that would come back, and can't read its record or the rest of its directory. A batch looks unfinished if its directory or all its records are damaged, or if that directory's first block can't be read.
- An old copy can be the new index disk just if no piece was written to the index disk between the copying and the end of the batch that comes back, whichever was first. That also brings back pieces that an earlier rebuild onto a blank floppy lost. The one exception is next.
- If that batch had pieces for the index disk, a copy that lacks them and has missed no other finished batch's pieces is accepted too. The set is then as the copy shows it, with its files, disks, retirements and unconfirmed disks, apart from confirming those that are listed. A disk that was added since has to be wiped before it's added again.
- Such a copy may have later pieces only if it knows that batch as unfinished. One that was used on its own and wrote pieces can't show what it missed, and is rejected. So is one whose directory on a listed disk of that batch has been replaced, erased or damaged, or can't be read, since accepting it would leave that whole disk refused, against rule 6.
- After a rebuild that leaves that batch out, an unlisted disk with any unfinished batch is refused as `:newer`, unless a batch with pieces was the last thing that the copy saved. Otherwise the copy can't tell an earlier batch from a later one.
- A piece that was lost with the index disk keeps its room, and is missing as `:lost`. One write restores it if it covers the piece from its start to its end, or to the file's end. Any other write to it fails.
- A batch keeps new bytes out of a removed, cut-off or moved piece's block that had the same 16-bit checksum, if any other free block will do. Beyond that, it's the checksum that keeps overwritten blocks out of a file that returns.
