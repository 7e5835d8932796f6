# Reviews

## 2027-01-09, at cd3bdb1
**No bug was found.**

### What was tried
- 3.6 million random batches on sets of 2 to 6 disks of 40 to 109 blocks, compared with plain lists for bytes, empty ranges, sizes and room. Many shortened a file and then wrote around its new end, and 3 in 10 had a power cut, a swap or a mislaid disk planned.
- About 490,000 rebuilds along the way, on blank floppies and old copies, from full and partial lists. None showed a wrong byte, or called a written range empty. Which batch came back, and what was missing, wasn't checked here.
- A cut at every byte of a piece, each followed by opening the set again and a write past the cut.
- Shortening and appending to 13 to 64 logs on 16 disks of 800 blocks, once the set had run out of runs.
- slow/add.sh, which passed in 11 minutes.

### Gaps for the owner to decide
Each was seen, and follows from what README.md or NOTES.md says. Unless it says otherwise, each starts from D0, D1 and D2 with 64 blocks, and a LOG of 70,000 bytes.

1. **A shortening that failed can take effect in a rebuild.** Append 2 bytes to NEW and shorten LOG to 100 in one batch, and give up when D0 is asked for. The batch fails, and all of LOG reads back. After a rebuild onto a fresh copy of D0, LOG has 100 bytes, with no warning.
2. **A rebuild doesn't say when it drops a finished batch.** Append 64 bytes, flip one bit of that batch's record on D2, and rebuild. It succeeds, and LOG has 70,000 bytes, though D2 shows that there was a later batch.
3. **Shortening can move a log's end to the index disk, where a rebuild loses it.** Shorten LOG to 1,000, append 20,000 bytes, copy D0, and rebuild. The fresh copy is rejected as `:other_pieces`, though it can still be opened as it is. On a blank floppy LOG has its old 70,000 bytes, the first 32,768 of them lost, and no sign of the 20,000.
4. **Writing one byte to the index disk makes its copy no use for a rebuild.** Copy D0, and then write LOG's first byte and append 10 in one batch. The copy is rejected, and on a blank floppy all four of D0's pieces are lost, though the copy still has the three that weren't touched.
5. **An earlier version calls a sound index disk damaged, and its rebuild then loses data.** Shorten LOG to 69,936, and then append to NEW. The package at 8326fda says that D0 is damaged. Its rebuild succeeds, with LOG at 70,000 and no NEW. README.md tells of the first half only.
6. **Logs that grow side by side run out of runs long before the disks are full.** On 16 disks of 800 blocks, append 4 KB to each log in every batch. Of the 12 MB, `:too_scattered` comes at 9 MB with 16 logs, 4.5 MB with 32, and 2 MB with 64.
7. **A damaged data block can pass for a sound one.** Of 300,000 changes to one block, one read back with no error, as a 16-bit checksum allows.
8. **Bytes that were cut off stay on the floppy,** even after an append has gone past the new end. That matters to anyone who shortens a file before lending its disk.
9. **A floppy with one bad block can't join a set,** though a batch would pass over that block later. With block 60 of 64 bad, `add_disk` fails with `:drive_error`.

The owner has settled that an old index disk may go unnoticed if the newer directory's first block is damaged. That was seen too.
