# Reviews

## 2027-01-09, at cd3bdb1
**No bug was found.**

### What was tried
- 3.6 million random batches on sets of 2 to 6 disks of 40 to 109 blocks, compared with plain lists for bytes, empty ranges, sizes and room. Many shortened a file and then wrote around its new end, and 3 in 10 had a power cut, a swap or a mislaid disk planned.
- About 490,000 rebuilds along the way, on blank floppies and old copies, from full and partial lists. None showed a wrong byte, or called a written range empty. Which batch came back, and what was missing, wasn't checked here.
- A cut at every byte of a piece, each followed by opening the set again and a write past the cut.
- Shortening and appending to 13 to 64 logs on 16 disks of 800 blocks, once the set had run out of runs.
- slow/add.sh, which passed in 11 minutes.

### Gaps for the owner to decide
Each was seen, and follows from what README.md or NOTES.md says. Unless it says otherwise, each starts from D0, D1 and D2 with 64 blocks, and a LOG of 70,000 bytes.

1. **A shortening that failed can take effect in a rebuild.** Append 2 bytes to NEW and shorten LOG to 100 in one batch, and give up when D0 is asked for. The batch fails, and all of LOG reads back. After a rebuild onto a fresh copy of D0, LOG has 100 bytes, with no warning.
2. **A rebuild doesn't say when it drops a finished batch.** Append 64 bytes, flip one bit of that batch's record on D2, and rebuild. It succeeds, and LOG has 70,000 bytes, though D2 shows that there was a later batch.
3. **Shortening can move a log's end to the index disk, where a rebuild loses it.** Shorten LOG to 1,000, append 20,000 bytes, copy D0, and rebuild. The fresh copy is rejected as `:other_pieces`, though it can still be opened as it is. On a blank floppy LOG has its old 70,000 bytes, the first 32,768 of them lost, and no sign of the 20,000.
4. **Writing one byte to the index disk makes its copy no use for a rebuild.** Copy D0, and then write LOG's first byte and append 10 in one batch. The copy is rejected, and on a blank floppy all four of D0's pieces are lost, though the copy still has the three that weren't touched.
5. **An earlier version calls a sound index disk damaged, and its rebuild then loses data.** Shorten LOG to 69,936, and then append to NEW. The package at 8326fda says that D0 is damaged. Its rebuild succeeds, with LOG at 70,000 and no NEW. README.md tells of the first half only.
6. **Logs that grow side by side run out of runs long before the disks are full.** On 16 disks of 800 blocks, append 4 KB to each log in every batch. Of the 12 MB, `:too_scattered` comes at 9 MB with 16 logs, 4.5 MB with 32, and 2 MB with 64.
7. **A damaged data block can pass for a sound one.** Of 300,000 changes to one block, one read back with no error, as a 16-bit checksum allows.
8. **Bytes that were cut off stay on the floppy,** even after an append has gone past the new end. That matters to anyone who shortens a file before lending its disk.
9. **A floppy with one bad block can't join a set,** though a batch would pass over that block later. With block 60 of 64 bad, `add_disk` fails with `:drive_error`.

The owner has settled that an old index disk may go unnoticed if the newer directory's first block is damaged. That was seen too.

## 2027-01-09, at 5b2c471
**Four bugs were found.** The first two cost data after a rebuild that left a disk off its list, and the other two are small. Unless it says otherwise, each case here starts from D0, D1 and D2 with 64 blocks, a LOG of 70,000 bytes, and a copy of D0 made then.

### Bugs
1. **A failed batch leaves a sound disk refused as `:outdated`, and rebuilding again doesn't cure it.**
   - *Input:* Mislay D1. In one batch, write 1 byte to LOG at 40,000 and append 64. That fails when D1 is asked for. Lose D0, rebuild onto the copy from `["D2"]`, and append 64 more bytes. Then find D1, and rebuild from `["D1", "D2"]`.
   - *Right answer:* D1's 32,768 bytes read back, since D1 is the only such floppy and no byte of it has changed. README.md says that such a disk is "`:outdated`, until you rebuild again and list it", and rule 6 that a failed batch never costs what I had.
   - *What it did:* Both rebuilds succeed, and all 32,768 bytes are still missing as `:outdated`, in either order of the list, and on a blank floppy too. It takes every file on the disk: with 360 blocks, it took all of a 300,000-byte file that the failed batch never named. Rebuilding from D1 alone gets them back, but drops what was logged since. Without the append in between, the second rebuild works. README.md says "before you change anything" only of `:newer`, and while D1 is mislaid, nothing shows that going on will cost it.
2. **An unlisted disk with a later, finished batch is accepted and written over.**
   - *Input:* Use four disks and a LOG of 100,000 bytes, and copy D0 and D1. In one batch, write 10 bytes at 40,000 and at 70,000, and append 64. That succeeds. Rebuild onto D0's copy from `["D1", "D2"]`, with D1's copy in the drive by mistake, so that LOG has 100,000 bytes. Append 2 bytes, which needs D3. Then rebuild from all three true disks.
   - *Right answer:* D3 is refused as `:newer`, as rule 10 and README.md say with no exception. LOG then comes back with 100,064 bytes, as it does if the append is left out.
   - *What it did:* D3 is read and written with no rejection. LOG ends with 100,002 bytes, and the finished batch is gone. README.md does warn against listing an old copy, but not that it lifts this refusal. The test "a batch that's left out doesn't block an unlisted disk that it reached" wants the disk accepted where the batch had really failed, so the owner may have to choose between that test and rule 10.
3. **A batch asks for a disk that it has no need of, depending on the order of its changes.**
   - *Input:* On an empty set, in separate batches, append 32,768 bytes to A, 32,768 to OLD and 1 to LOG, and remove OLD. D0 is now full, D1 is empty, and LOG is on D2. In one batch, append 1 byte to NEW and then 1 to LOG.
   - *Right answer:* It asks for D2 and D0, as it does with the two appends the other way round. NOTES.md says that a new piece goes on a disk "that the batch needs anyway", and D2 has room.
   - *What it did:* It asks for D2, D1 and D0. If D1 is mislaid, the batch fails, while the other order succeeds.
4. **The simulator's operator gives up without trying a floppy that's in the box.**
   - *Input:* Keep the set open, put a blank floppy with the sticker D0 at the end of the box, and rebuild onto it. The first D0 is rejected on the way, as not blank. Then apply any change through the first open set.
   - *Right answer:* The operator takes out the rebuilt disk and fetches the first D0, since `Desk` says that it "tries each floppy with the right sticker in turn".
   - *What it did:* The call fails as `:newer`, and the first D0 is never put in. The same call succeeds at a second try.

### What was tried
- 5.1 million random batches on sets of 2 to 7 disks, with power cuts, swaps, write protection, bad blocks, failed transfers and mislaid disks. Disks were added, retired and lost for good along the way, and the set was often left open after a failure.
- 2 million rebuilds among those, each from all the disks that were left, and 560,000 of them used for the batches that followed. This time I checked which batch came back, that each missing part had a reason that README.md allows, and that no later batch was blocked. None was wrong.
- A million reads through old copies of the index disk. None gave a wrong byte or a false empty range.
- Each block of a three-disk set flipped, zeroed, blanked or made unreadable, before a read, an append or a rebuild. None gave a wrong byte or a false empty range, and no rebuild went back more than one batch.
- By hand, going on after a rebuild from a partial list, and then finding the other disk. The random runs didn't cover that, and it's where bugs 1 and 2 are.

### Gaps for the owner to decide
Each was seen, and none is against README.md as it stands.

1. **If the index disk dies during a batch that has a piece for it, even a fresh copy is no use for a rebuild.** Write LOG's first byte and append 64 in one batch, and give up when D0 is asked for. The copy has all that D0 ever had, but it's rejected as `:other_pieces`. Opened as it is, it refuses D2 as `:newer`, and on a blank floppy D0's 32,768 bytes are lost.
2. **A rebuild puts a retired disk back into use, with no warning.** With a LOG of 40,000 bytes, retire D1, copy D0 and rebuild onto that copy. The next new file goes to D1. NOTES.md says that retiring can't be undone.
3. **Records for two logs in turn cost 23 times the transfers.** One batch of 1,000 appends of 64 bytes moves 86 blocks if each log's come together, and 1,958 if they alternate. On a real drive that would be minutes in place of seconds. README.md says to gather records, but not to group them by file.
4. **Writing a whole log back from a backup still needs the lost disk that had its end.** Lose and retire D2, add a D3 of 360 blocks, and write all 70,000 bytes at offset 0. That fails, asking for D2. It works if the same batch shortens LOG to 0 first.
