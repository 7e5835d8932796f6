# floppyset
A floppy file system for logs that outgrow one disk. It spreads files over a labeled set of disks, asks for them by label, notices wrong and outdated ones, and orders each batch of work to keep swaps few. Each directory entry lists the blocks of one 8 KB piece of a file, and free space is worked out from the entries when a disk is inserted. FORMAT.md has the bytes.

Add it to a program with `stet add DIR radio/floppyset`, where DIR is this folder. That takes a few minutes, since Stet checks the package's proofs on your machine.

```stet
import radio/floppyset { DiskSet }
import radio/floppyset/drive { Drive, Operator }
import radio/floppyset/simulator { Desk, Floppy }

fn main() {
  var desk = Desk.new([Floppy.blank("LOG-1", 360), Floppy.blank("LOG-2", 360)])
  with Drive, Operator = edit desk {
    var set = DiskSet.create("LOG-1", blocks: 360, serial: u64(Random.below(1 << 62)))
    set.add_disk("LOG-2", blocks: 360)

    // That's 500 KB, so it takes both disks.
    set.apply([:append("CONTACTS.LOG", "PA3XYZ 14.074 MHz 59".repeat(25_000))])

    var contact = [u8(0); 20]
    set.read("CONTACTS.LOG", 499_980, edit contact)
    Console.print(contact.utf8_lossy())
  }
}
```

demo/main.stet goes further, with prompts, a batch of reads, an old backup and a lost disk. `stet build demo/main.stet -o tmp/demo` builds it.

## Calls
| Call | What it does | Disks that it needs |
|-|-|-|
| `DiskSet.create(label, blocks, serial)` | Starts a set. Its first disk is the *index disk*, which also keeps the catalog of files | A blank one |
| `DiskSet.open(label)` | Opens a set by the label of its index disk | The index disk |
| `DiskSet.rebuild(labels, onto)` | Makes a new index disk from the other disks, and opens the set | Each listed one, one of those again at most, and then the new index disk |
| `add_disk(label, blocks)` | Labels another disk | A blank one, then the index disk |
| `retire_disk(label)` | Keeps new pieces off a lost or failing disk, and stops refusing changes for its sake | The index disk |
| `apply(changes)` | Makes a batch of `:write(name, offset, bytes)`, `:append(name, bytes)`, `:shorten(name, size)` and `:remove(name)`, in order and all or nothing | The index disk first and last, and once each other that it writes to |
| `read_batch(reads, deliver)` | Hands over each part of each read as `:bytes`, `:empty` or `:missing`, in the order of the disks | Each at most once, starting with the inserted one |
| `read(name, offset, edit buffer)` | Fills a buffer, with zeros for an empty range, or fails with `MissingPiece` | The same |
| `size_of(name)`, `each_file(visit)`, `each_disk(visit)`, `serial()` | Say what the set holds | None |

A `Refusal` means that the request itself can't be met, and comes before any disk is asked for. A `DiskError` names a disk and the reason. If that's `:in_doubt`, saving the catalog broke off, so open the set again to see whether the batch is there. After any other failure, it isn't.

A batch of changes costs the same swaps however many records it has, so gather them. If two batches in a row were left unfinished on a disk, the next one starts with an extra visit to that disk, and then to the index disk.

`:shorten` cuts a file to any size from 0 to the one that it has, and an append goes on from there. A larger size is refused as `:past_the_end`. Like `:remove`, it needs only the index disk, and later batches get the room of each piece that's wholly past the new end. The bytes that were cut off aren't erased from their disks, but the file doesn't show them again unless a rebuild undoes the shortening.

**Copy the index disk after each session, and never during a batch.** A rebuild can't bring back the pieces that were on it without a copy, and until it's rebuilt, an older copy can't read the disks that have changed since. An older copy is noticed only when it meets one of those, and if it writes to another, the true index disk refuses that one.

For real hardware, provide the two ports in drive.stet: `Drive` moves blocks and notices the door opening, and `Operator` shows prompts. The simulator's `Desk` provides both, and can cut the power, swap disks, and fail blocks or single transfers. For each request, its operator tries every floppy with the right sticker.

## Rebuilding the index disk
Each batch leaves a record on the other disks that it writes to. List the ones that you still have, in any order, and say whether the new index disk is `:blank` or an `:old_copy`. It keeps the lost one's label and size, and is the only disk that's written to. Add `serial:` to be sure of the set.

```stet
// This goes on from the example above, where LOG-1 was the index disk.
desk.floppies[0] = Floppy.blank("LOG-1", 360)
with Drive, Operator = edit desk {
  var set = DiskSet.rebuild(["LOG-2"], onto: :blank)
  set.apply([:append("CONTACTS.LOG", "JA7ABC 14.074 MHz 57")])
}
```

The set is as it stood after the last finished batch that wrote to a listed disk. Later changes are lost, so a removed file may return, or a shortened one get its end back. If the listed disks show no such batch, it fails with `:no_batch`, as a set from an earlier version does until a new batch has written to one of them. If a rebuild fails, try it again, after wiping the blank floppy if need be.

- **An old copy keeps its pieces.** It's rejected as `:other_pieces` if any were written to the index disk between the copying and the end of that batch, apart from the next case.
- **A copy that missed only that batch is accepted, if the batch had pieces for the index disk.** It must have missed no other finished batch's pieces, on any disk. The set is then as the copy shows it, and the batch blocks no listed disk. **So a rebuild onto a copy may drop one finished batch, which a blank floppy would keep.** It gives no warning, and the first copy that fits is used, so offer your newest first.
- **That needs the disks as they were before the batch.** If it finished and a later one then failed, that may have replaced a listed disk's earlier directory, and the copy is rejected. Or it may have reused blocks that the finished batch had freed. Those read as `:damaged`, and if they held a record, that disk is no help to a rebuild until another batch finishes there.
- **On a blank floppy the index disk's pieces are missing, as `:lost`,** and keep their room. One write restores a piece if it covers all 8 KB, or all up to the file's end. Changing part of one fails.
- **A disk that isn't listed stays in the set,** and its pieces are missing until it turns up. So are those of a listed disk that the others show to be an old copy.
- **If two index disks were both used, it follows the one that had been saved more often** by its last batch on a listed disk. In a tie, it follows the one whose last batch wrote to the label that sorts first. The other's changes are dropped, and a disk that it changed twice is missing, as `:newer`.

**Changes are refused if the last batch may have missed a disk.** A batch takes its disks from the last that was added to the first. If the one that comes back needed an unlisted disk, and left nothing on a listed disk after that one's turn, every batch of changes is refused as `:unconfirmed_disk`, which names such a disk. A listed disk that the others show to be an old copy counts as unlisted. That lasts when the set is opened again, and happens even if the batch had in fact finished. You can still read, add a disk and retire one. To go on, do one of these for each such disk:

- **Find it, and rebuild again with it on the list.** If the batch never reached it, the one before comes back, and a copy has to fit that one.
- **Retire it,** even if you had before the rebuild. If the batch never reached it, your next changes may leave it `:outdated` for good, with every file on it. To get those out if it turns up, rebuild onto a spare blank floppy and list that disk alone, which changes no other floppy. That set has the files as they were after the disk's own last batch. Read what you need, make no changes there, and wipe the spare.

**What a rebuild can't know**
- **What only the index disk or an unlisted disk was told.** An unlisted disk that turns up with a later batch is refused as `:newer`, for reads too, even if the listed disks suggest that the batch failed. So is the true disk, if you listed an old copy in its place. Rebuild again and list it before you change anything, since a new batch may outrank that one or write over its other disks.
- **Whether the last batch finished.** One that failed may come back, whole, if it left nothing undone on the listed disks. An unlisted disk that it never reached is then `:outdated`, and changes are refused as above. If it had pieces for the index disk, no old copy has them, so only a blank floppy brings it back.
- **Whether a later try erased a failed batch from an unlisted disk that it had reached.** That disk is `:outdated` too, but changes aren't refused. It stays so unless you rebuild and list it before you change anything.
- **That a listed disk is an old copy, unless another shows it.** A copy from just before the last batch can look like a batch that was given up, and then the batch before comes back. So list only your latest disks.
- **Whether a batch is damaged or was never finished.** If the last batch's directory or its only record is damaged, or that directory's first block can't be read, the batch before comes back. If the rest can't be read, the rebuild fails with `:drive_error`, and you can try again or copy that floppy to a good one.

## Limits, memory and speed
A set has up to 16 disks of 40 to 800 KB, which hold 12 MB of data, and up to 64 files. Their pieces can be in up to 200 separate runs, and a new run begins at each change of disk, after each empty piece, and after a piece whose end was cut off and not written again. A name or a label is 1 to 16 printable ASCII characters.

- **A batch passes over up to 16 bad blocks on each disk,** and puts their data in other free blocks there. At the 17th, or if they leave it no free block, it fails with `:drive_error`. Bad blocks aren't recorded, so each batch tries them again.
- **A full disk has 16 blocks for a batch's rewrites.** Records take 6 blocks of each disk but the index disk, which leaves as few as 10 if its size isn't a multiple of 8.
- **A bad block where a disk's spare directory has to go stops changes to that disk, and one in either copy of the catalog stops them all,** since a single copy couldn't survive a power cut. The files can still be read, and the cure is to copy that floppy to a good one.
- **Appending fails if a log's end is on a lost disk or in a damaged block.** To go on, retire the disk if it's lost. Then `:shorten` the log to where its missing end begins, which `read_batch` shows, and append in a later batch. Or, to keep that end in case it turns up, `:write` the next record at `size.round_up(8192)`, after which appending works again.
- **The gap that such a write leaves** is `:missing` as far as the end of the damaged 1,024-byte block, and `:empty` from there. On a lost disk all of it is `:missing`, and it reads as zeros if the disk turns up.
- **A piece that a new end falls inside keeps its blocks until a write goes past that end.** That write counts as rewriting the ones that it replaces, and the block that the end is in. Until then, earlier versions of the package report the index disk as damaged.
- **An old index disk goes unnoticed in two cases:** it was copied in the middle of a disk's last batch, or the first block of that disk's newer directory is damaged. It then reads the old bytes and may write over the new ones. NOTES.md has two rare ways to come to the first. A copy that repeats the batch it missed is refused as `:newer`, so rebuild onto it instead.
- **A rewrite of more than 16 blocks may be refused as `:set_full` in a nearly full set.** Make it as smaller writes, in separate batches.
- **"Asked for once" leaves out rejections.** A wrong or outdated disk is rejected, with the reason, until the operator finds the right one or gives up.
- **An empty range is one that was never written,** because a write began past the file's end. That includes what was cut off before such a write. It reads as zeros, and zeros that you wrote come back as `:bytes`.

An open set takes about 3.7 KB, and a call about 27 KB of stack on x86-64, or up to 37 KB for a rebuild, whatever the size of the files or the batch. The package keeps nothing on the heap.

test/largest.stet times a full set on the simulator:

| Job | Time | Swaps | Blocks moved |
|-|-:|-:|-:|
| Write 12 MB | 6 ms | 16 | 12,492 |
| Append it as 196,608 records in one batch | 0.4 s | 16 | 12,540 |
| Read 12 MB | 7 ms | 15 | 12,405 |
| Read 100,000 scattered records in one batch | 0.3 s | 15 | 100,009 |
| Shorten it by 196,607 records, one at a time, in one batch | 50 ms | 0 | 13 |
| Rebuild the index disk on a blank floppy | 1 ms | 16 | 1,107 |
| Rebuild it on an old copy | 1 ms | 16 | 331 |

## What's proved
These take it that the drive refuses a transfer once the door has opened, and that your own providers and closures don't use the drive or the operator behind the package's back.

Most are about one step of a call, such as one write, or one change to the catalog in memory. **That a batch makes each of your changes in order, visits every disk that they need, and saves the result is only tested. So is that your bytes read back.**

A disk's *turn* is a batch's visit to it. A disk has two places for its directory, the current one and a *spare*. A batch's *mark* is a number that it leaves in the catalog and in its directories, so that what it left unfinished can be recognized.

**Writing to the right disk**
- Each write goes to a disk whose label was read since it was inserted, and was the requested one. A label reads back as it was written.
- That disk was also found not to be an old copy: its catalog or its directory has the revision number that the open set expects. Telling apart two copies with the same number, by their checksums, isn't proved.
- A disk other than the index disk is never written to if its spare directory can be read in two tries, and is from a later batch whose mark the catalog doesn't have. That different batches get different marks is only tested. They're 31-bit hashes, so two can match by chance.
- That check also refuses a disk that already has the mark of the batch that's about to write. That the check is given the right mark, and that a second try is refused too, is only tested.
- There are two exceptions. One is the floppy that a rebuild writes to, as below. The other is a new disk, which is written only after it was asked for and each of its blocks was found to be blank. Its first block may have this very label already.

**Reading**
- A batch of reads gives each disk at most one turn, and asks for that disk at most once in it. If the disk that it found in the drive has a turn, that's the first. In its turn, a disk that's in the drive isn't asked for unless a read of it has failed. The batch never writes.
- If a batch returns, each byte of each read was in exactly one part, and no part lay outside its read. The proof counts the parts in `hand_over`, the one function that passes them to your closure.
- A range is called empty only if the catalog has no such piece, or says that it was cut off, or if this very piece's entry was found and shows an unwritten block. So your bytes are never called empty because their disk or their entry can't be had. That the unwritten block is the one that you asked for is only tested.
- `read` fails if any part is missing, and fills in zeros only for an empty part.
- Placing a piece in the catalog, or dropping one file's pieces, never changes where any other piece is, or how much of it is kept.
- If a saved catalog's bytes load, they give the same files and sizes, with each piece on the same disk and cut at the same byte. That they do load, and give the same list of disks, is only tested.

**Keeping what's there**
- A batch writes data only to blocks that are for data, so never over the label, a directory or the catalog. It writes a directory only in the spare's place.
- A batch never writes over a block that held part of a file when it began, going by the catalog and the disk's directory. Nor does it write over one that it has filled itself, while that's listed for another part of a file.
- The directory that's used has the checksum that the catalog names, so a failed read can't shorten it. That those are the bytes on the disk is only tested.
- Passing over a bad block keeps to those rules, and the entry then lists the block that the drive took the bytes for.
- A block of data is tried elsewhere only if the drive answered `:failed`. It's given up just when 16 blocks have been passed over already, or no free one is left. That the count starts afresh for each batch and each disk is only tested.
- A block that's loaded to be partly changed has the bytes that the drive read there, or zeros only if its entry lists no block there. If it can't be read, or is found to be damaged, that write fails. That the rest of the block is then kept, and that a failed write fails its batch, is only tested.
- If a batch puts pieces on the index disk, its catalog goes to that same floppy, without the door having opened, and so never to a backup.
- The catalog forgets a disk's unfinished batches, to make room for another, only after the drive has erased the header of the directory that they left.
- A batch's new catalog is saved only after its last turn, and not if any turn failed. The drive has written every block of each new directory that it names. A catalog counts as saved only if the drive did each write of it.
- A batch that fails leaves the open set's files, their sizes and the places of their pieces as they were.

**Shortening**
- A shortening with a valid name is refused just if the catalog finds no such file, or the size is larger than the file's. Otherwise the catalog gives the file exactly that size, and every other file the name and the size that it had.
- The catalog still has each byte before the new end, and each byte of every other file, on the same disk. If the file got shorter, it has no byte past the new end, and no piece that's wholly past it.
- That's all about the catalog. That a later write past the new end keeps the bytes before it, and that what was cut off then reads as zeros, is only tested.

**Rebuilding**
- A list is refused just if it's empty, or has a bad name, a repeated label or more than 15, and then no disk is asked for. Otherwise a rebuild asks for at most two more disks than were listed.
- It writes only after it has chosen a batch, and only to a floppy that it found to be blank, or to the catalog of a copy. That copy has the index disk's label, and its catalog either names the same last write of pieces as the record does, or passed the check that it missed only that batch. What that check accepts is only tested.
- The files, their sizes and the places of their pieces all come from one record, or all from a copy that passed that check.
- The batch that's chosen left a whole directory on each listed disk that it needed, apart from a disk that looks like an old copy. No later batch is passed over if it left all of those and a sound record, unless it's known to have failed. Reading those facts from the disks is only tested, and so is that the record is the chosen batch's.
- When a batch comes back, a disk that it needed is marked unconfirmed just if neither that disk nor one with a later turn was listed and had the batch's directory. While an open set has a disk so marked, every batch of changes is refused, and asks for no disk and writes nothing. Finding which disks it needed is only tested, and so is that the mark is saved, and lasts until a rebuild or retiring that disk.
- The step that notes later batches as unfinished changes nothing about an unlisted disk. That such a disk is then refused, also by a copy that leaves a batch out, is only tested.
- A record goes only to free blocks, and the drive has written all of it before its directory is saved. After an unfinished batch, no data is written to a disk until that batch's directory has been erased. No batch writes over the blocks that it takes to be the current record's.

**Any call**
- No disk's contents and no request can put an index or a sum out of range. The simulator isn't covered.
- Planning a batch of changes always ends, and uses no heap.

## What's only tested or checked
- Files read back as they were written, compared with plain lists over random batches and scattered reads. So it's tests, and not proofs, that show that a good disk or request is accepted, and that a part is called missing only if it is.
- A batch is all or nothing on the disks, with a power cut, a swapped disk or a failure at every transfer of one large batch, and a power cut or a swap at random ones of others. Small batches are also tried with a fresh backup swapped in.
- A batch that succeeds reads back, and one that fails costs nothing, whether a failed write leaves the old bytes, the new ones or junk. That's tried with random runs of failed transfers, and with a run at every transfer, both with the largest directories and after batches that were given up.
- A batch that meets bad blocks succeeds just when the limits allow, with the same swaps and room, for random bad blocks on two disks.
- Backups of any disk and any age, anywhere in the box, do no harm to a set that stays open.
- An old copy of the index disk, made between batches, is refused a disk that has changed since, even after batches that were given up or cut short.
- A rebuilt set has the files of one batch, no earlier than the last finished one on a listed disk unless a copy leaves that out, and later batches go ahead after a full list. That's compared with plain lists over random batches, mishaps, lists and copies. With two index disks, it's tested that the files are one batch's, whatever the order of the list.
- A copy gives the batch that comes back, gives its own files, or is rejected, according to the batches whose pieces it missed. That's tried over the same random batches.
- After rebuilds from random partial lists, with old copies among them, no batch writes over a later one on a floppy that wasn't seen. Changes are refused for just the disks that the last batch isn't seen to have reached.
- A rebuild changes no other floppy and can be tried again, with a power cut, a swapped disk or a run of failures at every transfer.
- Lost pieces are reported and restored, and full sets from the earlier version take changes and can then be rebuilt.
- Shortening needs only the index disk, and is among the changes in the random batches that are compared with plain lists, where the set's room is checked too. A write past a new end leaves the same bytes, empty ranges and room as in a file that was never longer, for ends and gaps around the edges of blocks and pieces.
- A read that fails once makes no difference to what's found or asked for.
- Damage is checked for at run time, by comparing checksums on every read. A data block's has 16 bits, so it misses one damaged or replaced block in 65,536. Since a removed file may return, a batch keeps new bytes out of such a file's block if they have the same checksum, unless every free block has it. That doesn't cover a torn write, a block that a batch rewrote before a copy left it out, or a disk that another index disk has used twice. A block that an earlier version gave a CRC (FORMAT.md) keeps it until it's rewritten, and that can't tell apart records which end in their own CRC-32.
- The swaps that a batch of changes takes, and where new pieces go. In random batches, no new piece costs a swap while a disk that's needed anyway has room, unless it stays with its file.
- No call uses the heap, apart from what your providers and closures do. test/no_heap.sh has the compiler check that on every path, in a copy of the package whose ports don't wait.
- The package can be added to a new program, or in place of the version from before rebuilds, with no proofs kept from earlier runs. slow/add.sh checks that, and in the new program it runs the two examples above and proves all the claims.

The size of an open set and the stack were measured by hand.
