# floppyset
This package is a file system for logs that outgrow one floppy. It spreads files over several labeled disks, asks the operator for each by its label, and notices a wrong or outdated one. It orders its work to keep swaps few, and uses very little memory.

Add it to a program with `stet add DIR radio/floppyset`, where DIR is this folder. That takes a few minutes, since Stet checks the package's proofs on your machine.

## Keeping a log
Disks that belong together are a *set*. The first is the *index disk*, which also holds the *catalog*, the list of the set's disks and files. A disk is made of 1 KB *blocks*. A file is stored in 8 KB *pieces*, and each disk has a *directory* that lists the blocks of its pieces. You make changes in a *batch*, which takes effect whole or not at all.

This program keeps a log on two simulated floppies, and then opens the set again and reads the last contact. The simulator's `Desk` stands in for both the drive and the operator.

```stet
import radio/floppyset { DiskSet }
import radio/floppyset/drive { Drive, Operator }
import radio/floppyset/simulator { Desk, Floppy }

fn main() {
  serial = u64(Random.below(1 << 62))
  var desk = Desk.new([Floppy.blank("LOG-1", 360), Floppy.blank("LOG-2", 360)])
  with Drive, Operator = edit desk {
    var set = DiskSet.create("LOG-1", blocks: 360, serial: serial)
    set.add_disk("LOG-2", blocks: 360)

    // That's 500 KB, so it takes both disks. There's nothing to close afterward.
    set.apply([:append("CONTACTS.LOG", "PA3XYZ 14.074 MHz 59".repeat(25_000))])

    // A later session would begin here.
    reopened = DiskSet.open("LOG-1", serial: serial)
    var contact = [u8(0); 20]
    reopened.read("CONTACTS.LOG", 499_980, edit contact)
    Console.print(contact.utf8_lossy())
  }
}
```
```text
PA3XYZ 14.074 MHz 59
```

The *serial number* is all that tells your set from another with the same labels. Choose a random one, keep it with your program's settings, and pass it to `open`, which then rejects another set's floppy as `:other_set`. Without it, `open` takes the first index disk with that label, and you may log into someone else's set.

A batch costs the same swaps however many changes it has, so gather your contacts. Keep each file's changes together in the batch, since alternating between two files can move twenty times as many blocks.

For real hardware, provide the two ports in drive.stet. `Drive` moves blocks and notices the door opening, and `Operator` shows prompts. demo/main.stet shows prompts, a batch of reads and a lost disk, and `stet build demo/main.stet -o tmp/demo` builds it.

## Calls
| Call | What it does | Disks that it needs |
|-|-|-|
| `DiskSet.create(label, blocks, serial)` | Starts a set | A blank one |
| `DiskSet.open(label, serial)` | Opens a set by the label of its index disk | The index disk |
| `DiskSet.rebuild(labels, onto, serial)` | Replaces a lost index disk, and opens the set | Each listed one, one of those again at most, and then the new index disk |
| `add_disk(label, blocks)` | Labels another disk | A blank one, then the index disk |
| `retire_disk(label)` | Keeps new pieces off a lost or failing disk | The index disk |
| `apply(changes)` | Makes a batch of `:write(name, offset, bytes)`, `:append(name, bytes)`, `:shorten(name, size)` and `:remove(name)`, in order | The index disk first and last, and once each other that it writes to |
| `read_batch(reads, deliver)` | Hands over each part of each read as `:bytes`, `:empty` or `:missing`, in the order of the disks | Each at most once, starting with the inserted one |
| `read(name, offset, edit buffer)` | Fills a buffer, or fails with `MissingPiece` | The same |
| `size_of(name)`, `each_file(visit)`, `each_disk(visit)`, `serial()` | Say what the set holds | None |

A range is *empty* if it was never written, because a write began past the file's end, and it reads as zeros. It's *missing* if its disk can't be had or its block is damaged.

`:shorten` gives a file any size from 0 to the one that it has, and appending goes on from there. A new end inside a piece is called a *cut*. Like `:remove`, shortening needs only the index disk, and doesn't erase the old bytes from their floppies.

A `Refusal` means that the request itself can't be met, and comes before any disk is asked for. A `DiskError` names a disk and a reason. If that's `:in_doubt`, saving the catalog broke off, so open the set again to see whether the batch is there. After any other failure, it isn't.

## Replacing a lost index disk
**Copy the index disk after each session, and never during a batch.** A batch leaves a *record* of the catalog on each other disk that it writes to, and a *rebuild* makes a new index disk from those records. List all the other disks, in any order, and rebuild onto your newest copy. No other floppy is written to, so you can try again if it fails.

```stet
import radio/floppyset { DiskSet }
import radio/floppyset/drive { Drive, Operator }
import radio/floppyset/simulator { Desk, Floppy }

fn main() {
  serial = u64(Random.below(1 << 62))
  var desk = Desk.new([Floppy.blank("LOG-1", 360), Floppy.blank("LOG-2", 360)])
  var set = with Drive, Operator = edit desk { DiskSet.create("LOG-1", 360, serial) }
  with Drive, Operator = edit desk {
    set.add_disk("LOG-2", blocks: 360)
    set.apply([:append("CONTACTS.LOG", "PA3XYZ 14.074 MHz 59".repeat(25_000))])
  }

  // The index disk is copied, one more contact is logged, and then only the copy is left.
  backup = copy desk.floppies[0]
  with Drive, Operator = edit desk { set.apply([:append("CONTACTS.LOG", "JA7ABC 14.074 MHz 57")]) }
  desk.floppies[0] = backup

  with Drive, Operator = edit desk {
    rebuilt = DiskSet.rebuild(["LOG-2"], onto: :old_copy, serial: serial)
    var contact = [u8(0); 20]
    rebuilt.read("CONTACTS.LOG", 500_000, edit contact)
    Console.print(contact.utf8_lossy())
  }
}
```
```text
JA7ABC 14.074 MHz 57
```

The set comes back as it stood after the last batch that wrote to a listed disk. If you have no copy, rebuild `onto: :blank`. The pieces that were on the index disk are then missing as `:lost`, until you write each one again whole.

These are the exceptions that you're most likely to meet, and NOTES.md has the rarer ones.
- **Later changes are undone.** A retired disk can be back in use, and a removed or shortened file can come back, perhaps with damaged blocks.
- **A batch that failed can come back whole,** even one that shortened a file, if it had done all its work on the listed disks.
- **A copy is rejected as `:other_pieces` if the index disk was given pieces between the copying and that last batch.** If the copy is the later of the two, open it and don't rebuild.
- **A copy that missed only the last batch is usually accepted without that batch,** if the batch had pieces for the index disk. There's no warning, though a blank floppy would keep the batch.
- **A disk that you don't list stays in the set.** If the last batch may not have reached it, it's *unconfirmed*, and changes are refused as `:unconfirmed_disk`. Rebuild again with it on the list, or retire it, which may leave it outdated for good. If it turns up with a later batch, it's refused as `:newer`, so rebuild with it before you change anything.

## Limits
- A set has up to 16 disks of 40 to 800 KB, which hold 12 MB of data, and up to 64 files. A name or a label is 1 to 16 printable ASCII characters.
- A *run* is a stretch of one file's pieces on one disk, and a set can have 200. Many logs that grow side by side run out of runs early, and are refused as `:too_scattered`. With 64 logs, that can come after 2 MB.
- A full disk has 10 to 16 blocks for one batch's rewrites, so split a large rewrite into several batches.
- A floppy with a bad block can't join a set. If blocks go bad later, a batch passes over up to 16 on each disk. One that's needed for a directory or the catalog stops changes, until you copy that floppy to a good one.
- Appending fails if a log's end is on a lost disk or in a damaged block. Retire the disk if it's lost, and shorten the log to where its missing end begins. To write a whole log back over a lost disk, shorten it to 0 first.
- An old copy of the index disk that you open is noticed only when it needs a disk that has changed since. Until then it shows the files as they were.
- A data block's checksum has 16 bits, so it misses one damaged block in 65,536.

## Earlier versions
This version opens the sets that each earlier one wrote. Each of these also lacks what the ones below it lack.

| A version from before | What it lacks | What follows |
|-|-|-|
| Hashed blocks | It checks data blocks with a CRC, which can't tell apart contacts that end in their own CRC-32 | Such a block keeps its CRC until it's rewritten. That version reports a piece that a later one wrote as missing |
| Rebuilds | It leaves no records | Its sets fail to rebuild, as `:no_batch`, until a later version's batch writes to a listed disk. It reports a disk with a record as damaged |
| Shortening | It can't read a catalog or a record that has a cut | It reports that index disk as damaged. **It mustn't rebuild a set that has a cut,** since it would drop batches without warning |
| Unconfirmed disks | It doesn't refuse changes for their sake | While a set has one, it opens the set but refuses the index disk as an old copy |

## Memory and speed
An open set takes 3.9 KB. On x86-64, a call takes about 21 KB of stack at most, or 28 KB for a rebuild, whatever the size of the files or the batch. The stack was measured in a small program, and may differ by some KB in yours. The package keeps nothing on the heap.

test/largest.stet times a full set on the simulator.

| Job | Time | Swaps | Blocks moved |
|-|-:|-:|-:|
| Write 12 MB | 6 ms | 16 | 12,492 |
| Append it as 196,608 contacts in one batch | 0.4 s | 16 | 12,540 |
| Read 12 MB | 7 ms | 15 | 12,405 |
| Read 100,000 scattered contacts in one batch | 0.3 s | 15 | 100,009 |
| Shorten it by 196,607 contacts, one at a time, in one batch | 40 ms | 0 | 13 |
| Rebuild the index disk on a blank floppy | 1 ms | 16 | 1,107 |
| Rebuild it on an old copy | 1 ms | 16 | 331 |

## What's proved
The proofs take it that the drive refuses a transfer once its door has opened, and that your own code doesn't use the drive or the operator behind the package's back. Most are about one step of a call. **That a batch makes all your changes and saves them is only tested, and so is that your bytes read back.**

- **Each write goes to the requested disk.** Its label was read since it was inserted, and its catalog or directory had the revision number that the set expects. The exceptions are a new disk, whose every block was first found to be blank, and a rebuild's new index disk. Telling apart two copies with the same number is only tested.
- **A disk isn't written to if its spare directory is from a later batch that the catalog doesn't know of.** The *spare* is where a batch puts the next directory. That's proved for each disk but the index disk, if the spare can be read in two tries. The catalog knows a batch by a 31-bit hash, its *mark*, and that different batches get different marks is only tested.
- **A batch doesn't write over what the set needs.** Going by the catalog and the disk's directory, it never writes over a block that held part of a file when it began, or over the label or the current directory. That holds as it passes over bad blocks too.
- **A batch's new catalog is saved only after the drive has written each new directory that it names.** A batch that fails leaves the open set's files as they were.
- **A batch of reads asks for each disk at most once, and never writes.** Rejecting a wrong disk doesn't count as asking. If it needs the disk that it found in the drive, it starts there, and doesn't ask for that one unless a read of it fails. If the batch returns, each byte of each read was in exactly one part.
- **A missing piece is never called empty.** A range is empty only if the catalog has no such piece or has a cut before it, or if the piece was found in its directory with an unwritten block. That this is the block you asked for is only tested. `read` fails if any part is missing.
- **Shortening gives the file exactly its new size in the catalog,** which keeps every byte before the new end, and every other file. What a later write past that end does is only tested.
- **A saved catalog, if it loads, has the same files,** with each piece on the same disk.
- **A rebuild writes only to a floppy that it found to be blank, or to the catalog of a copy that it accepted.** Its files all come from one record, or all from that copy. Which copies it accepts is only tested.
- **A rebuild chooses a whole batch.** That batch left its directory on each listed disk that it needed, apart from one that looks like an old copy. No later batch that did so is passed over, unless it has no sound record or is known to have failed. Reading those facts from the disks is only tested, and so is that the record which is used is that batch's.
- **While a disk is unconfirmed, every batch of changes is refused,** and writes nothing. That the right disks are unconfirmed, and stay so, is only tested.
- **No disk's contents and no request can put an index or a sum out of range.** The simulator isn't covered.

## What's only tested
- Files read back as they were written, compared with plain lists over random batches and reads. So it's tests that show that a good disk or request is accepted, and that a part is called missing only if it is.
- A batch is all or nothing on the disks, and a rebuild can be tried again. Both are tested with a power cut, a swapped disk or a failed transfer at every step.
- A batch gets past bad blocks just when the limits allow, and backups of any age do no harm to a set that stays open.
- A rebuild brings back the right batch, and accepts the right copies, after random batches, mishaps and lists of disks.
- The swaps that a batch of changes takes, and where it puts new pieces, are only tested.
- test/no_heap.sh has the compiler check that no call uses the heap, in a copy of the package whose ports don't wait.
- slow/add.sh checks that a new program can add the package with every claim proved, and that the two examples above run as shown.

FORMAT.md describes the bytes on a disk.
