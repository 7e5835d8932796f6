# floppyset
A floppy file system for logs that outgrow one disk. It spreads files over a labeled set of disks, asks for them by label, notices wrong and outdated ones, and orders each batch of work to keep swaps few. Each directory entry lists the blocks of one 8 KB piece of a file, and free space is worked out from the entries when a disk is inserted. FORMAT.md has the bytes.

Add it to a program with `stet add DIR radio/floppyset`, where DIR is this folder.

```stet
import radio/floppyset { DiskSet }
import radio/floppyset/drive { Drive, Operator }
import radio/floppyset/simulator { Desk, Floppy }

fn main() {
  var desk = Desk.new([Floppy.blank("LOG-1", 360), Floppy.blank("LOG-2", 360)])
  with Drive, Operator = edit desk {
    var set = DiskSet.create("LOG-1", blocks: 360, serial: u64(Random.below(1 << 62)))
    set.add_disk("LOG-2", blocks: 360)

    // That's 500 KB, so it takes both disks.
    set.apply([:append("CONTACTS.LOG", "PA3XYZ 14.074 MHz 59".repeat(25_000))])

    var contact = [u8(0); 20]
    set.read("CONTACTS.LOG", 499_980, edit contact)
    Console.print(contact.utf8_lossy())
  }
}
```

demo/main.stet goes further, with prompts, a batch of reads, an old backup and a lost disk. `stet build demo/main.stet -o tmp/demo` builds it.

## Calls
| Call | What it does | Disks that it needs |
|-|-|-|
| `DiskSet.create(label, blocks, serial)` | Starts a set. Its first disk is the *index disk*, which also keeps the catalog of files | A blank one |
| `DiskSet.open(label)` | Opens a set by the label of its index disk | The index disk |
| `add_disk(label, blocks)` | Labels another disk | A blank one, then the index disk |
| `retire_disk(label)` | Keeps new pieces off a lost or failing disk | The index disk |
| `apply(changes)` | Makes a batch of `:write(name, offset, bytes)`, `:append(name, bytes)` and `:remove(name)`, all or nothing | The index disk first and last, and once each other that it writes to |
| `read_batch(reads, deliver)` | Hands over each part of each read as `:bytes`, `:empty` or `:missing`, in the order of the disks | Each at most once, starting with the inserted one |
| `read(name, offset, edit buffer)` | Fills a buffer, with zeros for an empty range, or fails with `MissingPiece` | The same |
| `size_of(name)`, `each_file(visit)`, `each_disk(visit)`, `serial()` | Say what the set holds | None |

A `Refusal` means that the request itself can't be met, and comes before any disk is asked for. A `DiskError` names a disk and the reason. If that's `:in_doubt`, saving the catalog broke off, so open the set again to see whether the batch is there. After any other failure, it isn't.

A batch of changes costs the same swaps however many records it has, so gather them. **Copy the index disk after each session,** since a set can't be opened without it, and an older copy can't read the disks that have changed since.

For real hardware, provide the two ports in drive.stet: `Drive` moves blocks and notices the door opening, and `Operator` shows prompts. The simulator's `Desk` provides both, and can cut the power, swap disks and fail blocks.

## Limits, memory and speed
A set has up to 16 disks of 40 to 800 KB, which hold 12 MB of data, and up to 64 files. Their pieces can be in up to 200 separate runs, and a new run begins at each change of disk and after each empty piece. A name or a label is 1 to 16 printable ASCII characters.

An open set takes about 3.3 KB, and a call about 24 KB of stack on x86-64, whatever the size of the files or the batch. The package keeps nothing on the heap.

test/largest.stet times a full set on the simulator:

| Job | Time | Swaps | Blocks moved |
|-|-:|-:|-:|
| Write 12 MB | 6 ms | 16 | 12,447 |
| Append it as 196,608 records in one batch | 0.4 s | 16 | 12,495 |
| Read 12 MB | 7 ms | 15 | 12,405 |
| Read 100,000 scattered records in one batch | 0.3 s | 15 | 100,009 |

## What's proved
These take it that the drive refuses a transfer once the door has opened, and that your own providers and closures don't use the drive or the operator behind the package's back.
- Each write goes to a disk whose label was read since it was inserted, and was the requested one. The exception is a new disk, which is written only after it was asked for and passed the check for being blank. That check, and the reading of a label's bytes, are only tested.
- A batch of reads gives each disk at most one turn, and asks for that disk at most once in it. If the disk that it found in the drive has a turn, it's the first. It never writes. That it doesn't ask for the inserted disk, and that every read is answered, are only tested.
- A range is called empty only if the catalog has no such piece, or if the piece's entry was found and lists no block there. Placing a piece or removing a file never changes where the catalog says that any other piece is. That the catalog and the entries come back from the disk as they were saved is only tested.
- A block of data is never written over the label, or over a block that's marked as in use. Marking them when a disk is inserted is only tested.
- No disk's contents and no request can put an index or a sum out of range. The simulator isn't covered.
- Planning a batch of changes always ends, and uses no heap.

## What's only tested
- Files read back as they were written, compared with plain lists over random batches.
- A batch is all or nothing, with a power cut or a swapped disk at every transfer of one large batch, and at random ones of others.
- Wrong, outdated and damaged disks are noticed, and so is an outdated index disk. Checksums are compared on every read. A data block's has 16 bits, so it misses one damaged block in 65,536.
- The swaps that a batch of changes takes, and where new pieces go.

The memory was measured by hand.
