// Times the file system on the largest set that there can be, and checks what it reads back. The
// simulated drive takes almost no time, so on a real one it's the swaps and transfers that matter.

import floppyset { Change, DiskSet, Read, Refusal, Replacement }
import random
import floppyset/drive { Drive, Operator }
import floppyset/simulator { Desk, Floppy }

const disks = 16
const blocks = 800
const record_size = 64

// That fills every piece of every disk.
const log_size = disks * 96 * 8192
const records = log_size / record_size

data Start { time: MonotonicTime, transfers: Size }

fn start(edit desk: Desk) -> Start {
  desk.clear_history()
  Start { time: Clock.monotonic(), transfers: desk.transfers }
}

fn report(job: Str, desk: Desk, since: Start) {
  time = Clock.monotonic() - since.time
  transfers = desk.transfers - since.transfers
  Console.print("{job}: {time.ms()} ms, {desk.requests.size} swaps, {transfers} transfers")
  if Set.of(desk.requests).size != desk.requests.size { panic("a disk was asked for twice") }
}

fn main() {
  var rng = random.new(73)
  log = rng.bytes(log_size)
  names = List.filled_by(63, n => "NOTES-{n}")
  var desk = Desk.new(List.filled_by(disks, n => Floppy.blank("LOG-{n}", blocks)))
  var set = with Drive, Operator = edit desk {
    var created = DiskSet.create("LOG-0", blocks, serial: 73)
    for n in 1..disks { created.add_disk("LOG-{n}", blocks) }

    // The log comes last in the catalog, where it takes longest to find.
    created.apply(names.map(name => Change.append(name, "")))
    created
  }

  var since = start(edit desk)
  with Drive, Operator = edit desk { set.apply([:append("LOG", log)]) }
  report("write 12 MB", desk, since)

  with Drive, Operator = edit desk { set.apply([:remove("LOG")]) }
  appends =
    List.filled_by(records, n => Change.append("LOG", log[n * record_size..][..record_size]))
  since = start(edit desk)
  with Drive, Operator = edit desk { set.apply(appends) }
  report("append {records} records in one batch", desk, since)

  var buffer = List.filled(log_size, u8(0))
  since = start(edit desk)
  with Drive, Operator = edit desk { set.read("LOG", 0, edit buffer) }
  report("read 12 MB", desk, since)
  if buffer != log { panic("the log didn't read back") }

  reads = List.filled_by(100_000, _ => {
    Read { name: "LOG", offset: rng.below(records) * record_size, size: record_size }
  })

  since = start(edit desk)
  with Drive, Operator = edit desk {
    set.read_batch(reads, part => {
      read = reads.get(part.read) else panic("there's no such read")
      is_right =
        part.content is :bytes(found) and log.slice(read.offset, read.offset + read.size) == found
      if not is_right { panic("a record didn't read back") }
    })
  }

  report("read {reads.size} scattered records in one batch", desk, since)

  // Each change cuts one more record off, until only the first is left.
  cuts = List.filled_by(records - 1, n => Change.shorten("LOG", log_size - (n + 1) * record_size))
  since = start(edit desk)
  with Drive, Operator = edit desk { set.apply(cuts) }
  report("shorten it by {cuts.size} records in one batch", desk, since)
  if set.size_of("LOG") != record_size { panic("the log wasn't shortened") }

  // Each record is logged twice, and the second is cut off again. One that would begin a new piece
  // is left out, since that piece's room would be used up until the next batch.
  var doubled = List<Change>()
  for n in 1..records {
    record = log[n * record_size..][..record_size]
    doubled.push(:append("LOG", record))
    if (n + 1) * record_size % 8192 == 0 { continue }
    doubled.extend([:append("LOG", record), :shorten("LOG", (n + 1) * record_size)])
  }

  since = start(edit desk)
  with Drive, Operator = edit desk { set.apply(doubled) }
  report("append and shorten {doubled.size} times in one batch", desk, since)
  buffer.fill(0)
  with Drive, Operator = edit desk { set.read("LOG", 0, edit buffer) }
  if buffer != log { panic("the log didn't read back after it was shortened") }

  // With the most bad blocks that a batch passes over, every disk still takes all its pieces.
  with Drive, Operator = edit desk { set.apply([:remove("LOG")]) }
  for edit floppy in desk.floppies { floppy.bad_blocks = List.filled_by(16, n => 20 + 48 * n) }
  since = start(edit desk)
  with Drive, Operator = edit desk { set.apply([:append("LOG", log)]) }
  report("write 12 MB past 16 bad blocks on each disk", desk, since)
  buffer.fill(0)
  with Drive, Operator = edit desk { set.read("LOG", 0, edit buffer) }
  if buffer != log { panic("the log didn't read back from among the bad blocks") }

  // The index disk is copied, every other disk is then changed, and the index disk is lost.
  for edit floppy in desk.floppies { floppy.bad_blocks = [] }
  backup = desk.floppies[0]
  share = log_size / disks
  rewrites = List.filled_by(disks - 1, n => {
    Change.write("LOG", (n + 1) * share, log[(n + 1) * share..][..16 * 1024])
  })

  with Drive, Operator = edit desk { set.apply(rewrites) }
  labels = List.filled_by(disks - 1, n => "LOG-{n + 1}")
  for onto in Replacement.all {
    desk.floppies[0] = if onto is :blank { Floppy.blank("LOG-0", blocks) } else { backup }
    desk.insert(0)
    since = start(edit desk)
    set = with Drive, Operator = edit desk { DiskSet.rebuild(labels.map(label => label[..]), onto) }
    report("rebuild onto {onto.name}", desk, since)

    lost = if onto is :blank { share } else { 0 }
    buffer.fill(0)
    with Drive, Operator = edit desk { set.read("LOG", lost, edit buffer[lost..]) }
    if buffer[lost..] != log[lost..] { panic("the log didn't read back after a rebuild") }
  }

  // This batch changes every disk, so a copy from just before it leaves it out.
  fresh = copy desk.floppies[0]
  with Drive, Operator = edit desk {
    set.apply(List.filled_by(disks, n => Change.write("LOG", n * share, "left out")))
  }

  desk.floppies[0] = fresh
  desk.insert(0)
  since = start(edit desk)
  set = with Drive, Operator = edit desk {
    DiskSet.rebuild(labels.map(label => label[..]), :old_copy)
  }

  report("rebuild onto a copy that missed the last batch", desk, since)
  buffer.fill(0)
  with Drive, Operator = edit desk { set.read("LOG", 0, edit buffer) }
  if buffer != log { panic("the log didn't read back as the copy knew it") }

  // The disk with the first turn can't show that the batch reached any other.
  desk.floppies[0] = Floppy.blank("LOG-0", blocks)
  var retired = 0
  with Drive, Operator = edit desk {
    set = DiskSet.rebuild(["LOG-{disks - 1}"], :blank)
    loop {
      set.apply([:remove("LOG")]) catch Refusal(:unconfirmed_disk(label)) {
        set.retire_disk(label.text())
        retired += 1
        continue
      }

      break
    }
  }

  if retired != disks - 2 { panic("changes weren't refused for each unlisted disk") }
}
