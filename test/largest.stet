// Times the file system on the largest set that there can be, and checks what it reads back. The
// simulated drive takes almost no time, so on a real one it's the swaps and transfers that matter.

import floppyset { Change, DiskSet, Read, Refusal, Replacement }
import random { Rng }
import floppyset/drive { Drive, Operator }
import floppyset/simulator { Desk, Floppy }

const disks = 16
const blocks = 800
const record_size = 64

// That fills every piece of every disk.
const bytes_per_disk = 96 * 8192
const log_size = disks * bytes_per_disk
const records = log_size / record_size

type Bench { set: DiskSet, desk: Desk }

// Each job goes on from the set that the last one left.
fn main() {
  var rng = random.new(73), bench = Bench.new()
  log = rng.bytes(log_size)
  bench.time_changes("write 12 MB", [:append("LOG", log)])
  bench.append_records(log)
  bench.read_whole(log)
  bench.read_scattered(log, edit rng)
  bench.shorten_by_records()
  bench.append_and_shorten(log)
  bench.write_past_bad_blocks(log)
  bench.rebuild_after_changes(log)
  bench.leave_last_batch_out(log)
  bench.retire_unconfirmed_disks()
}

fn Bench.new() -> Bench {
  names = List.filled_by(63, n => "NOTES-{n}")
  var desk = Desk.new(List.filled_by(disks, n => Floppy.blank("LOG-{n}", blocks)))
  set = with Drive, Operator = edit desk {
    var created = DiskSet.create("LOG-0", blocks, serial: 73)
    for n in 1..disks { created.add_disk("LOG-{n}", blocks) }

    // The log comes last in the catalog, where it takes longest to find.
    created.apply(names.map(name => Change.append(name, "")))
    created
  }

  Bench { set, desk }
}

fn Bench.append_records(edit self, log: [u8]) {
  @apply([:remove("LOG")])
  appends =
    List.filled_by(records, n => Change.append("LOG", log[n * record_size..][..record_size]))
  @time_changes("append {records} records in one batch", appends)
}

fn Bench.read_whole(edit self, log: [u8]) {
  var buffer = List.filled(log_size, u8(0))
  since = @start()
  with Drive, Operator = edit @desk { @set.read("LOG", 0, edit buffer) }
  @report("read 12 MB", since)
  if buffer != log { panic("the log didn't read back") }
}

fn Bench.read_scattered(edit self, log: [u8], edit rng: Rng) {
  reads = List.filled_by(100_000, _ => {
    Read { name: "LOG", offset: rng.below(records) * record_size, size: record_size }
  })

  since = @start()
  with Drive, Operator = edit @desk {
    @set.read_batch(reads, part => {
      read = reads.get(part.read) else panic("there's no such read")
      is_right =
        part.content is :bytes(found) and log.slice(read.offset, read.offset + read.size) == found
      if not is_right { panic("a record didn't read back") }
    })
  }

  @report("read {reads.size} scattered records in one batch", since)
}

// Each change cuts one more record off, until only the first is left.
fn Bench.shorten_by_records(edit self) {
  cuts = List.filled_by(records - 1, n => Change.shorten("LOG", log_size - (n + 1) * record_size))
  @time_changes("shorten it by {cuts.size} records in one batch", cuts)
  if @set.size_of("LOG") != record_size { panic("the log wasn't shortened") }
}

// Each record is logged twice, and the second is cut off again. One that would begin a new piece is
// left out, since that piece's room would be used up until the next batch.
fn Bench.append_and_shorten(edit self, log: [u8]) {
  var doubled = List<Change>()
  for n in 1..records {
    record = log[n * record_size..][..record_size]
    doubled.push(:append("LOG", record))
    if (n + 1) * record_size % 8192 == 0 { continue }
    doubled.extend([:append("LOG", record), :shorten("LOG", (n + 1) * record_size)])
  }

  @time_changes("append and shorten {doubled.size} times in one batch", doubled)
  if not @reads_back(log) { panic("the log didn't read back after it was shortened") }
}

// With the most bad blocks that a batch passes over, every disk still takes all its pieces.
fn Bench.write_past_bad_blocks(edit self, log: [u8]) {
  @apply([:remove("LOG")])
  for edit floppy in @desk.floppies { floppy.bad_blocks = List.filled_by(16, n => 20 + 48 * n) }
  @time_changes("write 12 MB past 16 bad blocks on each disk", [:append("LOG", log)])
  if not @reads_back(log) { panic("the log didn't read back from among the bad blocks") }
  for edit floppy in @desk.floppies { floppy.bad_blocks = [] }
}

// The index disk is copied, every other disk is then changed, and the index disk is lost.
fn Bench.rebuild_after_changes(edit self, log: [u8]) {
  backup = @desk.floppies[0]
  @apply(List.filled_by(disks - 1, n => {
    offset = (n + 1) * bytes_per_disk
    Change.write("LOG", offset, log[offset..][..16 * 1024])
  }))

  @time_rebuild("rebuild onto blank", Floppy.blank("LOG-0", blocks), :blank)
  if not @reads_back(log, from: bytes_per_disk) {
    panic("the log didn't read back after a rebuild")
  }

  @time_rebuild("rebuild onto old_copy", backup, :old_copy)
  if not @reads_back(log) {
    panic("the log didn't read back after a rebuild onto a copy")
  }
}

// This batch changes every disk, so a copy from just before it leaves it out.
fn Bench.leave_last_batch_out(edit self, log: [u8]) {
  fresh = @desk.floppies[0]
  @apply(List.filled_by(disks, n => Change.write("LOG", n * bytes_per_disk, "left out")))
  @time_rebuild("rebuild onto a copy that missed the last batch", fresh, :old_copy)
  if not @reads_back(log) { panic("the log didn't read back as the copy knew it") }
}

// The disk that's visited first can't show that the batch reached any other.
fn Bench.retire_unconfirmed_disks(edit self) {
  @desk.floppies[0] = Floppy.blank("LOG-0", blocks)
  var retired = 0
  with Drive, Operator = edit @desk {
    @set = DiskSet.rebuild(["LOG-{disks - 1}"], :blank)
    loop {
      @set.apply([:remove("LOG")]) catch Refusal(:unconfirmed_disk(label)) {
        @set.retire_disk(label.text())
        retired += 1
        continue
      }

      break
    }
  }

  if retired != disks - 2 { panic("changes weren't refused for each unlisted disk") }
}

fn Bench.apply(edit self, changes: [Change]) {
  with Drive, Operator = edit @desk { @set.apply(changes) }
}

fn Bench.reads_back(edit self, log: [u8], from: Size = 0) -> Bool {
  var buffer = List.filled(log.size - from, u8(0))
  with Drive, Operator = edit @desk { @set.read("LOG", from, edit buffer) }
  buffer == log[from..]
}

fn Bench.time_changes(edit self, job: Str, changes: [Change]) {
  since = @start()
  @apply(changes)
  @report(job, since)
}

// Puts a floppy in the index disk's place, and rebuilds onto it from all the others.
fn Bench.time_rebuild(edit self, job: Str, take floppy: Floppy, onto: Replacement) {
  labels = List.filled_by(disks - 1, n => "LOG-{n + 1}")
  @desk.floppies[0] = floppy
  @desk.insert(0)
  since = @start()
  @set = with Drive, Operator = edit @desk { DiskSet.rebuild(labels.map(label => label[..]), onto) }
  @report(job, since)
}

data Start { time: MonotonicTime, transfers: Size }

fn Bench.start(edit self) -> Start {
  @desk.clear_history()
  Start { time: Clock.monotonic(), transfers: @desk.transfers }
}

fn Bench.report(self, job: Str, since: Start) {
  time = Clock.monotonic() - since.time
  transfers = @desk.transfers - since.transfers
  Console.print("{job}: {time.ms()} ms, {@desk.requests.size} swaps, {transfers} transfers")
  if Set.of(@desk.requests).size != @desk.requests.size { panic("a disk was asked for twice") }
}
