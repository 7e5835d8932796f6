// An open set and its box of floppies. Every test that runs a set does it through this.

import ../drive { DiskError, Drive, Operator, Reason }
import ../floppyset { BlockCount, Change, DiskSet, Part, Read, Refusal, Replacement }
import ../simulator { Desk, Floppy }
import ./helpers { FlakyDrive, pattern }

// The index disk is first in the box. Batches of changes and rebuilds go through the flaky drive.
pub data Shack { set: DiskSet, desk: Desk, flaky: FlakyDrive = FlakyDrive {} }

// Starts a set on the floppy with the sticker D0.
pub fn Shack.create(take box: List<Floppy>, blocks: BlockCount = 64, serial: u64 = 73) -> Shack {
  var desk = Desk.new(box)
  set = with Drive, Operator = edit desk { DiskSet.create("D0", blocks, serial) }
  Shack { set, desk }
}

// Makes a set of disks D0, D1 and so on, and leaves D0 in the drive. With 64 blocks, each disk
// holds four pieces. Unless its size is 0, LOG is filled with the pattern by one append.
pub fn Shack.new(
  log_size: Size,
  disks: Size = 3,
  blocks: BlockCount = 64,
  serial: u64 = 73,
) -> Shack {
  var shack = Shack.create([Floppy.blank("D0", blocks)], blocks, serial)
  for n in 1..disks { shack.add_blank("D{n}", blocks) }
  if log_size > 0 { shack.append(log_size) }
  shack.desk.clear_history()
  shack
}

// The disk with this number in another set, whose serial number is 88.
pub fn foreign_floppy(disk: Size) -> Floppy {
  Shack.new(0, disks: disk + 1, serial: 88).desk.floppies[disk]
}

// Returns a copy of the box, with its set opened afresh on a computer that's just been switched on.
pub fn Shack.duplicate(self) -> Shack {
  var desk = Desk.new(@desk.floppies)
  desk.insert(0)
  set = with Drive, Operator = edit desk { DiskSet.open("D0") }
  Shack { set, desk }
}

pub fn Shack.apply(edit self, changes: [Change]) {
  with Drive, Operator = edit @desk, Drive = edit @flaky { @set.apply(changes) }
}

// Returns why a disk failed the batch, or none if it succeeded.
pub fn Shack.outcome(edit self, changes: [Change]) -> Reason? {
  @apply(changes) catch DiskError(error) { return error.reason }
  none
}

// Goes on with LOG's pattern.
pub fn Shack.append(edit self, count: Size) {
  size = @set.size_of("LOG") else 0
  @apply([:append("LOG", pattern(size + count)[size..])])
}

// With three disks and a LOG of 70,000 bytes at first, this writes to D2 and then to D1.
pub fn Shack.change_d2_and_d1(edit self) {
  @apply([:write("LOG", 40_000, "0123456789"), :append("LOG", pattern(70_064)[70_000..])])
}

// What LOG has after that batch.
pub fn changed_log() -> List<u8> {
  var log = pattern(70_064)
  log[40_000..40_010].copy_from("0123456789")
  log
}

// With three disks and a LOG of 70,000 bytes or more, this writes to D2 and then to D0.
pub fn Shack.change_d2_and_d0(edit self) {
  size = @set.size_of("LOG") else 0
  @apply([:write("LOG", 0, "x"), :append("LOG", pattern(size + 64)[size..])])
}

// That batch succeeds, or is given up when D0 is asked for at the end.
pub fn Shack.change_d2_and_d0_or_give_up(edit self) {
  if each(false, true) {
    @change_d2_and_d0()
  } else {
    @give_up_at(0, (edit it) => it.change_d2_and_d0())
  }
}

pub fn Shack.read(edit self, name: Str, offset: Size, size: Size) -> List<u8> {
  // No pattern has this byte, so it shows if any was left out.
  var bytes = List.filled(size, u8(0xff))
  with Drive, Operator = edit @desk { @set.read(name, offset, edit bytes) }
  bytes
}

pub fn Shack.read_batch<E>(edit self, reads: [Read], deliver: fn(Part) fails E) {
  with Drive, Operator = edit @desk { @set.read_batch(reads, deliver) }
}

// Opens the set again on a copy of the box, and reads all of LOG.
pub fn Shack.saved_log(self) -> List<u8> {
  var other = @duplicate()
  other.read("LOG", 0, other.set.size_of("LOG") else panic("there's a log"))
}

pub fn Shack.add_disk(edit self, label: Str, blocks: BlockCount = 64) {
  with Drive, Operator = edit @desk { @set.add_disk(label, blocks) }
}

// Puts a new floppy in the box first.
pub fn Shack.add_blank(edit self, label: Str, blocks: BlockCount = 64) {
  @desk.floppies.push(Floppy.blank(label, blocks))
  @add_disk(label, blocks)
}

pub fn Shack.retire(edit self, label: Str) {
  with Drive, Operator = edit @desk { @set.retire_disk(label) }
}

// The operator can't find this disk while the work is done.
pub fn Shack.give_up_at(edit self, disk: Size, work: fn(edit Shack) fails Refusal | DiskError) {
  @desk.insert(0)
  @desk.floppies[disk].sticker = "lost"
  expect work(edit self) fails DiskError { reason: :unavailable, .. }
  @desk.floppies[disk].sticker = "D{disk}"
}

// Brings the power back, and calls off any trouble that's still to come.
pub fn Shack.restart(edit self) {
  @desk.restart()
  @flaky = FlakyDrive {}
}

// Puts a floppy in the index disk's place, and empties the drive.
pub fn Shack.replace_index(edit self, take floppy: Floppy) {
  @desk.floppies[0] = floppy
  @desk.insert(@desk.floppies.size)
  @desk.clear_history()
}

pub fn Shack.reopen(edit self, label: Str = "D0", serial: u64? = none) {
  @set = with Drive, Operator = edit @desk { DiskSet.open(label, serial) }
}

// Puts a floppy in the index disk's place, and opens the set from that.
pub fn Shack.open_from(edit self, take floppy: Floppy) {
  @desk.floppies[0] = floppy
  @desk.insert(0)
  @reopen()
}

pub fn Shack.rebuild(edit self, labels: [Str], onto: Replacement = :blank, serial: u64? = none) {
  @set = with Drive, Operator = edit @desk, Drive = edit @flaky {
    DiskSet.rebuild(labels, onto, serial)
  }
}

pub fn Shack.rebuild_on_blank(edit self, labels: [Str]) {
  @replace_index(Floppy.blank("D0", @desk.floppies[0].bytes.size / 1024))
  @rebuild(labels)
}

pub fn Shack.rebuild_on(edit self, take backup: Floppy, labels: [Str]) {
  @replace_index(backup)
  @rebuild(labels, :old_copy)
}

// A set has to be the same once it's opened again, so this tries both.
pub fn Shack.maybe_reopen(edit self) {
  if each(false, true) { @reopen() }
}

// Describes a file from start to end. Bytes that read back are "good" if they're the expected ones.
pub fn Shack.describe(edit self, name: Str, expected: [u8]) -> Text {
  size = @set.size_of(name) else return "no file"
  var parts = List<(Int, Int, Text)>()
  @read_batch([Read { name, offset: 0, size }], part => {
    parts.push(match part.content {
      :bytes(bytes) => {
        is_good = expected.slice(part.at, part.at + bytes.size) == bytes
        (part.at, bytes.size, if is_good { "good" } else { "WRONG" })
      }
      :empty(length) => (part.at, length, "empty")
      :missing(length, piece) => (part.at, length, word_for(piece.reason))
    })
  })

  var runs = List<(Int, Text)>()
  for (_, length, kind) in parts.sorted() {
    if runs.last()?.1 != kind { runs.push((0, kind)) }
    runs[runs.size - 1].0 += length
  }

  runs.map(((length, kind)) => "{length} {kind}").join(", ")
}

fn word_for(reason: Reason) -> Text {
  match reason {
    :lost => "lost"
    :unavailable => "unavailable"
    :outdated => "outdated"
    :newer => "newer"
    :damaged => "damaged"
    else => "{reason}"
  }
}

// Describes LOG, which should have the pattern throughout.
pub fn Shack.log(edit self) -> Text { @describe("LOG", pattern(@set.size_of("LOG") else 0)) }

pub fn Shack.disks(self) -> Text {
  var disks = List<Text>()
  @set.each_disk((label, room) => disks.push("{label} {room / 1024}K"))
  disks.join(", ")
}

pub fn Shack.files(self) -> List<Text> {
  var files = List<Text>()
  @set.each_file((name, size) => files.push("{name} {size}"))
  files
}
