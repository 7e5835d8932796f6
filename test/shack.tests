// An open set and its box of floppies, for the tests of rebuilds.

import ../drive { DiskError, Drive, Operator, Reason }
import ../floppyset { BlockCount, Change, DiskSet, Read, Refusal, Replacement }
import ./helpers { new_set, pattern }
import ../simulator { Desk, Floppy }

// The index disk is first in the box.
pub data Shack { set: DiskSet, desk: Desk }

// LOG is filled with the pattern by one append.
pub fn Shack.new(log_size: Size, disks: Size = 3, blocks: BlockCount = 64) -> Shack {
  (set, desk) = new_set(disks, blocks)
  var shack = Shack { set, desk }
  if log_size > 0 { shack.append(log_size) }
  shack
}

// Returns a copy of the box, with its set opened afresh.
pub fn Shack.duplicate(self) -> Shack {
  var desk = Desk.new(@desk.floppies)
  set = with Drive, Operator = edit desk { DiskSet.open("D0") }
  Shack { set, desk }
}

pub fn Shack.apply(edit self, changes: [Change]) {
  with Drive, Operator = edit @desk { @set.apply(changes) }
}

// Goes on with LOG's pattern.
pub fn Shack.append(edit self, count: Size) {
  size = @set.size_of("LOG") else 0
  @apply([:append("LOG", pattern(size + count)[size..])])
}

pub fn Shack.retire(edit self, label: Str) {
  with Drive, Operator = edit @desk { @set.retire_disk(label) }
}

// The operator can't find this disk while the work is done.
pub fn Shack.give_up_at(edit self, disk: Size, work: fn(edit Shack) fails Refusal | DiskError) {
  @desk.insert(0)
  @desk.floppies[disk].sticker = "lost"
  expect work(edit self) fails DiskError { reason: :unavailable, .. }
  @desk.floppies[disk].sticker = "D{disk}"
}

// Puts a floppy in the index disk's place, and empties the drive.
pub fn Shack.replace_index(edit self, take floppy: Floppy) {
  @desk.floppies[0] = floppy
  @desk.insert(@desk.floppies.size)
  @desk.clear_history()
}

pub fn Shack.reopen(edit self) {
  @set = with Drive, Operator = edit @desk { DiskSet.open("D0") }
}

pub fn Shack.rebuild(edit self, labels: [Str], onto: Replacement = :blank, serial: u64? = none) {
  @set = with Drive, Operator = edit @desk { DiskSet.rebuild(labels, onto, serial) }
}

pub fn Shack.rebuild_on_blank(edit self, labels: [Str]) {
  @replace_index(Floppy.blank("D0", @desk.floppies[0].bytes.size / 1024))
  @rebuild(labels)
}

pub fn Shack.rebuild_on(edit self, take backup: Floppy, labels: [Str]) {
  @replace_index(backup)
  @rebuild(labels, :old_copy)
}

// A rebuild's results have to be the same once the set is opened again, so this tries both.
pub fn Shack.maybe_reopen(edit self) {
  if each(false, true) { @reopen() }
}

// Describes a file from start to end. Bytes that read back are "good" if they're the expected ones.
pub fn Shack.describe(edit self, name: Str, expected: [u8]) -> Text {
  size = @set.size_of(name) else return "no file"
  var parts = List<(Int, Int, Text)>()
  with Drive, Operator = edit @desk {
    @set.read_batch([Read { name, offset: 0, size }], part => {
      parts.push(match part.content {
        :bytes(bytes) => {
          is_good = expected.slice(part.at, part.at + bytes.size) == bytes
          (part.at, bytes.size, if is_good { "good" } else { "WRONG" })
        }
        :empty(length) => (part.at, length, "empty")
        :missing(length, piece) => (part.at, length, word_for(piece.reason))
      })
    })
  }

  var runs = List<(Int, Text)>()
  for (_, length, kind) in parts.sorted() {
    if runs.last()?.1 != kind { runs.push((0, kind)) }
    runs[runs.size - 1].0 += length
  }

  runs.map(((length, kind)) => "{length} {kind}").join(", ")
}

fn word_for(reason: Reason) -> Text {
  match reason {
    :lost => "lost"
    :unavailable => "unavailable"
    :outdated => "outdated"
    :newer => "newer"
    :damaged => "damaged"
    else => "{reason}"
  }
}

// Describes LOG, which should have the pattern throughout.
pub fn Shack.log(edit self) -> Text { @describe("LOG", pattern(@set.size_of("LOG") else 0)) }

pub fn Shack.disks(self) -> Text {
  var disks = List<Text>()
  @set.each_disk((label, room) => disks.push("{label} {room / 1024}K"))
  disks.join(", ")
}
