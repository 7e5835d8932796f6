import ./drive { Drive, Operator, block_size }
import ./simulator { Desk, Floppy }
import ./test/helpers { named, new_set, pattern }
import ./test/shack { Shack }

with Drive, Operator = Desk.new([])

fn reopened() -> DiskSet { DiskSet.open("D0") }

fn DiskSet.disks(self) -> List<Text> {
  var disks = List<Text>()
  @each_disk((label, room) => disks.push("{label} {room / 1024}K"))
  disks
}

test "a set opens from its index disk alone, and its disks may differ in size" {
  Drive.floppies = [Floppy.blank("D0", 40), Floppy.blank("D1", 800)]
  var set = DiskSet.create("D0", 40, serial: 73)
  set.add_disk("D1", 800)
  expect Drive.requests == ["D0", "D1", "D0"]

  Drive.insert(1)
  Drive.clear_history()
  expect reopened().disks() == ["D0 8K", "D1 768K"] and reopened().serial() == 73
  expect Drive.requests == ["D0"]
}

test "a label has to be valid and new, and a set has at most 16 disks" {
  Drive.floppies = List.filled_by(17, n => Floppy.blank("D{n}", 40))
  expect DiskSet.create("", 40, 73) fails Refusal.bad_name
  var set = DiskSet.create("D0", 40, 73)
  expect set.add_disk("D0", 40) fails Refusal.label_in_use(_)
  for n in 1..16 { set.add_disk("D{n}", 40) }
  expect set.add_disk("D16", 40) fails Refusal.too_many_disks
  expect Drive.floppies[16] == Floppy.blank("D16", 40)
}

test "only the right index disk opens a set" {
  Drive.floppies = new_set(2).1.floppies
  expect DiskSet.open("D1") fails DiskError { reason: :not_index, .. }
  expect DiskSet.open("D0", serial: 88) fails DiskError { reason: :other_set(_), .. }
  Drive.floppies[0].sticker = "D9"
  expect DiskSet.open("D9") fails DiskError { reason: :other_disk(_), .. }
}

test "either copy of the catalog is enough" {
  Drive.floppies = new_set(2).1.floppies
  block = each(9..15)
  if each(true, false) {
    Drive.floppies[0].bad_blocks.push(block)
  } else {
    Drive.floppies[0].bytes[block * block_size + 700] ^= 1
  }

  expect reopened().disks() == ["D0 32K", "D1 32K"]
  Drive.floppies[0].bad_blocks = [9, 12]
  expect reopened() fails DiskError { reason: :damaged, .. }
}

test "an old copy of the index disk is rejected while the set is open" {
  Drive.floppies = new_set(1).1.floppies + [Floppy.blank("D1", 64), Floppy.blank("D2", 64)]
  backup = Drive.floppies[0]
  var set = reopened()
  set.add_disk("D1", 64)
  Drive.floppies.insert(0, backup)
  set.add_disk("D2", 64)
  expect Drive.rejections == [:outdated] and Drive.floppies[0] == backup
}

test "a set that was opened twice can't undo the other's changes" {
  Drive.floppies = new_set(1).1.floppies + [Floppy.blank("D1", 64), Floppy.blank("D2", 64)]
  var first = reopened(), second = reopened()
  first.add_disk("D1", 64)
  expect second.add_disk("D2", 64) fails DiskError { reason: :newer, .. }
  expect reopened().disks() == ["D0 32K", "D1 32K"]
}

test "if the power fails twice as a disk is added, the set still opens and the disk can be added" {
  Drive.floppies = new_set(1).1.floppies + [Floppy.blank("D1", 40), Floppy.blank("D2", 40)]

  // Each call checks 40 blocks and writes a label, and then reads the index disk and writes to it.
  for (label, after) in [("D1", each(39..55)), ("D2", each(47..58))] {
    var set = reopened()
    Drive.plan(:power_cut, after)
    set.add_disk(label, 40) catch _ {}
    Drive.restart()
  }

  var set = reopened()
  for label in ["D1", "D2"] {
    if not set.disks().has("{label} 8K") { set.add_disk(label, 40) }
  }

  expect reopened().disks().sorted() == ["D0 32K", "D1 8K", "D2 8K"]
}

test "once a lost disk is retired, new pieces go to the others" {
  Drive.floppies = new_set(3).1.floppies
  var set = reopened()
  set.apply([:append("OLD", pattern(40 * 1024))])
  Drive.floppies[1].sticker = "lost"
  expect set.apply([:append("NEW", "73")]) fails DiskError { reason: :unavailable, .. }

  expect set.retire_disk("D3") fails Refusal.no_such_disk(_)
  set.retire_disk("D1")
  set.apply([:append("NEW", "73")])
  expect reopened().disks() == ["D0 0K", "D1 0K", "D2 24K"] and set.size_of("NEW") == 2

  var buffer = [u8(0); 1]
  expect set.read("OLD", 32 * 1024, edit buffer) fails MissingPiece { piece: 4, .. }
}

test "a disk can still be added if the power failed as its label was written" {
  Drive.floppies = new_set(1).1.floppies + [Floppy.blank("D1", 40)]
  var set = reopened()
  Drive.plan(:power_cut, after: 40)
  expect set.add_disk("D1", 40) fails DiskError { reason: :drive_error, .. }
  Drive.restart()
  set.add_disk("D1", 40)
  expect reopened().disks() == ["D0 32K", "D1 8K"]
}

test "a serial number keeps another set with the same label from being opened" {
  var shack = Shack.new(70_000)
  shack.desk.floppies.insert(0, new_set(3, serial: 88).1.floppies[0])
  shack.desk.insert(shack.desk.floppies.size)
  shack.set = with Drive, Operator = edit shack.desk { DiskSet.open("D0", serial: 73) }
  expect shack.desk.rejections == [:other_set(named("D0"))]
  expect shack.set.serial() == 73 and shack.log() == "70000 good"

  shack.desk.insert(shack.desk.floppies.size)
  shack.reopen()
  expect shack.set.serial() == 88 and shack.log() == "no file"
}

test "a floppy with a bad block can't join a set" {
  var shack = Shack.new(70_000)
  shack.desk.floppies.push(Floppy { ..Floppy.blank("D3", 64), bad_blocks: [60] })
  before = copy shack.desk.floppies
  with Drive, Operator = edit shack.desk {
    expect shack.set.add_disk("D3", 64) fails DiskError { label: named("D3"), reason: :drive_error }
  }

  expect shack.desk.floppies == before
  shack.maybe_reopen()
  expect shack.disks() == "D0 0K, D1 0K, D2 24K"
}
