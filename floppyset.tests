import ./drive { Drive, Operator, block_size }
import ./simulator { Floppy }
import ./test/helpers { named, pattern }
import ./test/shack { Shack, foreign_floppy }

test "a set opens from its index disk alone, and its disks may differ in size" {
  var shack = Shack.create([Floppy.blank("D0", 40), Floppy.blank("D1", 800)], blocks: 40)
  shack.add_disk("D1", 800)
  expect shack.desk.requests == ["D0", "D1", "D0"]

  shack.desk.insert(1)
  shack.desk.clear_history()
  for _ in 0..2 { shack.reopen() }
  expect shack.disks() == "D0 8K, D1 768K" and shack.set.serial() == 73
  expect shack.desk.requests == ["D0"]
}

test "a label has to be valid and new, and a set has at most 16 disks" {
  var shack = Shack.create(List.filled_by(17, n => Floppy.blank("D{n}", 40)), blocks: 40)
  with Drive, Operator = edit shack.desk {
    expect DiskSet.create("", 40, 73) fails Refusal.bad_name
  }

  expect shack.add_disk("D0", 40) fails Refusal.label_in_use(_)
  for n in 1..16 { shack.add_disk("D{n}", 40) }
  expect shack.add_disk("D16", 40) fails Refusal.too_many_disks
  expect shack.desk.floppies[16] == Floppy.blank("D16", 40)
}

test "only the right index disk opens a set" {
  var shack = Shack.new(0, disks: 2)
  expect shack.reopen("D1") fails DiskError { reason: :not_index, .. }
  expect shack.reopen("D0", serial: 88) fails DiskError { reason: :other_set(_), .. }
  shack.desk.floppies[0].sticker = "D9"
  expect shack.reopen("D9") fails DiskError { reason: :other_disk(_), .. }
}

test "either copy of the catalog is enough" {
  var shack = Shack.new(0, disks: 2)
  block = each(9..15)
  if each(true, false) {
    shack.desk.floppies[0].bad_blocks.push(block)
  } else {
    shack.desk.floppies[0].bytes[block * block_size + 700] ^= 1
  }

  shack.reopen()
  expect shack.disks() == "D0 32K, D1 32K"
  shack.desk.floppies[0].bad_blocks = [9, 12]
  expect shack.reopen() fails DiskError { reason: :damaged, .. }
}

test "an old copy of the index disk is rejected while the set is open" {
  var shack = Shack.new(0, disks: 1)
  shack.desk.floppies.extend([Floppy.blank("D1", 64), Floppy.blank("D2", 64)])
  backup = shack.desk.floppies[0]
  shack.add_disk("D1", 64)
  shack.desk.floppies.insert(0, backup)
  shack.add_disk("D2", 64)
  expect shack.desk.rejections == [:outdated] and shack.desk.floppies[0] == backup
}

test "a set that was opened twice can't undo the other's changes" {
  var shack = Shack.new(0, disks: 1)
  shack.desk.floppies.extend([Floppy.blank("D1", 64), Floppy.blank("D2", 64)])
  var second = shack.duplicate()
  shack.add_disk("D1", 64)
  swap(edit shack.set, edit second.set)
  expect shack.add_disk("D2", 64) fails DiskError { reason: :newer, .. }
  expect shack.duplicate().disks() == "D0 32K, D1 32K"
}

test "if the power fails twice as a disk is added, the set still opens and the disk can be added" {
  var shack = Shack.new(0, disks: 1)
  shack.desk.floppies.extend([Floppy.blank("D1", 40), Floppy.blank("D2", 40)])

  // Each call checks 40 blocks and writes a label, and then reads the index disk and writes to it.
  for (label, after) in [("D1", each(39..55)), ("D2", each(47..58))] {
    shack.reopen()
    shack.desk.plan(:power_cut, after)
    shack.add_disk(label, 40) catch _ {}
    shack.desk.restart()
  }

  shack.reopen()
  for label in ["D1", "D2"] {
    if not shack.disks().contains("{label} 8K") { shack.add_disk(label, 40) }
  }

  disks = shack.duplicate().disks()
  expect disks == "D0 32K, D1 8K, D2 8K" or disks == "D0 32K, D2 8K, D1 8K"
}

test "once a lost disk is retired, new pieces go to the others" {
  var shack = Shack.new(0)
  shack.apply([:append("OLD", pattern(40 * 1024))])
  shack.desk.floppies[1].sticker = "lost"
  expect shack.apply([:append("NEW", "73")]) fails DiskError { reason: :unavailable, .. }

  expect shack.retire("D3") fails Refusal.no_such_disk(_)
  shack.retire("D1")
  shack.apply([:append("NEW", "73")])
  expect shack.duplicate().disks() == "D0 0K, D1 0K, D2 24K" and shack.set.size_of("NEW") == 2
  expect shack.read("OLD", 32 * 1024, 1) fails MissingPiece { piece: 4, .. }
}

test "a disk can still be added if the power failed as its label was written" {
  var shack = Shack.new(0, disks: 1)
  shack.desk.floppies.extend([Floppy.blank("D1", 40)])
  shack.desk.plan(:power_cut, after: 40)
  expect shack.add_disk("D1", 40) fails DiskError { reason: :drive_error, .. }
  shack.desk.restart()
  shack.add_disk("D1", 40)
  expect shack.duplicate().disks() == "D0 32K, D1 8K"
}

test "a serial number keeps another set with the same label from being opened" {
  var shack = Shack.new(70_000)
  shack.desk.floppies.insert(0, foreign_floppy(0))
  shack.desk.insert(shack.desk.floppies.size)
  shack.reopen(serial: 73)
  expect shack.desk.rejections == [:other_set(named("D0"))]
  expect shack.set.serial() == 73 and shack.log() == "70000 good"

  shack.desk.insert(shack.desk.floppies.size)
  shack.reopen()
  expect shack.set.serial() == 88 and shack.log() == "no file"
}

test "a floppy with a bad block can't join a set" {
  var shack = Shack.new(70_000)
  shack.desk.floppies.push(Floppy { ..Floppy.blank("D3", 64), bad_blocks: [60] })
  before = copy shack.desk.floppies
  expect shack.add_disk("D3") fails DiskError { label: named("D3"), reason: :drive_error }
  expect shack.desk.floppies == before
  shack.maybe_reopen()
  expect shack.disks() == "D0 0K, D1 0K, D2 24K"
}
