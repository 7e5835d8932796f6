// Rebuilding an index disk after batches that all finished.

import ../drive { DiskError }
import ../floppyset { Change, Refusal }
import ../simulator { Floppy }
import ./helpers { named, pattern }
import ./shack { Shack, foreign_floppy }

// Returns the set after ten appends, and a copy of D0 from before them.
fn large_log() -> (Shack, Floppy) {
  var shack = Shack.new(500_000, blocks: 360)
  backup = shack.desk.floppies[0]
  for _ in 0..10 { shack.append(64) }
  (shack, backup)
}

test "a bad list is refused before any disk is asked for" {
  var shack = Shack.new(70_000)
  shack.desk.clear_history()
  transfers = shack.desk.transfers
  expect shack.rebuild([]) fails Refusal.no_labels
  expect shack.rebuild(["D1", ""]) fails Refusal.bad_name
  expect shack.rebuild(["D1", "D2", "D1"]) fails Refusal.repeated_label(_)
  labels = List.filled_by(16, n => "D{n + 1}")
  expect shack.rebuild(labels.map(label => label[..])) fails Refusal.too_many_disks
  expect shack.desk.requests == [] and shack.desk.transfers == transfers
}

test "on a blank floppy, the index disk's own pieces are lost and keep their room" {
  var (shack, _) = large_log()
  before = copy shack.desk.floppies
  shack.rebuild_on_blank(["D1", "D2"])
  expect shack.desk.requests == ["D1", "D2", "D0"] and shack.desk.floppies[1..] == before[1..]

  shack.maybe_reopen()
  expect shack.log() == "335872 lost, 164768 good" and shack.set.serial() == 73
  expect shack.disks() == "D0 0K, D1 160K, D2 328K"
  shack.append(64)
  expect shack.log() == "335872 lost, 164832 good"
}

test "the set comes back as it was after the last batch that wrote to a listed disk" {
  var shack = Shack.new(65_536, disks: 2)
  shack.add_blank("D2")
  shack.append(100)

  shack.rebuild_on_blank(each(["D1", "D2"], ["D2", "D1"]))
  shack.maybe_reopen()
  expect shack.log() == "32768 lost, 32868 good"

  shack.rebuild_on_blank(["D1"])
  shack.maybe_reopen()
  expect shack.log() == "32768 lost, 32768 good" and shack.disks() == "D0 0K, D1 0K"

  shack.desk.floppies[1].sticker = "lost"
  shack.rebuild_on_blank(["D2"])
  shack.maybe_reopen()
  expect shack.log() == "32768 lost, 32768 unavailable, 100 good"
  shack.desk.floppies[1].sticker = "D1"
  expect shack.log() == "32768 lost, 32868 good"
}

test "a removed file returns, and an empty range stays empty" {
  var shack = Shack.new(0, disks: 2)
  gaps = pattern(16_394)
  shack.apply([:append("OLD", pattern(32_768)), :write("GAPS", 16_384, gaps[16_384..])])
  shack.apply([:remove("OLD")])

  shack.rebuild_on_blank(["D1"])
  shack.maybe_reopen()
  expect shack.describe("OLD", []) == "32768 lost"
  expect shack.describe("GAPS", gaps) == "16384 empty, 10 good"
}

test "disks and retirements are as they were after that batch" {
  var shack = Shack.new(40_000)
  shack.retire("D2")
  shack.apply([:append("LOG", "73")])
  shack.retire("D1")
  shack.add_blank("D3")

  shack.rebuild_on_blank(["D3", "D2", "D1"])
  shack.maybe_reopen()
  expect shack.disks() == "D0 0K, D1 24K, D2 0K"
  shack.add_disk("D3")
}

test "wrong disks are rejected, and giving up on any fails the rebuild" {
  var shack = Shack.new(70_000)
  before = copy shack.desk.floppies
  expect shack.rebuild(["D1", "D3", "D2"]) fails DiskError { reason: :unavailable, .. }
  expect shack.rebuild(["D1"], serial: 88) fails DiskError { reason: :other_set(_), .. }
  expect shack.rebuild(["D1", "D0"]) fails DiskError { reason: :is_index, .. }
  expect shack.rebuild(["D1", "D2"]) fails DiskError { reason: :not_blank, .. }
  expect shack.desk.floppies == before

  shack.desk.floppies.insert(1, Floppy { ..before[1], sticker: "D2" })
  shack.desk.floppies.insert(1, foreign_floppy(2))
  shack.rebuild_on_blank(["D1", "D2"])
  expect shack.desk.rejections == [:other_set(named("D2")), :other_disk(named("D1"))]
  expect shack.log() == "32768 lost, 37232 good"
}

test "if no batch has written to a listed disk, the rebuild says so and writes nothing" {
  var shack = Shack.new(40_000)
  expect shack.rebuild_on_blank(["D2"]) fails DiskError { reason: :no_batch, .. }
  expect shack.desk.requests == ["D2"] and shack.desk.floppies[0] == Floppy.blank("D0", 64)
}

test "a write that covers a lost piece whole restores it, and changing part of one fails" {
  var (shack, _) = large_log()
  shack.rebuild_on_blank(["D1", "D2"])
  shack.maybe_reopen()
  log = pattern(500_640)
  for (from, to) in [(0, 100), (0, 8191), (1, 8192), (1024, 2048), (0, 8193)] {
    expect shack.apply([:write("LOG", from, log[from..to])]) fails DiskError { reason: :lost, .. }
    expect shack.log() == "335872 lost, 164768 good"
  }

  shack.apply([:write("LOG", 0, log[..8192])])
  shack.maybe_reopen()
  expect shack.log() == "8192 good, 327680 lost, 164768 good"
  expect shack.disks() == "D0 0K, D1 160K, D2 328K"

  // The restored piece is like any other, and a large write may move the pieces that it restores.
  shack.apply([:write("LOG", 5, log[5..105])])
  shack.apply([:write("LOG", 100, log[100..335_872])])
  expect shack.log() == "500640 good"
}

test "a file's last piece is restored by a write that covers all that it had" {
  var shack = Shack.new(100, disks: 2)
  shack.apply([:append("OTHER", pattern(30_000))])
  shack.rebuild_on_blank(["D1"])
  expect shack.apply([:write("LOG", 0, pattern(99))]) fails DiskError { reason: :lost, .. }
  expect shack.append(10_000) fails DiskError { reason: :lost, .. }

  size = each(100, 101)
  shack.apply([:write("LOG", 0, pattern(size))])
  expect shack.log() == "{size} good"
}

test "removing a lost file frees its room" {
  var shack = Shack.new(65_536, disks: 2)
  shack.rebuild_on_blank(["D1"])
  shack.apply([:remove("LOG")])
  shack.apply([:write("LOG", 1024, pattern(65_536)[1024..])])
  expect shack.log() == "1024 empty, 64512 good"
}

test "an old copy keeps its pieces, and the log goes on" {
  var (shack, backup) = large_log()
  before = copy shack.desk.floppies
  shack.rebuild_on(backup, ["D1", "D2"])
  expect shack.desk.requests == ["D1", "D2", "D0"] and shack.desk.floppies[1..] == before[1..]

  shack.maybe_reopen()
  expect shack.log() == "500640 good"
  shack.desk.insert(0)
  shack.desk.clear_history()
  shack.append(64)
  expect shack.desk.requests == ["D1", "D0"] and shack.log() == "500704 good"
}

test "an old copy is rejected, untouched, if a batch has since written to the index disk" {
  var shack = Shack.new(500_000, blocks: 360)
  backup = shack.desk.floppies[0]
  (special, is_alone) = each((0, false), (9, false), (5, true))
  for batch in 0..10 {
    // That's the byte which is there already.
    write = Change.write("LOG", 0, [1])
    if batch != special {
      shack.append(64)
    } else if is_alone {
      shack.apply([write])
    } else {
      shack.apply([write, :append("LOG", pattern(500_064 + 64 * batch).last_items(64))])
    }
  }

  fresh = shack.desk.floppies[0]
  expect shack.rebuild_on(backup, ["D1", "D2"]) fails DiskError { reason: :other_pieces, .. }
  expect shack.desk.floppies[0] == backup

  // The operator can go on to another copy.
  shack.desk.floppies.push(fresh)
  shack.rebuild_on(backup, ["D1", "D2"])
  expect shack.desk.floppies[0] == backup and shack.desk.rejections == [:other_pieces]
  expect shack.log() == if is_alone { "500576 good" } else { "500640 good" }
}

test "an old copy is rejected even if later writes have put every byte back where it was" {
  var shack = Shack.new(40_000)
  shack.apply([:write("LOG", 0, [1])])
  backup = shack.desk.floppies[0]
  for _ in 0..2 { shack.apply([:write("LOG", 0, [1])]) }
  shack.append(64)
  expect shack.rebuild_on(backup, ["D1"]) fails DiskError { reason: :other_pieces, .. }
}

test "a copy from after the batch is accepted too, unless it has later pieces" {
  var shack = Shack.new(40_000)
  shack.apply([:append("NEW", "")])
  shack.apply([:remove("LOG")])
  later = shack.desk.floppies[0]
  shack.apply([:append("NEW", "73")])
  latest = shack.desk.floppies[0]
  expect shack.rebuild_on(latest, ["D1"]) fails DiskError { reason: :other_pieces, .. }

  // The revision never goes back, so no other copy can pass for a newer one.
  shack.rebuild_on(later, ["D1"])
  expect shack.desk.floppies[0].bytes.load_le32(9 * 1024) > later.bytes.load_le32(9 * 1024)
  shack.maybe_reopen()
  expect shack.log() == "40000 good" and shack.set.size_of("NEW") is none
}

test "a copy that turns up after a rebuild on a blank floppy brings the lost pieces back" {
  var shack = Shack.new(40_000)
  backup = shack.desk.floppies[0]
  for _ in 0..each(1, 2) {
    shack.rebuild_on_blank(["D1"])
    shack.append(64)
  }

  size = shack.set.size_of("LOG") else 0
  shack.rebuild_on(shack.desk.floppies[0], ["D1"])
  expect shack.log() == "32768 lost, {size - 32_768} good"
  shack.rebuild_on(backup, ["D1"])
  shack.maybe_reopen()
  expect shack.log() == "{size} good"
}

test "a floppy that isn't a sound copy of this index disk is rejected, untouched" {
  var shack = Shack.new(40_000)
  backup = shack.desk.floppies[0]
  var damaged = copy backup
  damaged.bytes[1024 + 20] ^= 1
  unfit = [
    Floppy.blank("D0", 64),
    foreign_floppy(0),
    Shack.new(0, disks: 1, blocks: 72).desk.floppies[0],
    damaged,
  ]

  shack.desk.floppies.extend(unfit)
  shack.desk.floppies.push(backup)
  shack.rebuild_on(Floppy { ..shack.desk.floppies[2], sticker: "D0" }, ["D1"])
  expect shack.desk.rejections == [
    :other_disk(named("D2")),
    :unlabeled,
    :other_set(named("D0")),
    :other_disk(named("D0")),
    :damaged,
  ]

  expect shack.desk.floppies[3..7] == unfit and shack.log() == "40000 good"
}

test "a copy that's later than the last record is rejected, and opens as it is" {
  var shack = Shack.new(70_000)
  shack.apply([:shorten("LOG", 1000)])
  shack.append(20_000)
  before = copy shack.desk.floppies
  expect shack.rebuild_on(before[0], ["D1", "D2"]) fails DiskError { reason: :other_pieces, .. }
  expect shack.desk.floppies == before

  shack.reopen()
  expect shack.log() == "21000 good"
}
