// Going on after a rebuild that didn't see every disk.

import ../drive { DiskError }
import ../floppyset { Change, Refusal }
import ../simulator { Floppy }
import ./helpers { blocks_between, named, pattern }
import ./shack { Shack, changed_log }

test "an unlisted disk with a later batch is refused, even if the listed ones say that it failed" {
  var shack = Shack.new(100_000, disks: 4), log = pattern(100_064)
  backups = copy shack.desk.floppies
  changes: List<Change> = [
    :write("LOG", 40_000, "0123456789"),
    :write("LOG", 70_000, "0123456789"),
    :append("LOG", pattern(100_064)[100_000..]),
  ]

  is_finished = each(true, false)
  if is_finished {
    shack.apply(changes)
    for at in [40_000, 70_000] { log[at..at + 10].copy_from("0123456789") }
  } else {
    shack.give_up_at(1, (edit it) => it.apply(changes))
    log.truncate(100_000)
  }

  // D1's copy is listed by mistake.
  latest = copy shack.desk.floppies
  shack.desk.floppies[1] = backups[1]
  shack.rebuild_on(backups[0], ["D1", "D2"])
  shack.maybe_reopen()
  expect shack.set.size_of("LOG") == 100_000
  for _ in 0..4 {
    expect shack.append(2) fails DiskError { label: named("D3"), reason: :newer }
  }

  expect shack.desk.floppies[3] == latest[3]

  shack.desk.floppies[1] = latest[1]
  shack.rebuild_on(each(backups[0], shack.desk.floppies[0]), ["D1", "D2", "D3"])
  expect shack.describe("LOG", log) == "{log.size} good"
  shack.apply([:append("LOG", "73")])
  expect shack.describe("LOG", concat([log, "73"])) == "{log.size + 2} good"
}

// Returns the set after a rebuild has brought back a batch that never reached D1, which is still
// mislaid. Also returns the copy of D0, as it was before the rebuild.
fn rebuilt_without_d1() -> (Shack, Floppy) {
  var shack = Shack.new(70_000)
  backup = shack.desk.floppies[0]
  shack.give_up_at(1, (edit it) => it.change_d2_and_d1())
  shack.desk.floppies[1].sticker = "lost"
  shack.rebuild_on(backup, ["D2"])
  shack.maybe_reopen()
  (shack, backup)
}

// The batch is refused, naming this disk, and no disk is asked for or touched.
fn Shack.expect_stopped(edit self, label: Str, changes: [Change] = [:append("LOG", "73")]) {
  @desk.clear_history()
  transfers = @desk.transfers
  @apply(changes) catch Refusal(refusal) {
    expect refusal == :unconfirmed_disk(named(label)) and "{refusal}".contains(label)
    expect @desk.requests == [] and @desk.rejections == [] and @desk.transfers == transfers
    return
  }

  panic("the batch wasn't refused")
}

test "changes are refused until a rebuild lists the disk that the last batch may have missed" {
  var (shack, backup) = rebuilt_without_d1()
  expect shack.log() == "32768 good, 32768 unavailable, 4528 good"
  shack.expect_stopped("D1")

  // Neither finding the disk nor rebuilding without it is enough.
  shack.desk.floppies[1].sticker = "D1"
  shack.expect_stopped("D1")
  shack.rebuild_on(shack.desk.floppies[0], ["D2"])
  shack.expect_stopped("D1")

  shack.rebuild_on(each(backup, shack.desk.floppies[0]), each(["D1", "D2"], ["D2", "D1"]))
  shack.maybe_reopen()
  expect shack.log() == "70000 good"
  shack.append(64)
  expect shack.log() == "70064 good"
}

test "retiring that disk lets changes go on, and a rebuild from it alone gets its files out" {
  var (shack, _) = rebuilt_without_d1()
  shack.expect_stopped("D1")
  shack.retire("D1")
  shack.maybe_reopen()
  shack.append(64)
  shack.desk.floppies[1].sticker = "D1"
  expect shack.log() == "32768 good, 32768 outdated, 4592 good"

  before = copy shack.desk.floppies
  shack.desk.floppies.push(Floppy.blank("D0", 64))
  shack.rebuild(["D1"])
  expect shack.desk.floppies[..3] == before
  expect shack.log() == "32768 lost, 32768 good, 4464 newer"
}

test "a finished batch stops changes too, unless a listed disk was visited after the others" {
  var shack = Shack.new(70_000)
  log = changed_log() + pattern(70_128)[70_064..]
  backup = shack.desk.floppies[0]
  shack.desk.clear_history()
  shack.change_d2_and_d1()
  expect shack.desk.requests == ["D2", "D1", "D0"]

  listed = each("D1", "D2")
  shack.rebuild_on(backup, [listed])
  shack.maybe_reopen()
  if listed == "D2" {
    shack.expect_stopped("D1")
    shack.rebuild_on(backup, ["D1", "D2"])
  }

  expect shack.describe("LOG", log) == "70064 good"
  shack.append(64)
  expect shack.describe("LOG", log) == "70128 good"
}

test "while changes of every kind are refused, a disk can be added or retired" {
  var (shack, _) = rebuilt_without_d1()
  expect shack.disks() == "D0 0K, D1 0K, D2 24K"
  shack.add_blank("D3")
  shack.retire("D2")
  shack.maybe_reopen()
  expect shack.disks() == "D0 0K, D1 0K, D2 0K, D3 32K"

  changes: List<Change> = [
    :write("LOG", 0, "x"),
    :append("NEW", ""),
    :shorten("LOG", 1),
    :remove("LOG"),
  ]
  for change in changes { shack.expect_stopped("D1", [change]) }
  shack.expect_stopped("D1", [])
}

test "a disk that was retired before the rebuild has to be retired again" {
  var shack = Shack.new(70_000)
  shack.retire("D1")
  shack.give_up_at(1, (edit it) => it.change_d2_and_d1())
  shack.rebuild_on_blank(["D2"])
  shack.maybe_reopen()
  shack.expect_stopped("D1")
  shack.retire("D1")
  shack.append(64)
}

test "a listed disk that the others show to be an old copy stops changes as an unlisted one does" {
  var shack = Shack.new(70_000)
  backup = shack.desk.floppies[1]
  shack.apply([:write("LOG", 40_000, pattern(40_001)[40_000..])])
  shack.give_up_at(1, (edit it) => it.change_d2_and_d1())
  current = replace(edit shack.desk.floppies[1], backup)
  shack.rebuild_on_blank(["D1", "D2"])
  shack.expect_stopped("D1")

  shack.desk.floppies[1] = current
  shack.rebuild_on_blank(["D1", "D2"])
  shack.append(64)
  expect shack.log() == "32768 lost, 37296 good"
}

test "an unlisted disk from which a later try erased a failed batch is outdated, until it's listed" {
  var shack = Shack.new(70_000)
  backup = shack.desk.floppies[0]
  shack.give_up_at(0, (edit it) => it.change_d2_and_d1())
  shack.desk.floppies[2].bad_blocks = blocks_between(17, 63)
  expect shack.append(64) fails DiskError { reason: :drive_error, .. }
  shack.desk.floppies[2].bad_blocks = []

  shack.rebuild_on(backup, ["D1"])
  expect shack.describe("LOG", changed_log()) == "65536 good, 4528 outdated"
  shack.apply([])

  shack.rebuild_on(each(backup, shack.desk.floppies[0]), ["D1", "D2"])
  expect shack.log() == "70000 good"
  shack.append(64)
  expect shack.log() == "70064 good"
}
