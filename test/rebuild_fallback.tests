// Rebuilding onto a copy that lacks only the last batch's pieces.

import ../drive { DiskError }
import ../simulator { Floppy }
import ./helpers { pattern }
import ./shack { Shack }
import ./trouble { at_each_transfer }

fn Shack.expect_rejected(edit self, backup: Floppy, labels: [Str]) {
  before = copy @desk.floppies
  expect @rebuild_on(backup, labels) fails DiskError { reason: :other_pieces, .. }
  expect @desk.floppies == [backup] + before[1..]
}

test "a copy that missed only the last batch is accepted, and that batch is left out" {
  var shack = Shack.new(70_000), log = pattern(70_064)
  if each(false, true) {
    shack.apply([:write("LOG", 100, "0123456789")])
    log[100..110].copy_from("0123456789")
  }

  backup = shack.desk.floppies[0]
  shack.change_d2_and_d0_or_give_up()
  before = copy shack.desk.floppies
  shack.rebuild_on(backup, ["D1", "D2"])
  expect shack.desk.requests == ["D1", "D2", "D0"] and shack.desk.floppies[1..] == before[1..]

  shack.maybe_reopen()
  expect shack.describe("LOG", log) == "70000 good"
  shack.append(64)
  expect shack.describe("LOG", log) == "70064 good"
  shack.rebuild_on(backup, ["D1", "D2"])
  expect shack.describe("LOG", log) == "70064 good"
}

test "on a blank floppy, that batch comes back without the index disk's pieces" {
  var shack = Shack.new(70_000)
  shack.change_d2_and_d0_or_give_up()
  shack.rebuild_on_blank(["D1", "D2"])
  expect shack.log() == "32768 lost, 37296 good"
}

test "a second try has the same result, after a power cut at any transfer of that rebuild" {
  set_time_limit(120s)
  var start = Shack.new(70_000)
  backup = start.desk.floppies[0]
  start.change_d2_and_d0_or_give_up()
  transfers = at_each_transfer(
    start,
    :mishap(:power_cut),
    (edit shack) => { shack.rebuild_on(backup, ["D1", "D2"]) },
    (edit shack, _) => {
      shack.rebuild(["D1", "D2"], :old_copy)
      expect shack.desk.floppies[1..] == start.desk.floppies[1..] and shack.log() == "70000 good"
      shack.append(64)
      expect shack.log() == "70064 good"
    },
  )

  expect transfers > 30
}

test "a copy that also missed an earlier batch's pieces, on any disk, is rejected" {
  var shack = Shack.new(70_000)
  backup = shack.desk.floppies[0]
  shack.apply([:write("LOG", each(0, 40_000, 70_000), pattern(64))])
  shack.change_d2_and_d0_or_give_up()
  shack.expect_rejected(backup, ["D1", "D2"][each(0, 1)..])
}

test "a copy is rejected if a later record shows that it missed a batch after that one" {
  var shack = Shack.new(130_000, disks: 4)
  backup = shack.desk.floppies[0]
  shack.apply([:write("LOG", 0, "x"), :write("LOG", 40_000, "x")])
  shack.apply([:write("LOG", 10, "x")])
  shack.give_up_at(2, (edit it) => it.apply([:write("LOG", 70_000, "x"), :append("LOG", "x")]))
  shack.expect_rejected(backup, ["D1", "D2", "D3"])
}

test "a copy is rejected if a failed batch has since replaced a directory that it needs" {
  var shack = Shack.new(70_000)
  backup = shack.desk.floppies[0]
  shack.change_d2_and_d0()
  shack.give_up_at(1, (edit it) => it.apply([:write("LOG", 40_000, "x"), :append("LOG", "x")]))
  shack.expect_rejected(backup, ["D1", "D2"])
  shack.rebuild_on_blank(["D1", "D2"])
  expect shack.log() == "32768 lost, 37296 good"
}

test "a copy is accepted however often that batch was given up, before the copying or after" {
  var shack = Shack.new(70_000)
  for _ in 0..each(0..=3) { shack.give_up_at(0, (edit it) => it.change_d2_and_d0()) }
  backup = shack.desk.floppies[0]
  for _ in 0..each(0..=2) { shack.give_up_at(0, (edit it) => it.change_d2_and_d0()) }
  shack.rebuild_on(backup, ["D1", "D2"])
  shack.append(64)
  expect shack.log() == "70064 good"
}

test "a copy from after that batch failed keeps its later pieces, at a second rebuild too" {
  var shack = Shack.new(70_000), log = pattern(70_000)
  shack.give_up_at(0, (edit it) => it.change_d2_and_d0())
  for at in [100, 200] {
    shack.apply([:write("LOG", at, "later")])
    log[at..at + 5].copy_from("later")
    shack.rebuild_on(shack.desk.floppies[0], ["D1", "D2"])
    expect shack.describe("LOG", log) == "70000 good"
  }
}

test "the copy's own files, disks and retirements come back" {
  var shack = Shack.new(70_000)
  shack.apply([:append("OLD", ""), :shorten("LOG", 69_000)])
  shack.retire("D1")
  backup = shack.desk.floppies[0]
  shack.apply([:remove("OLD")])
  shack.retire("D2")
  shack.add_blank("D3")
  shack.apply([:write("LOG", 0, "x"), :append("NEW", "x")])

  shack.rebuild_on(backup, ["D1", "D2", "D3"])
  expect shack.log() == "69000 good" and shack.disks() == "D0 0K, D1 0K, D2 24K"
  expect shack.set.size_of("OLD") == 0 and shack.set.size_of("NEW") is none
}

test "a block that a failed batch wrote over, once that batch had freed it, is reported as damaged" {
  set_time_limit(120s)
  var start = Shack.new(70_000), outcomes = List<Text>()
  backup = start.desk.floppies[0]
  start.change_d2_and_d0()
  _ = at_each_transfer(
    start,
    :mishap(:power_cut),
    (edit shack) => { shack.apply([:append("LOG", "x")]) },
    (edit shack, reason) => {
      if reason is none { return }

      // Once it has saved a directory, it's the batch that comes back.
      shack.rebuild_on(backup, ["D1", "D2"]) catch DiskError { reason: :other_pieces, .. } {
        outcomes.push_unique("rejected")
        return
      }

      outcomes.push_unique(shack.log())
    },
  )

  expect outcomes == ["70000 good", "69632 good, 368 damaged", "rejected"]
}

test "a copy is rejected for as long as a directory that it needs can't be read" {
  var shack = Shack.new(70_000)
  backup = shack.desk.floppies[0]
  shack.change_d2_and_d0()
  shack.desk.floppies[2].bad_blocks = [1]
  shack.expect_rejected(backup, ["D1", "D2"])

  shack.desk.floppies[2].bad_blocks = []
  shack.rebuild_on(backup, ["D1", "D2"])
  expect shack.log() == "70000 good"
}

test "an end that comes back is damaged where the batch that's left out reused its blocks" {
  var shack = Shack.new(70_000)
  backup = shack.desk.floppies[0]
  shack.apply([:shorten("LOG", 65_536)])
  shack.apply([:write("LOG", 0, "x"), :append("NEW", pattern(1024, 1))])
  shack.rebuild_on(backup, ["D1", "D2"])
  expect shack.set.size_of("NEW") is none and shack.log() == "65536 good, 4096 damaged, 368 good"
}
