// Rebuilding onto a copy that lacks only the last batch's pieces.

import ../drive { DiskError }
import ../helpers { pattern }
import ../simulator { Floppy }
import ./shack { Shack }

// LOG has 70,000 bytes or more, so this writes to D2 and then to D0.
fn Shack.change_both_ends(edit self) {
  size = @set.size_of("LOG") else 0
  @apply([:write("LOG", 0, "x"), :append("LOG", pattern(size + 64)[size..])])
}

// The batch succeeds, or is given up when D0 is asked for at the end.
fn Shack.maybe_finish(edit self) {
  if each(false, true) {
    @change_both_ends()
  } else {
    @give_up_at(0, (edit it) => it.change_both_ends())
  }
}

fn Shack.expect_rejected(edit self, backup: Floppy, labels: [Str]) {
  before = copy @desk.floppies
  expect @rebuild_on(backup, labels) fails DiskError { reason: :other_pieces, .. }
  expect @desk.floppies == [backup] + before[1..]
}

test "a copy that missed only the last batch is accepted, and that batch is left out" {
  var shack = Shack.new(70_000), log = pattern(70_064)
  if each(false, true) {
    shack.apply([:write("LOG", 100, "0123456789")])
    log[100..110].copy_from("0123456789")
  }

  backup = shack.desk.floppies[0]
  shack.maybe_finish()
  before = copy shack.desk.floppies
  shack.rebuild_on(backup, ["D1", "D2"])
  expect shack.desk.requests == ["D1", "D2", "D0"] and shack.desk.floppies[1..] == before[1..]

  shack.maybe_reopen()
  expect shack.describe("LOG", log) == "70000 good"
  shack.append(64)
  expect shack.describe("LOG", log) == "70064 good"
  shack.rebuild_on(backup, ["D1", "D2"])
  expect shack.describe("LOG", log) == "70064 good"
}

test "on a blank floppy, that batch comes back without the index disk's pieces" {
  var shack = Shack.new(70_000)
  shack.maybe_finish()
  shack.rebuild_on_blank(["D1", "D2"])
  expect shack.log() == "32768 lost, 37296 good"
}

test "a second try has the same result, after a power cut at any transfer of that rebuild" {
  set_time_limit(120s)
  var start = Shack.new(70_000)
  backup = start.desk.floppies[0]
  start.maybe_finish()
  for transfers in 0..1000 {
    var shack = start.duplicate(), has_failed = false
    shack.desk.plan(:power_cut, after: transfers)
    shack.rebuild_on(backup, ["D1", "D2"]) catch DiskError(_) { has_failed = true }
    shack.desk.restart()

    shack.rebuild(["D1", "D2"], :old_copy)
    expect shack.desk.floppies[1..] == start.desk.floppies[1..] and shack.log() == "70000 good"
    shack.append(64)
    expect shack.log() == "70064 good"
    if not has_failed {
      expect transfers > 30
      return
    }
  }

  panic("the rebuild never finished")
}

test "a copy that also missed an earlier batch's pieces, on any disk, is rejected" {
  var shack = Shack.new(70_000)
  backup = shack.desk.floppies[0]
  shack.apply([:write("LOG", each(0, 40_000, 70_000), pattern(64))])
  shack.maybe_finish()
  shack.expect_rejected(backup, ["D1", "D2"][each(0, 1)..])
}
