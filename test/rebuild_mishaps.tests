// Rebuilds that are disturbed at each transfer in turn.

import ../drive { DiskError, Drive, Operator }
import ../floppyset { DiskSet, Replacement }
import ./helpers { FlakyDrive, Remains, pattern }
import ../simulator { Floppy, Mishap }
import ./shack { Shack }

// Tries again if need be, and checks that only the new index disk has changed.
fn Shack.finish_rebuild(edit self, has_failed: Bool, onto: Replacement, before: [Floppy]) {
  expect @desk.floppies[1..] == before[1..]
  if has_failed {
    if onto is :blank { @desk.floppies[0] = before[0] }
    @rebuild(["D1", "D2"], onto)
    expect @desk.floppies[1..] == before[1..]
  }
}

test "a rebuild costs nothing, whenever the power or a transfer fails or the disk is swapped" {
  set_time_limit(120s)
  var shack = Shack.new(500_000, blocks: 360)
  backup = shack.desk.floppies[0]
  for _ in 0..10 { shack.append(64) }
  log = pattern(500_640)

  // The box also has a blank floppy that's meant for something else.
  onto = each(Replacement.all)
  shack.desk.floppies.push(Floppy.blank("spare", 360))
  shack.replace_index(if onto is :blank { Floppy.blank("D0", 360) } else { backup })
  before = copy shack.desk.floppies
  expected = if onto is :blank { "335872 lost, 164768 good" } else { "500640 good" }

  mishap: Mishap = each(:power_cut, :glitch, :swap(1), :swap(3))
  for transfers in 0..1000 {
    shack.replace_index(before[0])
    start = shack.desk.transfers
    shack.desk.plan(mishap, after: transfers)
    var has_failed = false
    shack.rebuild(["D1", "D2"], onto) catch DiskError(_) { has_failed = true }
    was_disturbed = shack.desk.transfers - start > transfers
    shack.desk.restart()

    shack.finish_rebuild(has_failed, onto, before)
    expect shack.describe("LOG", log) == expected
    shack.reopen()
    expect shack.describe("LOG", log) == expected
    if not was_disturbed {
      expect not has_failed and transfers > 30
      return
    }
  }

  panic("the rebuild never finished")
}

test "a bad spell of the drive fails a rebuild or makes no difference to it" {
  set_time_limit(120s)
  var shack = Shack.new(70_000)
  backup = shack.desk.floppies[0]
  log = pattern(70_064)
  shack.apply([:write("LOG", 40_000, "earlier")])
  shack.apply([:write("LOG", 40_000, log[40_000..40_010]), :append("LOG", log[70_000..])])

  // A batch that's given up after D2 makes the rebuild go back for a record.
  if each(false, true) {
    shack.desk.floppies[1].sticker = "lost"
    expect shack.apply([:write("LOG", 40_000, "x"), :append("LOG", "x")]) fails DiskError { .. }
    shack.desk.floppies[1].sticker = "D1"
  }

  (onto, length, remains) = (each(Replacement.all), each(2..=6), each(Remains.all))
  shack.replace_index(if onto is :blank { Floppy.blank("D0", 64) } else { backup })
  before = copy shack.desk.floppies
  for first in 0..1000 {
    shack.replace_index(before[0])
    var flaky = FlakyDrive { failing: List.filled_by(length, n => first + n), remains }
    var has_failed = false
    with Drive, Operator = edit shack.desk, Drive = edit flaky {
      _ = DiskSet.rebuild(["D1", "D2"], onto) catch DiskError(_) { has_failed = true }
    }

    shack.finish_rebuild(has_failed, onto, before)
    shack.reopen()
    expect shack.log() == if onto is :blank { "32768 lost, 37296 good" } else { "70064 good" }
    if flaky.transfers <= first { return }
  }

  panic("the rebuild never finished")
}
