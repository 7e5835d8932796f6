// Rebuilds that are disturbed at each transfer in turn.

import ../drive { DiskError }
import ../floppyset { Replacement }
import ../simulator { Floppy, Mishap }
import ./helpers { Remains, pattern }
import ./shack { Shack }
import ./trouble { Trouble, at_each_transfer }

// Rebuilds onto this floppy with the trouble at each transfer, and tries again if need be. Only
// the new index disk may change, and LOG has to end up as expected. Returns how many transfers a
// rebuild takes.
fn rebuild_despite(
  start: Shack,
  trouble: Trouble,
  onto: Replacement,
  target: Floppy,
  expected: Str,
) -> Int {
  others = start.desk.floppies[1..]
  log = pattern(start.set.size_of("LOG") else 0)
  at_each_transfer(
    start,
    trouble,
    (edit shack) => {
      shack.replace_index(target)
      shack.rebuild(["D1", "D2"], onto)
    },
    (edit shack, reason) => {
      expect shack.desk.floppies[1..] == others
      if reason is not none {
        if onto is :blank { shack.desk.floppies[0] = target }
        shack.rebuild(["D1", "D2"], onto)
        expect shack.desk.floppies[1..] == others
      }

      expect shack.describe("LOG", log) == expected
      shack.reopen()
      expect shack.describe("LOG", log) == expected
    },
  )
}

test "a rebuild costs nothing, whenever the power or a transfer fails or the disk is swapped" {
  set_time_limit(120s)
  var shack = Shack.new(500_000, blocks: 360)
  backup = shack.desk.floppies[0]
  for _ in 0..10 { shack.append(64) }

  // The box also has a blank floppy that's meant for something else.
  onto = each(Replacement.all)
  shack.desk.floppies.push(Floppy.blank("spare", 360))
  target = if onto is :blank { Floppy.blank("D0", 360) } else { backup }
  expected = if onto is :blank { "335872 lost, 164768 good" } else { "500640 good" }
  mishap: Mishap = each(:power_cut, :glitch, :swap(1), :swap(3))
  expect rebuild_despite(shack, :mishap(mishap), onto, target, expected) > 30
}

test "a bad spell of the drive fails a rebuild or makes no difference to it" {
  set_time_limit(120s)
  var shack = Shack.new(70_000)
  backup = shack.desk.floppies[0]
  log = pattern(70_064)
  shack.apply([:write("LOG", 40_000, "earlier")])
  shack.apply([:write("LOG", 40_000, log[40_000..40_010]), :append("LOG", log[70_000..])])

  // A batch that's given up after D2 makes the rebuild go back for a record.
  if each(false, true) {
    shack.desk.floppies[1].sticker = "lost"
    expect shack.apply([:write("LOG", 40_000, "x"), :append("LOG", "x")]) fails DiskError { .. }
    shack.desk.floppies[1].sticker = "D1"
  }

  (onto, length, remains) = (each(Replacement.all), each(2..=6), each(Remains.all))
  target = if onto is :blank { Floppy.blank("D0", 64) } else { backup }
  expected = if onto is :blank { "32768 lost, 37296 good" } else { "70064 good" }
  _ = rebuild_despite(shack, :bad_spell(length, remains), onto, target, expected)
}
