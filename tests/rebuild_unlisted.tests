// Going on after a rebuild that didn't see every disk.

import ../drive { DiskError }
import ../floppyset { Change }
import ../helpers { named, pattern }
import ./shack { Shack }

test "an unlisted disk with a later batch is refused, even if the listed ones say that it failed" {
  var shack = Shack.new(100_000, disks: 4), log = pattern(100_064)
  backups = copy shack.desk.floppies
  changes: List<Change> = [
    :write("LOG", 40_000, "0123456789"),
    :write("LOG", 70_000, "0123456789"),
    :append("LOG", pattern(100_064)[100_000..]),
  ]

  is_finished = each(true, false)
  if is_finished {
    shack.apply(changes)
    for at in [40_000, 70_000] { log[at..at + 10].copy_from("0123456789") }
  } else {
    shack.give_up_at(1, (edit it) => it.apply(changes))
    log.truncate(100_000)
  }

  // D1's copy is listed by mistake.
  latest = copy shack.desk.floppies
  shack.desk.floppies[1] = backups[1]
  shack.rebuild_on(backups[0], ["D1", "D2"])
  shack.maybe_reopen()
  expect shack.set.size_of("LOG") == 100_000
  for _ in 0..4 {
    expect shack.append(2) fails DiskError { label: named("D3"), reason: :newer }
  }

  expect shack.desk.floppies[3] == latest[3]

  shack.desk.floppies[1] = latest[1]
  shack.rebuild_on(each(backups[0], shack.desk.floppies[0]), ["D1", "D2", "D3"])
  expect shack.describe("LOG", log) == "{log.size} good"
  shack.apply([:append("LOG", "73")])
  expect shack.describe("LOG", concat([log, "73"])) == "{log.size + 2} good"
}
