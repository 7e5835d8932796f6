// Disturbs some work at each of its transfers in turn.

import ../drive { DiskError, Reason }
import ../floppyset { Refusal }
import ../simulator { Mishap }
import ./helpers { FlakyDrive, Remains }
import ./shack { Shack }

// A bad spell fails this many transfers in a row.
pub type Trouble = mishap(Mishap) | bad_spell(Size, Remains)

// Does the work on one fresh copy of the box after another, with the trouble one transfer later
// each time. `check` gets each copy after a restart, with the reason why the work failed, if it
// did. The last try is the first that's over before the trouble comes, and it has to succeed.
// Returns how many transfers that took.
pub fn at_each_transfer<E>(
  start: Shack,
  trouble: Trouble,
  work: fn(edit Shack) fails Refusal | DiskError,
  check: fn(edit Shack, Reason?) fails E,
) -> Int {
  for transfers in 0..1000 {
    var shack = start.duplicate()
    match trouble {
      :mishap(mishap) => shack.desk.plan(mishap, after: transfers)
      :bad_spell(length, remains) => shack.flaky = FlakyDrive {
        failing: List.filled_by(length, n => transfers + n),
        remains,
      }
    }

    earlier = shack.desk.transfers
    var reason: Reason? = none
    work(edit shack) catch DiskError(error) { reason = error.reason }
    was_disturbed = max(shack.desk.transfers - earlier, shack.flaky.transfers) > transfers
    shack.restart()

    check(edit shack, reason)
    if not was_disturbed {
      expect reason is none
      return transfers
    }
  }

  panic("the work never finished")
}
