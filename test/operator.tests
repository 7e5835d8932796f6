// The simulated operator, with several floppies that have the same sticker.

import ../drive { DiskError, Drive, Operator }
import ../floppyset { DiskSet }
import ./helpers { pattern }
import ./shack { Shack }

type Age = Int where 0 <= it < 3

// Each age of the set is opened from its own index disk, and accepts only that one.
test "a read finds its floppy and tries none twice, whatever earlier requests rejected" (
  ages: List<Age>,
) {
  var shack = Shack.new(10, disks: 1), sets = List<DiskSet>(), copies = copy shack.desk.floppies
  sets.push(shack.duplicate().set)
  for _ in 0..2 {
    shack.append(10)
    copies.push(shack.desk.floppies[0])
    sets.push(shack.duplicate().set)
  }

  shack.desk.floppies = copies
  for age in ages {
    shack.desk.clear_history()
    var bytes = List.filled(10 * (age + 1), u8(0))
    with Drive, Operator = edit shack.desk { sets[age].read("LOG", 0, edit bytes) }
    expect bytes == pattern(bytes.size) and shack.desk.inserted == age
    expect shack.desk.rejections.size <= 2
  }
}

test "a rebuild tries each copy once, however far it reads it, and so does the next request" {
  var shack = Shack.new(70_000)
  var damaged = copy shack.desk.floppies[0]
  damaged.bytes[1024 + 20] ^= 1
  shack.desk.floppies.extend([damaged, damaged])
  shack.desk.floppies[0].sticker = "lost"
  for _ in 0..2 {
    shack.desk.clear_history()
    expect shack.rebuild(["D1", "D2"], :old_copy) fails DiskError { reason: :damaged, .. }
    expect shack.desk.rejections == [:damaged, :damaged]
  }

  // The copy is rejected for a rebuild, but it's the only one that its own set accepts.
  shack.desk.floppies.truncate(3)
  shack.desk.floppies[0].sticker = "D0"
  var earlier = shack.duplicate()
  shack.apply([:write("LOG", 0, [1])])
  shack.append(64)
  shack.desk.floppies.push(replace(edit shack.desk.floppies[0], earlier.desk.floppies[0]))
  shack.rebuild(["D1", "D2"], :old_copy)
  expect shack.desk.inserted == 3
  with Drive, Operator = edit shack.desk { earlier.set.apply([:append("NEW", "")]) }
  expect shack.desk.inserted == 0
}
