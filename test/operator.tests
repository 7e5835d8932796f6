// The simulated operator, with several floppies that have the same sticker.

import ../drive { DiskError, Drive, Operator, Request }
import ../floppyset { DiskSet }
import ../simulator { Desk, Floppy }
import ./helpers { named, pattern }
import ./shack { Shack }

fn disk(label: Str) -> Request { :disk(named(label)) }

fn mixed_box() -> Desk {
  Desk.new(["A", "B", "A"].map(sticker => Floppy.blank(sticker, 2)))
}

test "the operator tries each floppy with the right sticker, and then gives up"
    with Drive, Operator = mixed_box() {
  expect Drive.insertion() is none
  expect Operator.ask_for(disk("A")) == :inserted and Drive.inserted == 0
  expect Operator.reject(disk("A"), :drive_error) == :inserted and Drive.inserted == 2
  expect Operator.reject(disk("A"), :drive_error) == :gave_up
  expect Operator.ask_for(disk("C")) == :gave_up
  expect Drive.requests == ["A", "C"]
}

test "whatever was in the drive, the operator gives up only after trying each such floppy once"
    with Drive, Operator = mixed_box() {
  Drive.floppies = List.filled_by(4, _ => Floppy.blank(each("A", "B"), 2))
  wanted = [0, 1, 2, 3].filter(position => Drive.floppies[position].sticker == "A")
  Drive.insert(each(0..4))

  // The second round shows that giving up on one request doesn't spoil the next.
  for _ in 0..2 {
    var tried = List<Int>()
    if each(true, false) and Operator.ask_for(disk("A")) == :gave_up {
      expect wanted == []
      continue
    }

    loop {
      position = Drive.inserted else panic("a disk is in")
      if wanted.has(position) { tried.push(position) }
      if Operator.reject(disk("A"), :outdated) == :gave_up { break }
    }

    expect tried.sorted() == wanted
  }
}

test "a floppy that was rejected for one request is tried for another"
    with Drive, Operator = mixed_box() {
  Drive.insert(0)
  expect Operator.reject(:blank(disk("A").label()), :not_blank) == :inserted and Drive.inserted == 2
  expect Operator.reject(disk("A"), :newer) == :inserted and Drive.inserted == 0
  expect Operator.reject(disk("A"), :newer) == :gave_up
}

type Age = Int where 0 <= it < 3

// Each age of the set is opened from its own index disk, and accepts only that one.
test "a read finds its floppy and tries none twice, whatever earlier requests rejected" (
  ages: List<Age>,
) {
  var shack = Shack.new(10, disks: 1), sets = List<DiskSet>(), copies = copy shack.desk.floppies
  sets.push(shack.duplicate().set)
  for _ in 0..2 {
    shack.append(10)
    copies.push(shack.desk.floppies[0])
    sets.push(shack.duplicate().set)
  }

  shack.desk.floppies = copies
  for age in ages {
    shack.desk.clear_history()
    var bytes = List.filled(10 * (age + 1), u8(0))
    with Drive, Operator = edit shack.desk { sets[age].read("LOG", 0, edit bytes) }
    expect bytes == pattern(bytes.size) and shack.desk.inserted == age
    expect shack.desk.rejections.size <= 2
  }
}

test "a rebuild tries each copy once, however far it reads it, and so does the next request" {
  var shack = Shack.new(70_000)
  var damaged = copy shack.desk.floppies[0]
  damaged.bytes[1024 + 20] ^= 1
  shack.desk.floppies.extend([damaged, damaged])
  shack.desk.floppies[0].sticker = "lost"
  for _ in 0..2 {
    shack.desk.clear_history()
    expect shack.rebuild(["D1", "D2"], :old_copy) fails DiskError { reason: :damaged, .. }
    expect shack.desk.rejections == [:damaged, :damaged]
  }

  // The copy is rejected for a rebuild, but it's the only one that its own set accepts.
  shack.desk.floppies.truncate(3)
  shack.desk.floppies[0].sticker = "D0"
  var earlier = shack.duplicate()
  shack.apply([:write("LOG", 0, [1])])
  shack.append(64)
  shack.desk.floppies.push(replace(edit shack.desk.floppies[0], earlier.desk.floppies[0]))
  shack.rebuild(["D1", "D2"], :old_copy)
  expect shack.desk.inserted == 3
  with Drive, Operator = edit shack.desk { earlier.set.apply([:append("NEW", "")]) }
  expect shack.desk.inserted == 0
}

test "an old copy in the drive is replaced by the current disk, from earlier in the box" {
  var shack = Shack.new(40_000)
  shack.desk.floppies.push(shack.desk.floppies[1])
  shack.apply([:write("LOG", 32_768, "x")])
  shack.desk.insert(3)
  expect shack.read("LOG", 32_768, 1) == "x".bytes and shack.desk.rejections == [:outdated]
}

test "after a rebuild onto a spare, the operator fetches the first index disk for an open set" {
  var shack = Shack.new(70_000)
  shack.desk.floppies.push(Floppy.blank("D0", 64))
  _ = with Drive, Operator = edit shack.desk { DiskSet.rebuild(["D1", "D2"], :blank) }
  expect shack.desk.rejections == [:not_blank]

  shack.append(64)
  expect shack.desk.rejections == [:not_blank, :newer] and shack.desk.inserted == 0
  shack.reopen()
  expect shack.log() == "70064 good"
}
