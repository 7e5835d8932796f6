// Shortening a file. Unless a test says otherwise, LOG has 70,000 bytes: 32,768 on D0, as many on
// D1, and the rest on D2.

import ../drive { DiskError, Drive, Operator }
import ../floppyset { Refusal }
import ../helpers { pattern }
import ../simulator { Floppy }
import ./shack { Shack }

fn with_log() -> Shack {
  var shack = Shack.new(70_000)
  shack.desk.clear_history()
  shack
}

fn Shack.shorten(edit self, size: Size) { @apply([:shorten("LOG", size)]) }

fn Shack.lose_d2(edit self) {
  @desk.floppies[2].sticker = "lost"
  @desk.floppies.push(Floppy.blank("D3", 64))
  with Drive, Operator = edit @desk {
    @set.retire_disk("D2")
    @set.add_disk("D3", 64)
  }
}

test "shortening changes only the index disk, and an append goes on from the new end" {
  var shack = with_log()
  before = copy shack.desk.floppies
  shack.shorten(69_936)
  expect shack.desk.requests == [] and shack.desk.floppies[1..] == before[1..]

  shack.maybe_reopen()
  expect shack.log() == "69936 good"
  var byte = [u8(0)]
  with Drive, Operator = edit shack.desk {
    expect shack.set.read("LOG", 69_936, edit byte) fails Refusal.past_the_end(_)
  }

  record = pattern(64, 1)
  shack.apply([:append("LOG", record)])
  shack.maybe_reopen()
  expect shack.describe("LOG", pattern(69_936) + record) == "70000 good"
}

test "each piece that's wholly past the new end gives back its room" {
  var shack = with_log()
  for (size, rooms) in [
    (40_961, "D0 0K, D1 16K, D2 32K"),
    (40_960, "D0 0K, D1 24K, D2 32K"),
    (0, "D0 32K, D1 32K, D2 32K"),
  ] {
    shack.shorten(size)
    shack.maybe_reopen()
    var listed = List<Text>()
    shack.set.each_file((name, bytes) => listed.push("{name} {bytes}"))
    expect listed == ["LOG {size}"] and shack.disks() == rooms
  }
}

test "the size that a file has already leaves it as it is" {
  var shack = with_log()
  shack.shorten(70_000)
  shack.maybe_reopen()
  expect shack.log() == "70000 good"
}

test "a larger size or an unknown name refuses the whole batch, before any disk is asked for" {
  var shack = with_log()
  shack.desk.insert(each(0, 1))
  (before, transfers) = (copy shack.desk.floppies, shack.desk.transfers)
  for size in [70_001, 1 << 32, 1 << 56] {
    expect shack.apply([
      :append("NEW", pattern(10)),
      :shorten("LOG", size),
    ]) fails Refusal.past_the_end(_)
  }

  expect shack.apply([:shorten("LOG", 100), :shorten("LOG", 101)]) fails Refusal.past_the_end(_)
  expect shack.apply([:shorten("LOG", 100), :shorten("NONE", 0)]) fails Refusal.no_such_file(_)
  expect shack.apply([:remove("LOG"), :shorten("LOG", 0)]) fails Refusal.no_such_file(_)
  expect shack.apply([:shorten("", 0)]) fails Refusal.bad_name
  expect shack.desk.requests == [] and shack.desk.transfers == transfers
  expect shack.desk.floppies == before

  shack.maybe_reopen()
  expect shack.log() == "70000 good" and shack.set.size_of("NEW") is none
}

test "shortening takes effect in its order in the batch" {
  var shack = with_log()
  (first, second) = (pattern(100, 1), pattern(10, 2))
  shack.apply([:append("LOG", first), :shorten("LOG", 70_050), :append("LOG", second)])
  expect shack.desk.requests == ["D2", "D0"]

  shack.maybe_reopen()
  expect shack.describe("LOG", concat([pattern(70_000), first[..50], second])) == "70060 good"
}

test "a log whose end is on a lost disk can be shortened, and then goes on" {
  var shack = with_log()
  shack.lose_d2()
  expect shack.append(64) fails DiskError { reason: :unavailable, .. }

  shack.desk.clear_history()
  shack.shorten(65_536)
  shack.maybe_reopen()
  shack.append(64)
  shack.maybe_reopen()
  expect shack.log() == "65600 good" and not shack.desk.requests.has("D2")
}

test "the room that shortening frees can be used in the next batch, and not in the same one" {
  var shack = Shack.new(65_536, disks: 2)
  record = pattern(100, 1)
  expect shack.apply([:shorten("LOG", 32_768), :append("NEW", record)]) fails Refusal.set_full
  shack.shorten(32_768)
  shack.maybe_reopen()
  shack.apply([:append("NEW", record)])
  shack.maybe_reopen()
  expect shack.log() == "32768 good" and shack.describe("NEW", record) == "100 good"
}

test "a rebuild undoes a shortening, unless that batch or a later one wrote to a listed disk" {
  var shack = with_log()
  (record, expected) = (pattern(64, 1), pattern(40_960) + pattern(64, 1))
  appended = each("never", "later", "in the same batch")
  if appended == "in the same batch" {
    shack.apply([:shorten("LOG", 40_960), :append("LOG", record)])
  } else {
    shack.shorten(40_960)
    if appended == "later" { shack.apply([:append("LOG", record)]) }
  }

  shack.rebuild_on_blank(["D1", "D2"])
  shack.maybe_reopen()
  if appended == "never" {
    expect shack.log() == "32768 lost, 37232 good"
  } else {
    expect shack.describe("LOG", expected) == "32768 lost, 8256 good"
  }
}

test "batches that differ only in a new size get different marks" {
  var shack = with_log()
  marks = [100, 101].map(size => {
    var other = shack.duplicate()
    other.apply([:append("LOG", "73"), :shorten("LOG", size)])
    other.desk.floppies[2].bytes.load_le32(5 * 1024 + 4)
  })

  expect marks[0] != marks[1]
}
