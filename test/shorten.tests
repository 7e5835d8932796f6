// Shortening a file. Unless a test says otherwise, LOG has 70,000 bytes: 32,768 on D0, as many on
// D1, and the rest on D2.

import ../drive { DiskError }
import ../floppyset { BlockCount, Change, Refusal }
import ./helpers { named, pattern }
import ./shack { Shack }

fn Shack.shorten(edit self, size: Size) { @apply([:shorten("LOG", size)]) }

fn Shack.lose_d2(edit self, replacement_blocks: BlockCount = 64) {
  @desk.floppies[2].sticker = "lost"
  @retire("D2")
  @add_blank("D3", replacement_blocks)
}

test "shortening changes only the index disk, and an append goes on from the new end" {
  var shack = Shack.new(70_000)
  before = copy shack.desk.floppies
  shack.shorten(69_936)
  expect shack.desk.requests == [] and shack.desk.floppies[1..] == before[1..]

  shack.maybe_reopen()
  expect shack.log() == "69936 good"
  expect shack.read("LOG", 69_936, 1) fails Refusal.past_the_end(_)

  record = pattern(64, 1)
  shack.apply([:append("LOG", record)])
  shack.maybe_reopen()
  expect shack.describe("LOG", pattern(69_936) + record) == "70000 good"
}

test "each piece that's wholly past the new end gives back its room" {
  var shack = Shack.new(70_000)
  for (size, rooms) in [
    (40_961, "D0 0K, D1 16K, D2 32K"),
    (40_960, "D0 0K, D1 24K, D2 32K"),
    (0, "D0 32K, D1 32K, D2 32K"),
  ] {
    shack.shorten(size)
    shack.maybe_reopen()
    expect shack.files() == ["LOG {size}"] and shack.disks() == rooms
  }
}

test "the size that a file has already leaves it as it is" {
  var shack = Shack.new(70_000)
  shack.shorten(70_000)
  shack.maybe_reopen()
  expect shack.log() == "70000 good"
}

test "a larger size or an unknown name refuses the whole batch, before any disk is asked for" {
  var shack = Shack.new(70_000)
  shack.desk.insert(each(0, 1))
  (before, transfers) = (copy shack.desk.floppies, shack.desk.transfers)
  for size in [70_001, 1 << 32, 1 << 56] {
    expect shack.apply([
      :append("NEW", pattern(10)),
      :shorten("LOG", size),
    ]) fails Refusal.past_the_end(_)
  }

  expect shack.apply([:shorten("LOG", 100), :shorten("LOG", 101)]) fails Refusal.past_the_end(_)
  expect shack.apply([:shorten("LOG", 100), :shorten("NONE", 0)]) fails Refusal.no_such_file(_)
  expect shack.apply([:remove("LOG"), :shorten("LOG", 0)]) fails Refusal.no_such_file(_)
  expect shack.apply([:shorten("", 0)]) fails Refusal.bad_name
  expect shack.desk.requests == [] and shack.desk.transfers == transfers
  expect shack.desk.floppies == before

  shack.maybe_reopen()
  expect shack.log() == "70000 good" and shack.set.size_of("NEW") is none
}

test "shortening takes effect in its order in the batch" {
  var shack = Shack.new(70_000)
  (first, second) = (pattern(100, 1), pattern(10, 2))
  shack.apply([:append("LOG", first), :shorten("LOG", 70_050), :append("LOG", second)])
  expect shack.desk.requests == ["D2", "D0"]

  shack.maybe_reopen()
  expect shack.describe("LOG", concat([pattern(70_000), first[..50], second])) == "70060 good"
}

test "a log whose end is on a lost disk can be shortened, and then goes on" {
  var shack = Shack.new(70_000)
  shack.lose_d2()
  expect shack.append(64) fails DiskError { reason: :unavailable, .. }

  shack.desk.clear_history()
  shack.shorten(65_536)
  shack.maybe_reopen()
  shack.append(64)
  shack.maybe_reopen()
  expect shack.log() == "65600 good" and not shack.desk.requests.has("D2")
}

test "the room that shortening frees can be used in the next batch, and not in the same one" {
  var shack = Shack.new(65_536, disks: 2)
  record = pattern(100, 1)
  expect shack.apply([:shorten("LOG", 32_768), :append("NEW", record)]) fails Refusal.set_full
  shack.shorten(32_768)
  shack.maybe_reopen()
  shack.apply([:append("NEW", record)])
  shack.maybe_reopen()
  expect shack.log() == "32768 good" and shack.describe("NEW", record) == "100 good"
}

test "a rebuild undoes a shortening, unless that batch or a later one wrote to a listed disk" {
  var shack = Shack.new(70_000)
  (record, expected) = (pattern(64, 1), pattern(40_960) + pattern(64, 1))
  appended = each("never", "later", "in the same batch")
  if appended == "in the same batch" {
    shack.apply([:shorten("LOG", 40_960), :append("LOG", record)])
  } else {
    shack.shorten(40_960)
    if appended == "later" { shack.apply([:append("LOG", record)]) }
  }

  shack.rebuild_on_blank(["D1", "D2"])
  shack.maybe_reopen()
  if appended == "never" {
    expect shack.log() == "32768 lost, 37232 good"
  } else {
    expect shack.describe("LOG", expected) == "32768 lost, 8256 good"
  }
}

test "batches that differ only in a new size get different marks" {
  var shack = Shack.new(70_000)
  marks = [100, 101].map(size => {
    var other = shack.duplicate()
    other.apply([:append("LOG", "73"), :shorten("LOG", size)])
    other.desk.floppies[2].bytes.load_le32(5 * 1024 + 4)
  })

  expect marks[0] != marks[1]
}

// Returns a file that has `head`, then a gap, and then `record` at this offset.
fn with_gap(head: [u8], offset: Size, record: [u8]) -> List<u8> {
  concat([head, List.filled(offset - head.size, u8(0)), record])
}

test "a write to a later piece leaves zeros after the new end, and doesn't need that end's disk" {
  var shack = Shack.new(70_000)
  shack.shorten(60_000)
  shack.retire("D1")
  shack.desk.floppies[1].sticker = "lost"
  shack.maybe_reopen()
  shack.apply([:write("LOG", 65_536, "next")])
  shack.apply([:append("LOG", "more")])
  shack.maybe_reopen()
  log = with_gap(pattern(60_000), 65_536, "nextmore")
  expect shack.describe("LOG", log) == "32768 good, 32768 unavailable, 8 good"

  shack.desk.floppies[1].sticker = "D1"
  expect shack.describe("LOG", log) == "60416 good, 5120 empty, 8 good"

  // D2's record knows of the cut, though D1 doesn't.
  shack.rebuild_on_blank(["D2"])
  shack.maybe_reopen()
  expect shack.describe("LOG", log) == "32768 lost, 27648 good, 5120 empty, 8 good"
}

test "shortening into a gap doesn't bring back what an earlier shortening cut off" {
  var shack = Shack.new(8000)
  shack.apply([:shorten("LOG", 100), :write("LOG", 20_000, "next"), :shorten("LOG", 5000)])
  shack.maybe_reopen()
  expect shack.describe("LOG", with_gap(pattern(100), 5000, "")) == "1024 good, 3976 empty"
}

// Describes LOG, and then says which disks have room.
fn Shack.summary(edit self, expected: [u8]) -> Text { "{@describe("LOG", expected)}; {@disks()}" }

test "a write past the new end leaves the same gap as in a file that was never longer" {
  (size, gap) = (each(0, 1, 1023, 1024, 1025, 8191, 8192, 8300), each(0, 1, 1000, 3000, 9000))
  record = pattern(each(10, 2048), 1)
  log = with_gap(pattern(size), size + gap, record)
  write = Change.write("LOG", size + gap, record)
  var plain = Shack.new(size, disks: 2)
  plain.apply([write])
  expected = plain.summary(log)
  expect not expected.contains("WRONG")

  // The last block of the append is still held back when the rest of its batch comes.
  changes: List<Change> = [:append("LOG", pattern(size + 2500)), :shorten("LOG", size), write]
  for split in 0..3 {
    var shack = Shack.new(0, disks: 2)
    shack.apply(changes[..split])
    shack.apply(changes[split..])
    shack.reopen()
    expect shack.summary(log) == expected
  }
}

test "a rewrite before the new end leaves the cut where it is" {
  var shack = Shack.new(8000)
  shack.shorten(3000)
  shack.apply([:write("LOG", 2900, pattern(3000)[2900..]), :write("LOG", 8192, "next")])
  shack.maybe_reopen()
  expect shack.describe("LOG", with_gap(pattern(3000), 8192, "next"))
    == "3072 good, 5120 empty, 4 good"
}

test "a log whose end is in a damaged block can be shortened to before it, and then goes on" {
  var shack = Shack.new(3500)
  shack.desk.floppies[0].bytes[(15 + 3) * 1024] ^= 1
  expect shack.append(64) fails DiskError { reason: :damaged, .. }

  // The new end is still in that block.
  shack.shorten(3100)
  expect shack.append(64) fails DiskError { reason: :damaged, .. }
  expect shack.apply([:write("LOG", 5000, "73")]) fails DiskError { reason: :damaged, .. }
  expect shack.log() == "3072 good, 28 damaged"

  size = each(3000, 3072, 3100)
  shack.shorten(size)
  if size == 3100 {
    shack.apply([:write("LOG", 3072, pattern(4096)[3072..])])
  } else {
    shack.append(100)
    shack.append(4096 - 100 - size)
  }

  shack.maybe_reopen()
  expect shack.log() == "4096 good"
}

test "a lost piece that's shortened stays missing, until a write covers what's left of it" {
  var shack = Shack.new(40_000, disks: 2)
  shack.rebuild_on_blank(["D1"])
  shack.shorten(8300)
  shack.maybe_reopen()
  expect shack.summary([]) == "8300 lost; D0 16K, D1 32K"
  expect shack.append(64) fails DiskError { reason: :lost, .. }

  size = each(8300, 8301)
  shack.apply([:write("LOG", 8192, pattern(size)[8192..])])
  shack.append(64)
  shack.maybe_reopen()
  expect shack.log() == "8192 lost, {size + 64 - 8192} good"
}

test "a batch can cut off and write the same blocks again and again, on a full disk" {
  var shack = Shack.new(32_768, disks: 1)
  var changes = List<Change>()
  log = pattern(32_768)
  for _ in 0..50 {
    changes.extend([:shorten("LOG", 25_000), :append("LOG", log[25_000..])])
  }

  shack.apply(changes)
  expect shack.log() == "32768 good"
}

test "a file of the greatest size can be shortened, and grow again" {
  var shack = Shack.new(0)
  end = 512 << 20
  shack.apply([:write("LOG", end - 4, "last"), :shorten("LOG", end), :shorten("LOG", end - 3)])
  shack.reopen()
  shack.apply([:write("LOG", end - 1, "!")])
  expect shack.read("LOG", end - 4, 4) == ['l', 0, 0, '!']
}

test "a rebuild can bring back a shortening that was given up" {
  var shack = Shack.new(70_000)
  backup = shack.desk.floppies[0]
  shack.give_up_at(0, (edit it) => it.apply([:append("NEW", "73"), :shorten("LOG", 100)]))
  expect shack.log() == "70000 good"

  shack.rebuild_on(backup, ["D1", "D2"])
  expect shack.log() == "100 good" and shack.describe("NEW", "73") == "2 good"
}

test "a log can be written back over a lost disk only once it's shortened to 0" {
  var shack = Shack.new(70_000)
  shack.lose_d2(replacement_blocks: 360)
  write = Change.write("LOG", 0, pattern(70_000))
  expect shack.apply([write]) fails DiskError { label: named("D2"), reason: :unavailable }

  shack.desk.clear_history()
  shack.apply([:shorten("LOG", 0), write])
  expect shack.log() == "70000 good" and not shack.desk.requests.has("D2")
}
