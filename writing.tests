import ./drive { Drive, Operator }
import ./floppyset { DiskSet }
import ./layout { piece_size }
import ./simulator { Desk }
import ./test/helpers { named, new_set, pattern }

with Drive, Operator = Desk.new([])

fn reopened() -> DiskSet { DiskSet.open("D0") }

fn files(set: DiskSet) -> List<Text> {
  var lines = List<Text>()
  set.each_file((name, size) => lines.push("{name} {size}"))
  lines
}

test "a batch asks for each disk once, and ends on the index disk" {
  Drive.floppies = new_set(4).1.floppies
  var set = reopened()
  set.apply([:append("A", pattern(6 * piece_size)), :append("B", pattern(4 * piece_size))])
  expect Drive.requests == ["D0", "D2", "D1", "D0"]

  Drive.clear_history()
  set.apply([
    :write("B", 3 * piece_size, "x"),
    :write("A", 0, "x"),
    :write("A", 5 * piece_size, "x"),
    :write("B", 2 * piece_size, "x"),
    :write("A", 4 * piece_size, "x"),
  ])

  expect Drive.requests == ["D2", "D1", "D0"] and Drive.rejections == []
  expect files(reopened()) == ["A 49152", "B 32768"]
}

test "removing a file needs only the index disk, and its room can be used again" {
  Drive.floppies = new_set(3).1.floppies
  var set = reopened()
  for round in 0..4 {
    set.apply([:append("F{round}", pattern(12 * piece_size))])
    Drive.clear_history()
    set.apply([:remove("F{round}")])
    expect Drive.requests == [] and set.size_of("F{round}") is none
  }
}

test "a batch that's refused asks for no disk, and changes nothing" {
  Drive.floppies = new_set(2).1.floppies
  var set = reopened()
  Drive.insert(1)
  Drive.clear_history()
  before = copy Drive.floppies
  expect set.apply([
    :append("A", "x"),
    :append("B", pattern(8 * piece_size)),
  ]) fails Refusal.set_full
  set.apply([])
  expect Drive.requests == [] and Drive.floppies == before and files(set) == []
}

test "short appends are gathered into whole blocks" {
  Drive.floppies = new_set(1).1.floppies
  var set = reopened()
  record = pattern(32)
  before = Drive.write.calls.size
  set.apply(List.filled(96, Change.append("LOG", record)))

  // There are three blocks of data, one of directory, and two copies of the catalog.
  expect Drive.write.calls.size - before == 3 + 1 + 6
}

test "a batch that rewrites more than a full disk has spare is undone" {
  Drive.floppies = new_set(1).1.floppies
  var set = reopened()
  set.apply([:append("LOG", pattern(4 * piece_size))])
  rewrites = List.filled_by(18, block => Change.write("LOG", block * block_size, "x"))
  expect set.apply(rewrites) fails DiskError { reason: :too_many_rewrites, .. }
  set.apply(rewrites[..16])
}

test "records leave a full disk 16 blocks for rewrites, or 10 if its size isn't a multiple of 8" {
  (blocks, spare) = each((64, 16), (360, 16), (57, 10))
  Drive.floppies = new_set(2, blocks).1.floppies
  var set = reopened()
  set.retire_disk("D0")
  log = pattern((blocks - 25) / 8 * piece_size)
  set.apply([:append("LOG", log)])
  expect set.apply([:append("LOG", "x")]) fails Refusal.set_full
  for seed in 1..5 {
    set.apply([:write("LOG", 0, pattern(spare * block_size, seed))])
  }

  var buffer = List.filled(log.size, u8(0))
  reopened().read("LOG", 0, edit buffer)
  expect buffer == concat([pattern(spare * block_size, 4), log[spare * block_size..]])
}

test "wrong and outdated disks are never written to" {
  Drive.floppies = new_set(3).1.floppies
  var set = reopened()
  set.apply([:append("LOG", pattern(5 * piece_size))])
  backup = Drive.floppies[1]
  set.apply([:append("LOG", "x")])

  var wrong = [Drive.floppies[2], new_set(2, serial: 88).1.floppies[1], backup]
  for edit floppy in wrong { floppy.sticker = "D1" }
  Drive.floppies = wrong + Drive.floppies
  set.apply([:append("LOG", "y")])
  expect Drive.rejections == [:other_disk(named("D2")), :other_set(named("D1")), :outdated]
  expect Drive.floppies[..3] == wrong
}

test "an old index disk can't overwrite later work, however often it tries" {
  Drive.floppies = new_set(2).1.floppies
  var set = reopened()
  set.apply([:append("LOG", pattern(5 * piece_size))])
  backup = Drive.floppies[0]
  for _ in 0..each(1, 2, 3) { set.apply([:append("LOG", "x")]) }

  latest = Drive.floppies[1]
  Drive.floppies[0] = backup
  Drive.insert(0)
  for _ in 0..3 {
    var stale = reopened()
    expect stale.apply([:append("LOG", "y")]) fails DiskError { reason: :newer, .. }
  }

  expect Drive.floppies[1] == latest
}

test "a batch that was given up leaves nothing in the way of the next" {
  Drive.floppies = new_set(3).1.floppies
  var set = reopened()
  Drive.floppies[1].sticker = "lost"
  for seed in 0..2 {
    expect set.apply([:append("A", pattern(12 * piece_size, seed))]) fails DiskError {
      reason: :unavailable,
      ..,
    }
  }

  Drive.floppies[1].sticker = "D1"
  var again = reopened()
  again.apply([:append("B", pattern(12 * piece_size))])
  expect files(again) == ["B 98304"] and Drive.rejections == []
}

test "a write that's interrupted is in doubt only if it was the catalog's" {
  Drive.floppies = new_set(1).1.floppies
  var set = reopened()
  set.apply([:append("LOG", "x")])
  interruption: Drive.write = each(:timed_out, :canceled, :malformed)
  Drive.write.answer_next(interruption)
  expect set.apply([:append("LOG", "y")]) fails DiskError { reason: :interrupted, .. }
  Drive.write.answer_next(interruption)
  expect set.apply([:remove("LOG")]) fails DiskError { reason: :in_doubt, .. }
  expect files(reopened()) == ["LOG 1"]
}

test "a write-protected disk stops a batch, which changes nothing" {
  Drive.floppies = new_set(2).1.floppies
  var set = reopened()
  Drive.floppies[each(0, 1)].is_protected = true
  expect set.apply([:append("LOG", pattern(5 * piece_size))]) fails DiskError {
    reason: :protected,
    ..,
  }

  expect files(set) == [] and files(reopened()) == []
}

test "a batch that began on the index disk doesn't end on its backup" {
  Drive.floppies = new_set(1).1.floppies
  var set = reopened()
  set.apply([:append("LOG", "old")])
  backup = Drive.floppies[0]
  Drive.floppies.insert(0, backup)
  Drive.insert(1)

  // That's eight reads to check the disk, one of the block, and writes of it and the directory.
  Drive.plan(:swap(0), after: 11)
  set.apply([:append("LOG", "new")]) catch DiskError(error) { expect error.reason == :swapped }
  expect Drive.floppies[0] == backup

  var buffer = [u8(0); 3]
  set.read("LOG", 0, edit buffer)
  expect buffer == "old".bytes
}

test "a removed file's room takes the same bytes again, even as rewrites" {
  Drive.floppies = new_set(1).1.floppies
  var set = reopened()
  other = pattern(4 * piece_size, 1)
  log = if each(true, false) { pattern(other.size) } else { List.filled(other.size, u8(7)) }
  set.apply([:append("LOG", log)])
  set.apply([:remove("LOG")])
  set.apply(
    [Change.write("LOG", 0, other[..each(0, other.size)])] + [
      :write("LOG", 0, log[..2 * piece_size]),
      :write("LOG", 2 * piece_size, log[2 * piece_size..]),
    ]
  )

  var buffer = List.filled(log.size, u8(0))
  reopened().read("LOG", 0, edit buffer)
  expect buffer == log
}

test "a new piece goes on a disk that a later change needs, so the order costs no swap" {
  Drive.floppies = new_set(3).1.floppies
  var set = reopened()
  set.apply([:append("A", pattern(4 * piece_size))])
  set.apply([:append("OLD", pattern(4 * piece_size))])
  set.apply([:append("LOG", "x")])
  set.apply([:remove("OLD")])

  Drive.clear_history()
  if each(false, true) { Drive.floppies[1].sticker = "lost" }
  (first, second) = each(("NEW", "LOG"), ("LOG", "NEW"))
  set.apply([:append(first, "x"), :append(second, "x")])
  var rooms = List<Int>()
  set.each_disk((_, room) => rooms.push(room))
  expect Drive.requests == ["D2", "D0"] and rooms == [0, 32_768, 16_384]
}
