import ./drive { Drive }
import ./layout { piece_size }
import ./test/helpers { named, pattern }
import ./test/shack { Shack, foreign_floppy }

test "a batch asks for each disk once, and ends on the index disk" {
  var shack = Shack.new(0, disks: 4)
  shack.apply([:append("A", pattern(6 * piece_size)), :append("B", pattern(4 * piece_size))])
  expect shack.desk.requests == ["D2", "D1", "D0"]

  shack.desk.clear_history()
  shack.apply([
    :write("B", 3 * piece_size, "x"),
    :write("A", 0, "x"),
    :write("A", 5 * piece_size, "x"),
    :write("B", 2 * piece_size, "x"),
    :write("A", 4 * piece_size, "x"),
  ])

  expect shack.desk.requests == ["D2", "D1", "D0"] and shack.desk.rejections == []
  expect shack.duplicate().files() == ["A 49152", "B 32768"]
}

test "removing a file needs only the index disk, and its room can be used again" {
  var shack = Shack.new(0)
  for round in 0..4 {
    shack.apply([:append("F{round}", pattern(12 * piece_size))])
    shack.desk.clear_history()
    shack.apply([:remove("F{round}")])
    expect shack.desk.requests == [] and shack.set.size_of("F{round}") is none
  }
}

test "a batch that's refused asks for no disk, and changes nothing" {
  var shack = Shack.new(0, disks: 2)
  shack.desk.insert(1)
  shack.desk.clear_history()
  before = copy shack.desk.floppies
  expect shack.apply([
    :append("A", "x"),
    :append("B", pattern(8 * piece_size)),
  ]) fails Refusal.set_full
  shack.apply([])
  expect shack.desk.requests == [] and shack.desk.floppies == before and shack.files() == []
}

test "short appends are gathered into whole blocks" {
  var shack = Shack.new(0, disks: 1)
  record = pattern(32)
  before = Drive.write.calls.size
  shack.apply(List.filled(96, Change.append("LOG", record)))

  // There are three blocks of data, one of directory, and two copies of the catalog.
  expect Drive.write.calls.size - before == 3 + 1 + 6
}

test "a batch that rewrites more than a full disk has spare is undone" {
  var shack = Shack.new(0, disks: 1)
  shack.apply([:append("LOG", pattern(4 * piece_size))])
  rewrites = List.filled_by(18, block => Change.write("LOG", block * block_size, "x"))
  expect shack.apply(rewrites) fails DiskError { reason: :too_many_rewrites, .. }
  shack.apply(rewrites[..16])
}

test "records leave a full disk 16 blocks for rewrites, or 10 if its size isn't a multiple of 8" {
  (blocks, spare) = each((64, 16), (360, 16), (57, 10))
  var shack = Shack.new(0, disks: 2, blocks)
  shack.retire("D0")
  log = pattern((blocks - 25) / 8 * piece_size)
  shack.apply([:append("LOG", log)])
  expect shack.apply([:append("LOG", "x")]) fails Refusal.set_full
  for seed in 1..5 {
    shack.apply([:write("LOG", 0, pattern(spare * block_size, seed))])
  }

  expect shack.saved_log() == concat([pattern(spare * block_size, 4), log[spare * block_size..]])
}

test "wrong and outdated disks are never written to" {
  var shack = Shack.new(0)
  shack.apply([:append("LOG", pattern(5 * piece_size))])
  backup = shack.desk.floppies[1]
  shack.apply([:append("LOG", "x")])

  var wrong = [shack.desk.floppies[2], foreign_floppy(1), backup]
  for edit floppy in wrong { floppy.sticker = "D1" }
  shack.desk.floppies = wrong + shack.desk.floppies
  shack.apply([:append("LOG", "y")])
  expect shack.desk.rejections == [:other_disk(named("D2")), :other_set(named("D1")), :outdated]
  expect shack.desk.floppies[..3] == wrong
}

test "an old index disk can't overwrite later work, however often it tries" {
  var shack = Shack.new(0, disks: 2)
  shack.apply([:append("LOG", pattern(5 * piece_size))])
  backup = shack.desk.floppies[0]
  for _ in 0..each(1, 2, 3) { shack.apply([:append("LOG", "x")]) }

  latest = shack.desk.floppies[1]
  shack.replace_index(backup)
  for _ in 0..3 {
    shack.reopen()
    expect shack.apply([:append("LOG", "y")]) fails DiskError { reason: :newer, .. }
  }

  expect shack.desk.floppies[1] == latest
}

test "a batch that was given up leaves nothing in the way of the next" {
  var shack = Shack.new(0)
  shack.desk.floppies[1].sticker = "lost"
  for seed in 0..2 {
    expect shack.apply([:append("A", pattern(12 * piece_size, seed))]) fails DiskError {
      reason: :unavailable,
      ..,
    }
  }

  shack.desk.floppies[1].sticker = "D1"
  shack.reopen()
  shack.apply([:append("B", pattern(12 * piece_size))])
  expect shack.files() == ["B 98304"] and shack.desk.rejections == []
}

test "a write that's interrupted is in doubt only if it was the catalog's" {
  var shack = Shack.new(0, disks: 1)
  shack.apply([:append("LOG", "x")])
  interruption: Drive.write = each(:timed_out, :canceled, :malformed)
  Drive.write.answer_next(interruption)
  expect shack.apply([:append("LOG", "y")]) fails DiskError { reason: :interrupted, .. }
  Drive.write.answer_next(interruption)
  expect shack.apply([:remove("LOG")]) fails DiskError { reason: :in_doubt, .. }
  expect shack.duplicate().files() == ["LOG 1"]
}

test "a write-protected disk stops a batch, which changes nothing" {
  var shack = Shack.new(0, disks: 2)
  shack.desk.floppies[each(0, 1)].is_protected = true
  expect shack.apply([:append("LOG", pattern(5 * piece_size))]) fails DiskError {
    reason: :protected,
    ..,
  }

  expect shack.files() == [] and shack.duplicate().files() == []
}

test "a batch that began on the index disk doesn't end on its backup" {
  var shack = Shack.new(0, disks: 1)
  shack.apply([:append("LOG", "old")])
  backup = shack.desk.floppies[0]
  shack.desk.floppies.insert(0, backup)
  shack.desk.insert(1)

  // That's eight reads to check the disk, one of the block, and writes of it and the directory.
  shack.desk.plan(:swap(0), after: 11)
  shack.apply([:append("LOG", "new")]) catch DiskError(error) { expect error.reason == :swapped }
  expect shack.desk.floppies[0] == backup

  expect shack.read("LOG", 0, 3) == "old".bytes
}

test "a removed file's room takes the same bytes again, even as rewrites" {
  var shack = Shack.new(0, disks: 1)
  other = pattern(4 * piece_size, 1)
  log = if each(true, false) { pattern(other.size) } else { List.filled(other.size, u8(7)) }
  shack.apply([:append("LOG", log)])
  shack.apply([:remove("LOG")])
  shack.apply(
    [Change.write("LOG", 0, other[..each(0, other.size)])] + [
      :write("LOG", 0, log[..2 * piece_size]),
      :write("LOG", 2 * piece_size, log[2 * piece_size..]),
    ]
  )

  expect shack.saved_log() == log
}

test "a new piece goes on a disk that a later change needs, so the order costs no swap" {
  var shack = Shack.new(0)
  shack.apply([:append("A", pattern(4 * piece_size))])
  shack.apply([:append("OLD", pattern(4 * piece_size))])
  shack.apply([:append("LOG", "x")])
  shack.apply([:remove("OLD")])

  shack.desk.clear_history()
  if each(false, true) { shack.desk.floppies[1].sticker = "lost" }
  (first, second) = each(("NEW", "LOG"), ("LOG", "NEW"))
  shack.apply([:append(first, "x"), :append(second, "x")])
  expect shack.desk.requests == ["D2", "D0"] and shack.disks() == "D0 0K, D1 32K, D2 16K"
}
