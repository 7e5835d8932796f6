// What a bad block or a lost disk does to a log, and how to go on.

import ../drive { Block, DiskError, Drive, Operator, Reason }
import ../floppyset { BlockCount, Change, DiskSet, Read }
import ../helpers { new_set, pattern }
import ../simulator { Desk, Floppy }

with Drive, Operator = Desk.new([])

fn floppies_with_log(size: Size, disks: Size = 1, blocks: BlockCount = 360) -> List<Floppy> {
  var (set, desk) = new_set(disks, blocks)
  with Drive, Operator = edit desk { set.apply([:append("LOG", pattern(size))]) }
  desk.floppies
}

fn blocks_from(first: Block, last: Block) -> List<Block> {
  List.filled_by(last + 1 - first, n => Block(first + n))
}

// Returns why a disk failed the batch, or none if it succeeded.
fn outcome(edit set: DiskSet, changes: [Change]) -> Reason? {
  set.apply(changes) catch DiskError(error) { return error.reason }
  none
}

// Opens the set again, and reads all of LOG.
fn saved_log() -> List<u8> {
  set = DiskSet.open("D0")
  var bytes = List.filled(set.size_of("LOG") else panic("there's a log"), u8(0))
  set.read("LOG", 0, edit bytes)
  bytes
}

// Counts the bytes in a range of LOG that can be read, that are missing and that are empty.
fn tally(set: DiskSet, from: Size, to: Size) -> (Int, Int, Int) {
  var found = 0, missing = 0, empty = 0
  set.read_batch([Read { name: "LOG", offset: from, size: to - from }], part => {
    match part.content {
      :bytes(bytes) => found += bytes.size
      :missing(size, _) => missing += size
      :empty(size) => empty += size
    }
  })

  (found, missing, empty)
}

test "a bad block in the spare directory or the catalog stops changes, until the disk is copied" {
  Drive.floppies = floppies_with_log(5000)
  var set = DiskSet.open("D0")
  block = each(5, 9, 10, 11, 12, 13, 14)
  Drive.floppies[0].bad_blocks = [block]
  reason: Reason = if block == 5 { :drive_error } else { :in_doubt }
  for _ in 0..2 {
    expect outcome(edit set, [:append("LOG", "73")]) == reason
    expect saved_log() == pattern(5000)
  }

  // The copy has every block but the one that can't be read.
  var good = Floppy { ..Drive.floppies[0], bad_blocks: [] }
  good.bytes[block * 1024..(block + 1) * 1024].fill(0xe5)
  Drive.floppies = [good]
  Drive.insert(0)
  set = DiskSet.open("D0")
  set.apply([:append("LOG", "73")])
  expect saved_log() == concat([pattern(5000), "73"])
}

test "a log whose end is in a damaged block goes on at the next piece" {
  Drive.floppies = floppies_with_log(5000)
  var set = DiskSet.open("D0")
  Drive.floppies[0].bytes[19 * 1024] ^= 1
  expect outcome(edit set, [:append("LOG", "73")]) == :damaged

  set.apply([:write("LOG", 8192, "73")])
  set.apply([:append("LOG", "88")])
  expect tally(set, 0, 4096) == (4096, 0, 0) and tally(set, 4096, 5120) == (0, 1024, 0)
  expect tally(set, 5120, 8192) == (0, 0, 3072) and tally(set, 8192, 8196) == (4, 0, 0)
}

test "a log whose end is on a lost disk goes on at the next piece, once that disk is retired" {
  Drive.floppies = floppies_with_log(40_000, disks: 3, blocks: 64)
  var set = DiskSet.open("D0")
  Drive.floppies[1].sticker = "lost"
  expect outcome(edit set, [:write("LOG", 40_960, "73")]) == :unavailable
  set.retire_disk("D1")
  expect outcome(edit set, [:append("LOG", "73")]) == :unavailable

  set.apply([:write("LOG", 40_960, "73")])
  set.apply([:append("LOG", "88")])
  expect tally(set, 32_768, 40_960) == (0, 8192, 0) and tally(set, 40_960, 40_964) == (4, 0, 0)

  Drive.floppies[1].sticker = "D1"
  expect saved_log() == concat([pattern(40_000), List.filled(960, u8(0)), "7388"])
}

test "appends pass over a free block that has gone bad, and ask for no disk" {
  Drive.floppies = floppies_with_log(5000)
  var set = DiskSet.open("D0")
  Drive.floppies[0].bad_blocks = [20]
  Drive.clear_history()
  log = pattern(5192)
  for record in log[5000..].chunks(64) { set.apply([:append("LOG", record)]) }
  expect Drive.requests == [] and Drive.rejections == []
  expect saved_log() == log
}

test "a log grows across two disks that both have bad blocks" {
  set_time_limit(120s)
  Drive.floppies = new_set(2, 360).1.floppies
  var set = DiskSet.open("D0")
  Drive.floppies[0].bad_blocks = [100]
  Drive.floppies[1].bad_blocks = blocks_from(9, 13)
  log = pattern(640_000)
  for record in log.chunks(640) { set.apply([:append("LOG", record)]) }
  expect saved_log() == log
}

test "a batch passes over 16 bad blocks, and fails at the 17th" {
  Drive.floppies = floppies_with_log(5000)
  var set = DiskSet.open("D0")
  log = pattern(5064)
  if each(true, false) {
    Drive.floppies[0].bad_blocks = blocks_from(20, 35)
    set.apply([:append("LOG", log[5000..])])
    expect saved_log() == log
  } else {
    Drive.floppies[0].bad_blocks = blocks_from(20, 36)
    expect outcome(edit set, [:append("LOG", log[5000..])]) == :drive_error
    expect saved_log() == log[..5000]
  }
}

test "a batch fails if bad blocks have left it no free one" {
  Drive.floppies = floppies_with_log(16_384, blocks: 47)
  var set = DiskSet.open("D0")
  Drive.floppies[0].bad_blocks = blocks_from(31, 45)
  expect outcome(edit set, [:write("LOG", 0, pattern(2048, 1))]) == :drive_error
  expect saved_log() == pattern(16_384)
  set.apply([:write("LOG", 0, pattern(1024, 1))])
  expect saved_log() == concat([pattern(1024, 1), pattern(16_384)[1024..]])
}
