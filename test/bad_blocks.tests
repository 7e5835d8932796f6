// What a bad block or a lost disk does to a log, and how to go on.

import random
import ../drive { Block, DiskError, Drive, Operator, Reason }
import ../floppyset { BlockCount, Change, DiskSet, Read }
import ../simulator { Desk, Floppy }
import ./helpers { FlakyDrive, Remains, new_set, pattern }

with Drive, Operator = Desk.new([])

fn floppies_with_log(size: Size, disks: Size = 1, blocks: BlockCount = 360) -> List<Floppy> {
  var (set, desk) = new_set(disks, blocks)
  with Drive, Operator = edit desk { set.apply([:append("LOG", pattern(size))]) }
  desk.floppies
}

fn blocks_from(first: Block, last: Block) -> List<Block> {
  List.filled_by(last + 1 - first, n => Block(first + n))
}

// Returns why a disk failed the batch, or none if it succeeded.
fn outcome(edit set: DiskSet, changes: [Change]) -> Reason? {
  set.apply(changes) catch DiskError(error) { return error.reason }
  none
}

// Opens the set again, and reads all of LOG.
fn saved_log() -> List<u8> {
  set = DiskSet.open("D0")
  var bytes = List.filled(set.size_of("LOG") else panic("there's a log"), u8(0))
  set.read("LOG", 0, edit bytes)
  bytes
}

// Counts the bytes in a range of LOG that can be read, that are missing and that are empty.
fn tally(set: DiskSet, from: Size, to: Size) -> (Int, Int, Int) {
  var found = 0, missing = 0, empty = 0
  set.read_batch([Read { name: "LOG", offset: from, size: to - from }], part => {
    match part.content {
      :bytes(bytes) => found += bytes.size
      :missing(size, _) => missing += size
      :empty(size) => empty += size
    }
  })

  (found, missing, empty)
}

test "a bad block in the spare directory or the catalog stops changes, until the disk is copied" {
  Drive.floppies = floppies_with_log(5000)
  var set = DiskSet.open("D0")
  block = each(5, 9, 10, 11, 12, 13, 14)
  Drive.floppies[0].bad_blocks = [block]
  reason: Reason = if block == 5 { :drive_error } else { :in_doubt }
  for _ in 0..2 {
    expect outcome(edit set, [:append("LOG", "73")]) == reason
    expect saved_log() == pattern(5000)
  }

  // The copy has every block but the one that can't be read.
  var good = Floppy { ..Drive.floppies[0], bad_blocks: [] }
  good.bytes[block * 1024..(block + 1) * 1024].fill(0xe5)
  Drive.floppies = [good]
  Drive.insert(0)
  set = DiskSet.open("D0")
  set.apply([:append("LOG", "73")])
  expect saved_log() == concat([pattern(5000), "73"])
}

test "a log whose end is in a damaged block goes on at the next piece" {
  Drive.floppies = floppies_with_log(5000)
  var set = DiskSet.open("D0")
  Drive.floppies[0].bytes[19 * 1024] ^= 1
  expect outcome(edit set, [:append("LOG", "73")]) == :damaged

  set.apply([:write("LOG", 8192, "73")])
  set.apply([:append("LOG", "88")])
  expect tally(set, 0, 4096) == (4096, 0, 0) and tally(set, 4096, 5120) == (0, 1024, 0)
  expect tally(set, 5120, 8192) == (0, 0, 3072) and tally(set, 8192, 8196) == (4, 0, 0)
}

test "a log whose end is on a lost disk goes on at the next piece, once that disk is retired" {
  Drive.floppies = floppies_with_log(40_000, disks: 3, blocks: 64)
  var set = DiskSet.open("D0")
  Drive.floppies[1].sticker = "lost"
  expect outcome(edit set, [:write("LOG", 40_960, "73")]) == :unavailable
  set.retire_disk("D1")
  expect outcome(edit set, [:append("LOG", "73")]) == :unavailable

  set.apply([:write("LOG", 40_960, "73")])
  set.apply([:append("LOG", "88")])
  expect tally(set, 32_768, 40_960) == (0, 8192, 0) and tally(set, 40_960, 40_964) == (4, 0, 0)

  Drive.floppies[1].sticker = "D1"
  expect saved_log() == concat([pattern(40_000), List.filled(960, u8(0)), "7388"])
}

test "appends pass over a free block that has gone bad, and ask for no disk" {
  Drive.floppies = floppies_with_log(5000)
  var set = DiskSet.open("D0")
  Drive.floppies[0].bad_blocks = [20]
  Drive.clear_history()
  log = pattern(5192)
  for record in log[5000..].chunks(64) { set.apply([:append("LOG", record)]) }
  expect Drive.requests == [] and Drive.rejections == []
  expect saved_log() == log
}

test "a log grows across two disks that both have bad blocks" {
  set_time_limit(120s)
  Drive.floppies = new_set(2, 360).1.floppies
  var set = DiskSet.open("D0")
  Drive.floppies[0].bad_blocks = [100]
  Drive.floppies[1].bad_blocks = blocks_from(9, 13)
  log = pattern(640_000)
  for record in log.chunks(640) { set.apply([:append("LOG", record)]) }
  expect saved_log() == log
}

test "a batch passes over 16 bad blocks, and fails at the 17th" {
  Drive.floppies = floppies_with_log(5000)
  var set = DiskSet.open("D0")
  log = pattern(5064)
  if each(true, false) {
    Drive.floppies[0].bad_blocks = blocks_from(20, 35)
    set.apply([:append("LOG", log[5000..])])
    expect saved_log() == log
  } else {
    Drive.floppies[0].bad_blocks = blocks_from(20, 36)
    expect outcome(edit set, [:append("LOG", log[5000..])]) == :drive_error
    expect saved_log() == log[..5000]
  }
}

test "a batch fails if bad blocks have left it no free one" {
  Drive.floppies = floppies_with_log(16_384, blocks: 47)
  var set = DiskSet.open("D0")
  Drive.floppies[0].bad_blocks = blocks_from(31, 45)
  expect outcome(edit set, [:write("LOG", 0, pattern(2048, 1))]) == :drive_error
  expect saved_log() == pattern(16_384)
  set.apply([:write("LOG", 0, pattern(1024, 1))])
  expect saved_log() == concat([pattern(1024, 1), pattern(16_384)[1024..]])
}

test "a log can fill its disk, whichever of the free blocks is bad" {
  set_time_limit(120s)
  floppies = floppies_with_log(5000, blocks: 64)
  log = pattern(32_768)
  for block in blocks_from(20, 63) {
    Drive.floppies = [Floppy { ..floppies[0], bad_blocks: [block] }]
    Drive.insert(0)
    var set = DiskSet.open("D0")
    for records in log[5000..].chunks(1500) { set.apply([:append("LOG", records)]) }
    expect saved_log() == log
  }
}

// Says why a disk would fail a batch that needs this many of its free blocks, if it would.
fn foreseen(needed: Int, free: [Block], bad: [Block]) -> Reason? {
  var written = 0, failed = 0
  for block in free {
    if written == needed { break }
    if bad.has(block) { failed += 1 } else { written += 1 }
    if failed == 17 { return :drive_error }
  }

  if written == needed { return none }
  if failed > 0 { Reason.drive_error } else { Reason.too_many_rewrites }
}

fn rooms(set: DiskSet) -> List<Int> {
  var all = List<Int>()
  set.each_disk((_, room) => all.push(room))
  all
}

test "a batch fails only if a disk has too many bad blocks, and costs no swap or room" (seed: u32) {
  set_time_limit(120s)

  // LOG has 32 blocks on D0 and 8 on D1, where each batch also takes 3 for its record.
  floppies = floppies_with_log(40 * 1024, disks: 2, blocks: 70)
  free = [blocks_from(47, 69), blocks_from(20, 69)]
  (before, fresh) = (pattern(40 * 1024), pattern(1024, 1))
  var rng = random.new(seed)
  for _ in 0..20 {
    Drive.floppies = copy floppies
    for disk in 0..2 {
      count = max(rng.between(-4, 19), 0)
      Drive.floppies[disk].bad_blocks = rng.sample(free[disk][..count + rng.below(5)], count)
    }

    // Each change takes one block. Those that fill it don't go through the writer's buffer.
    needed = [1 + rng.below(if rng.chance(0.5) { 4 } else { 26 }), 1 + rng.below(8)]
    var changes = List<Change>(), after = copy before
    for block in blocks_from(0, needed[0] - 1) + blocks_from(32, 31 + needed[1]) {
      bytes = fresh[..if rng.chance(0.5) { 1024 } else { 64 }]
      changes.push(:write("LOG", block * 1024, bytes))
      after[block * 1024..][..bytes.size].copy_from(bytes)
    }

    Drive.insert(0)
    Drive.clear_history()
    var set = DiskSet.open("D0")
    room = rooms(set)
    on_d0 = foreseen(needed[0], free[0], Drive.floppies[0].bad_blocks)
    on_d1 = foreseen(needed[1] + 3, free[1], Drive.floppies[1].bad_blocks)
    reason = outcome(edit set, changes)
    expect reason == (on_d1 else on_d0) and rooms(set) == room
    expect Drive.requests.join(" ") == if on_d1 is none { "D1 D0" } else { "D1" }
    expect Drive.rejections == [] and saved_log() == if reason is none { after } else { before }
  }
}

test "a swap, write protection or an interruption ends a batch at once, even after bad blocks" {
  Drive.floppies = floppies_with_log(5000)
  var set = DiskSet.open("D0")
  stops: List<(Drive.write, Reason)> = [
    (:swapped, :swapped),
    (:protected, :protected),
    (:timed_out, :interrupted),
    (:canceled, :interrupted),
    (:malformed, :interrupted),
  ]

  (answer, reason) = stops[each(0..5)]
  failures = each(0, 1, 16)
  for _ in 0..failures { Drive.write.answer_next(:failed) }
  Drive.write.answer_next(answer)
  earlier = Drive.write.calls.size
  expect outcome(edit set, [:append("LOG", "73")]) == reason
  expect Drive.write.calls.size - earlier == failures + 1 and saved_log() == pattern(5000)
}

test "a batch that changes part of a block that can't be read fails, and the block is kept" {
  Drive.floppies = floppies_with_log(5000)
  var set = DiskSet.open("D0")
  Drive.floppies[0].bad_blocks = [19]
  expect outcome(edit set, [:append("LOG", pattern(64))]) == :drive_error
  Drive.floppies[0].bad_blocks = []
  expect saved_log() == pattern(5000)
}

test "no write takes a bad or damaged block for an empty one, but one that fills it succeeds" {
  Drive.floppies = floppies_with_log(3072, blocks: 64)
  var set = DiskSet.open("D0")

  // Block 16 has the bytes from 1,024 to 2,048.
  is_bad = each(true, false)
  if is_bad { Drive.floppies[0].bad_blocks = [16] } else { Drive.floppies[0].bytes[16 * 1024] ^= 1 }
  edges = [0, 1000, 1024, 1025, 2047, 2048, 2100, 3072]
  first = each(0..7)
  (from, to) = (edges[first], edges[each(first + 1..8)])
  bytes = pattern(to - from, 1)
  reason = outcome(edit set, [:write("LOG", from, bytes)])

  if is_bad { Drive.floppies[0].bad_blocks = [] } else { Drive.floppies[0].bytes[16 * 1024] ^= 1 }
  var log = pattern(3072)
  if 1024 < from < 2048 or 1024 < to < 2048 {
    expect reason == if is_bad { Reason.drive_error } else { Reason.damaged }
  } else {
    expect reason is none
    log[from..to].copy_from(bytes)
  }

  expect saved_log() == log
}

test "a bad second block of the spare directory fails a batch, and the log still reads back" {
  Drive.floppies = floppies_with_log(250_000)
  var set = DiskSet.open("D0")
  Drive.floppies[0].bad_blocks = [6]
  expect outcome(edit set, [:append("LOG", pattern(64))]) == :drive_error
  expect saved_log() == pattern(250_000)
}

// Whether the log that's saved agrees with how the batch ended.
fn is_all_or_nothing(reason: Reason?, before: [u8], after: [u8]) -> Bool {
  found = saved_log()
  match reason {
    none => found == after
    some(:in_doubt) => found == after or found == before
    some(_) => found == before
  }
}

// Writes to LOG with a bad spell of the drive at each transfer in turn, and checks what's saved.
fn try_each_failure(floppies: List<Floppy>, before: List<u8>, offset: Size, bytes: [u8]) {
  // It takes 2 failures in a row to give up a read, and 17 to give up a write of data.
  (length, remains) = (each(1, 2, 17), each(Remains.all))
  var after = copy before
  after.grow_to(offset + bytes.size, 0)
  after[offset..offset + bytes.size].copy_from(bytes)

  for first in 0..1000 {
    var desk = Desk.new(floppies)
    var flaky = FlakyDrive { failing: List.filled_by(length, n => first + n), remains }
    with Drive, Operator = edit desk {
      var set = DiskSet.open("D0")
      reason = with Drive = edit flaky { outcome(edit set, [:write("LOG", offset, bytes)]) }
      expect is_all_or_nothing(reason, before, after)
      if flaky.transfers <= first {
        expect reason is none
        return
      }
    }
  }

  panic("the batch never finished")
}

test "a batch is all or nothing whichever transfer fails, with directories of four blocks" {
  set_time_limit(120s)
  Drive.floppies = new_set(2, 800).1.floppies
  var set = DiskSet.open("D0")

  // D0 takes 96 pieces and D1 the other 90. The write has a byte for each disk, or begins a piece.
  set.apply(List.filled_by(186, piece => Change.write("LOG", piece * 8192, "73")))
  try_each_failure(Drive.floppies, saved_log(), each(96 * 8192 - 1, 186 * 8192), "88")
}

// LOG ends on D1. Each batch writes to that disk, and is given up when D0 is asked for.
fn floppies_after_giving_up(batches: Size) -> List<Floppy> {
  var desk = Desk.new(floppies_with_log(40_000, disks: 2, blocks: 64))
  for batch in 0..batches {
    desk.insert(0)
    desk.floppies[0].sticker = "lost"
    with Drive, Operator = edit desk {
      var set = DiskSet.open("D0")
      expect outcome(edit set, [:append("LOG", pattern(64 + batch))]) == :unavailable
    }

    desk.floppies[0].sticker = "D0"
  }

  desk.floppies
}

test "after two batches were given up, a glitch in the third never costs the log" {
  floppies = floppies_after_giving_up(2)
  log = pattern(40_064)
  for transfers in 0..1000 {
    Drive.floppies = copy floppies
    Drive.insert(0)
    var set = DiskSet.open("D0")
    start = Drive.transfers
    Drive.plan(:glitch, after: transfers)
    reason = outcome(edit set, [:append("LOG", log[40_000..])])
    was_disturbed = Drive.transfers - start > transfers
    Drive.restart()
    expect is_all_or_nothing(reason, log[..40_000], log)
    if not was_disturbed {
      expect reason is none
      return
    }
  }

  panic("the batch never finished")
}

test "a batch is all or nothing whichever transfer fails, however many before it were given up" {
  set_time_limit(120s)

  // The write finishes a piece's last block, and goes on with a whole block and part of another.
  try_each_failure(floppies_after_giving_up(each(0..=4)), pattern(40_000), 40_000, pattern(2100, 1))
}
