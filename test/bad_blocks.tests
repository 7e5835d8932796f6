// What a bad block or a lost disk does to a log, and how to go on.

import random
import ../drive { Block, Drive, Reason }
import ../floppyset { Change, Read }
import ../simulator { Floppy }
import ./helpers { Remains, blocks_between, pattern }
import ./shack { Shack }
import ./trouble { Trouble, at_each_transfer }

// Counts the bytes in a range of LOG that can be read, that are missing and that are empty.
fn Shack.tally(edit self, from: Size, to: Size) -> (Int, Int, Int) {
  var found = 0, missing = 0, empty = 0
  @read_batch([Read { name: "LOG", offset: from, size: to - from }], part => {
    match part.content {
      :bytes(bytes) => found += bytes.size
      :missing(size, _) => missing += size
      :empty(size) => empty += size
    }
  })

  (found, missing, empty)
}

test "a bad block in the spare directory or the catalog stops changes, until the disk is copied" {
  var shack = Shack.new(5000, disks: 1, blocks: 360)
  block = each(5, 9, 10, 11, 12, 13, 14)
  shack.desk.floppies[0].bad_blocks = [block]
  reason: Reason = if block == 5 { :drive_error } else { :in_doubt }
  for _ in 0..2 {
    expect shack.outcome([:append("LOG", "73")]) == reason
    expect shack.saved_log() == pattern(5000)
  }

  // The copy has every block but the one that can't be read.
  var good = Floppy { ..shack.desk.floppies[0], bad_blocks: [] }
  good.bytes[block * 1024..(block + 1) * 1024].fill(0xe5)
  shack.open_from(good)
  shack.apply([:append("LOG", "73")])
  expect shack.saved_log() == concat([pattern(5000), "73"])
}

test "a log whose end is in a damaged block goes on at the next piece" {
  var shack = Shack.new(5000, disks: 1, blocks: 360)
  shack.desk.floppies[0].bytes[19 * 1024] ^= 1
  expect shack.outcome([:append("LOG", "73")]) == :damaged

  shack.apply([:write("LOG", 8192, "73")])
  shack.apply([:append("LOG", "88")])
  expect shack.tally(0, 4096) == (4096, 0, 0) and shack.tally(4096, 5120) == (0, 1024, 0)
  expect shack.tally(5120, 8192) == (0, 0, 3072) and shack.tally(8192, 8196) == (4, 0, 0)
}

test "a log whose end is on a lost disk goes on at the next piece, once that disk is retired" {
  var shack = Shack.new(40_000, disks: 3)
  shack.desk.floppies[1].sticker = "lost"
  expect shack.outcome([:write("LOG", 40_960, "73")]) == :unavailable
  shack.retire("D1")
  expect shack.outcome([:append("LOG", "73")]) == :unavailable

  shack.apply([:write("LOG", 40_960, "73")])
  shack.apply([:append("LOG", "88")])
  expect shack.tally(32_768, 40_960) == (0, 8192, 0) and shack.tally(40_960, 40_964) == (4, 0, 0)

  shack.desk.floppies[1].sticker = "D1"
  expect shack.saved_log() == concat([pattern(40_000), List.filled(960, u8(0)), "7388"])
}

test "appends pass over a free block that has gone bad, and ask for no disk" {
  var shack = Shack.new(5000, disks: 1, blocks: 360)
  shack.desk.floppies[0].bad_blocks = [20]
  log = pattern(5192)
  for record in log[5000..].chunks(64) { shack.apply([:append("LOG", record)]) }
  expect shack.desk.requests == [] and shack.desk.rejections == []
  expect shack.saved_log() == log
}

test "a log grows across two disks that both have bad blocks" {
  set_time_limit(120s)
  var shack = Shack.new(0, disks: 2, blocks: 360)
  shack.desk.floppies[0].bad_blocks = [100]
  shack.desk.floppies[1].bad_blocks = blocks_between(9, 13)
  log = pattern(640_000)
  for record in log.chunks(640) { shack.apply([:append("LOG", record)]) }
  expect shack.saved_log() == log
}

test "a batch passes over 16 bad blocks, and fails at the 17th" {
  var shack = Shack.new(5000, disks: 1, blocks: 360)
  log = pattern(5064)
  if each(true, false) {
    shack.desk.floppies[0].bad_blocks = blocks_between(20, 35)
    shack.apply([:append("LOG", log[5000..])])
    expect shack.saved_log() == log
  } else {
    shack.desk.floppies[0].bad_blocks = blocks_between(20, 36)
    expect shack.outcome([:append("LOG", log[5000..])]) == :drive_error
    expect shack.saved_log() == log[..5000]
  }
}

test "a batch fails if bad blocks have left it no free one" {
  var shack = Shack.new(16_384, disks: 1, blocks: 47)
  shack.desk.floppies[0].bad_blocks = blocks_between(31, 45)
  expect shack.outcome([:write("LOG", 0, pattern(2048, 1))]) == :drive_error
  expect shack.saved_log() == pattern(16_384)
  shack.apply([:write("LOG", 0, pattern(1024, 1))])
  expect shack.saved_log() == concat([pattern(1024, 1), pattern(16_384)[1024..]])
}

test "a log can fill its disk, whichever of the free blocks is bad" {
  set_time_limit(120s)
  start = Shack.new(5000, disks: 1)
  log = pattern(32_768)
  for block in blocks_between(20, 63) {
    var shack = start.duplicate()
    shack.desk.floppies[0].bad_blocks = [block]
    for records in log[5000..].chunks(1500) { shack.apply([:append("LOG", records)]) }
    expect shack.saved_log() == log
  }
}

// Says why a disk would fail a batch that needs this many of its free blocks, if it would.
fn foreseen(needed: Int, free: [Block], bad: [Block]) -> Reason? {
  var written = 0, failed = 0
  for block in free {
    if written == needed { break }
    if bad.has(block) { failed += 1 } else { written += 1 }
    if failed == 17 { return :drive_error }
  }

  if written == needed { return none }
  if failed > 0 { Reason.drive_error } else { Reason.too_many_rewrites }
}

test "a batch fails only if a disk has too many bad blocks, and costs no swap or room" (seed: u32) {
  set_time_limit(120s)

  // LOG has 32 blocks on D0 and 8 on D1, where each batch also takes 3 for its record.
  start = Shack.new(40 * 1024, disks: 2, blocks: 70)
  free = [blocks_between(47, 69), blocks_between(20, 69)]
  (before, fresh) = (pattern(40 * 1024), pattern(1024, 1))
  var rng = random.new(seed)
  for _ in 0..20 {
    var shack = start.duplicate()
    for disk in 0..2 {
      count = max(rng.between(-4, 19), 0)
      shack.desk.floppies[disk].bad_blocks = rng.sample(free[disk][..count + rng.below(5)], count)
    }

    // Each change takes one block. Those that fill it don't go through the writer's buffer.
    needed = [1 + rng.below(if rng.chance(0.5) { 4 } else { 26 }), 1 + rng.below(8)]
    var changes = List<Change>(), after = copy before
    for block in blocks_between(0, needed[0] - 1) + blocks_between(32, 31 + needed[1]) {
      bytes = fresh[..if rng.chance(0.5) { 1024 } else { 64 }]
      changes.push(:write("LOG", block * 1024, bytes))
      after[block * 1024..][..bytes.size].copy_from(bytes)
    }

    room = shack.disks()
    on_d0 = foreseen(needed[0], free[0], shack.desk.floppies[0].bad_blocks)
    on_d1 = foreseen(needed[1] + 3, free[1], shack.desk.floppies[1].bad_blocks)
    reason = shack.outcome(changes)
    expect reason == (on_d1 else on_d0) and shack.disks() == room
    expect shack.desk.requests.join(" ") == if on_d1 is none { "D1 D0" } else { "D1" }
    expect shack.desk.rejections == []
      and shack.saved_log() == if reason is none { after } else { before }
  }
}

test "a swap, write protection or an interruption ends a batch at once, even after bad blocks" {
  var shack = Shack.new(5000, disks: 1, blocks: 360)
  stops: List<(Drive.write, Reason)> = [
    (:swapped, :swapped),
    (:protected, :protected),
    (:timed_out, :interrupted),
    (:canceled, :interrupted),
    (:malformed, :interrupted),
  ]

  (answer, reason) = stops[each(0..5)]
  failures = each(0, 1, 16)
  for _ in 0..failures { Drive.write.answer_next(:failed) }
  Drive.write.answer_next(answer)
  earlier = Drive.write.calls.size
  expect shack.outcome([:append("LOG", "73")]) == reason
  expect Drive.write.calls.size - earlier == failures + 1 and shack.saved_log() == pattern(5000)
}

test "a batch that changes part of a block that can't be read fails, and the block is kept" {
  var shack = Shack.new(5000, disks: 1, blocks: 360)
  shack.desk.floppies[0].bad_blocks = [19]
  expect shack.outcome([:append("LOG", pattern(64))]) == :drive_error
  shack.desk.floppies[0].bad_blocks = []
  expect shack.saved_log() == pattern(5000)
}

test "no write takes a bad or damaged block for an empty one, but one that fills it succeeds" {
  var shack = Shack.new(3072, disks: 1)

  // Block 16 has the bytes from 1,024 to 2,048.
  is_bad = each(true, false)
  if is_bad {
    shack.desk.floppies[0].bad_blocks = [16]
  } else {
    shack.desk.floppies[0].bytes[16 * 1024] ^= 1
  }

  edges = [0, 1000, 1024, 1025, 2047, 2048, 2100, 3072]
  first = each(0..7)
  (from, to) = (edges[first], edges[each(first + 1..8)])
  bytes = pattern(to - from, 1)
  reason = shack.outcome([:write("LOG", from, bytes)])

  if is_bad {
    shack.desk.floppies[0].bad_blocks = []
  } else {
    shack.desk.floppies[0].bytes[16 * 1024] ^= 1
  }

  var log = pattern(3072)
  if 1024 < from < 2048 or 1024 < to < 2048 {
    expect reason == if is_bad { Reason.drive_error } else { Reason.damaged }
  } else {
    expect reason is none
    log[from..to].copy_from(bytes)
  }

  expect shack.saved_log() == log
}

test "a bad second block of the spare directory fails a batch, and the log still reads back" {
  var shack = Shack.new(250_000, disks: 1, blocks: 360)
  shack.desk.floppies[0].bad_blocks = [6]
  expect shack.outcome([:append("LOG", pattern(64))]) == :drive_error
  expect shack.saved_log() == pattern(250_000)
}

// Writes to LOG with the trouble at each transfer in turn. The log that's saved has to agree with
// how the batch ended.
fn write_despite(start: Shack, trouble: Trouble, before: List<u8>, offset: Size, bytes: [u8]) {
  var after = copy before
  after.grow_to(offset + bytes.size, 0)
  after[offset..offset + bytes.size].copy_from(bytes)
  _ = at_each_transfer(
    start,
    trouble,
    (edit shack) => shack.apply([:write("LOG", offset, bytes)]),
    (edit shack, reason) => {
      found = shack.saved_log()
      expect match reason {
        none => found == after
        some(:in_doubt) => found == after or found == before
        some(_) => found == before
      }
    },
  )
}

// It takes 2 failures in a row to give up a read, and 17 to give up a write of data.
fn each_bad_spell() -> Trouble { :bad_spell(each(1, 2, 17), each(Remains.all)) }

test "a batch is all or nothing whichever transfer fails, with directories of four blocks" {
  set_time_limit(120s)
  var shack = Shack.new(0, disks: 2, blocks: 800)

  // D0 takes 96 pieces and D1 the other 90. The write has a byte for each disk, or begins a piece.
  shack.apply(List.filled_by(186, piece => Change.write("LOG", piece * 8192, "73")))
  write_despite(shack, each_bad_spell(), shack.saved_log(), each(96 * 8192 - 1, 186 * 8192), "88")
}

// LOG ends on D1. Each batch writes to that disk, and is given up when D0 is asked for.
fn after_giving_up(batches: Size) -> Shack {
  var shack = Shack.new(40_000, disks: 2)
  for batch in 0..batches {
    shack.give_up_at(0, (edit it) => it.apply([:append("LOG", pattern(64 + batch))]))
  }

  shack
}

test "after two batches were given up, a glitch in the third never costs the log" {
  log = pattern(40_064)
  write_despite(after_giving_up(2), :mishap(:glitch), pattern(40_000), 40_000, log[40_000..])
}

test "a batch is all or nothing whichever transfer fails, however many before it were given up" {
  set_time_limit(120s)

  // The write finishes a piece's last block, and goes on with a whole block and part of another.
  shack = after_giving_up(each(0..=4))
  write_despite(shack, each_bad_spell(), pattern(40_000), 40_000, pattern(2100, 1))
}
