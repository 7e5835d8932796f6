// Rebuilding an index disk when the listed disks disagree about the last batch.

import xxh { xxh64 }
import ../drive { DiskError }
import ../floppyset { Change }
import ../simulator { Floppy }
import ./helpers { pattern }
import ./shack { Shack, changed_log }
import ./trouble { at_each_transfer }

test "a batch that was given up between two listed disks is left out, and blocks nothing" {
  var shack = Shack.new(70_000)
  for _ in 0..each(1..=3) { shack.give_up_at(1, (edit it) => it.change_d2_and_d1()) }
  shack.rebuild_on_blank(each(["D1", "D2"], ["D2", "D1"]))
  expect shack.desk.requests.size <= 4 and shack.desk.rejections == []

  shack.maybe_reopen()
  expect shack.log() == "32768 lost, 37232 good"
  shack.append(64)
  expect shack.log() == "32768 lost, 37296 good"
  shack.rebuild_on_blank(["D1", "D2"])
  expect shack.log() == "32768 lost, 37296 good"
}

test "a batch that was given up only at the index disk comes back whole" {
  var shack = Shack.new(70_000)
  shack.give_up_at(0, (edit it) => it.change_d2_and_d1())
  shack.rebuild_on_blank(["D1", "D2"])
  shack.maybe_reopen()
  expect shack.describe("LOG", changed_log()) == "32768 lost, 37296 good"
}

test "a failed batch is left out if the next one's record shows that it failed" {
  var shack = Shack.new(100_000, disks: 4)
  shack.give_up_at(0, (edit it) => it.apply([:write("LOG", 40_000, "x")]))
  shack.give_up_at(2, (edit it) => it.apply([:write("LOG", 70_000, "x"), :append("LOG", "x")]))
  shack.rebuild_on_blank(["D1", "D2", "D3"])
  expect shack.log() == "32768 lost, 67232 good"
}

test "a batch after a rebuild outranks one that was left out, however late that was" {
  var shack = Shack.new(70_000)
  for _ in 0..5 { shack.apply([:append("EMPTY", "")]) }
  shack.give_up_at(1, (edit it) => it.change_d2_and_d1())
  shack.rebuild_on_blank(["D1", "D2"])
  shack.apply([:write("LOG", 40_000, pattern(40_010)[40_000..]), :append("NEW", "")])
  shack.rebuild_on_blank(["D1", "D2"])
  expect shack.set.size_of("NEW") == 0 and shack.set.size_of("EMPTY") is none
  expect shack.log() == "32768 lost, 37232 good"
}

test "a batch that's left out doesn't block a listed disk where it couldn't be read" {
  var shack = Shack.new(100_000, disks: 4)
  changes: List<Change> = [:write("LOG", 70_000, "x"), :append("LOG", "x")]
  shack.give_up_at(0, (edit it) => it.apply(changes))
  shack.desk.floppies[2].bad_blocks = [5]
  shack.rebuild_on_blank(["D1", "D2", "D3"])
  shack.desk.floppies[2].bad_blocks = []
  expect shack.log() == "32768 lost, 67232 good"
}

test "a batch that failed at a bad block of the spare directory doesn't stop a rebuild" {
  var shack = Shack.new(600_000, blocks: 360)
  shack.desk.floppies[1].bad_blocks = [each(5, 6)]
  expect shack.append(64) fails DiskError { reason: :drive_error, .. }
  shack.rebuild_on_blank(["D1", "D2"])
  expect shack.log() == "335872 lost, 264128 good"
}

test "a disk whose directory can't be read isn't taken for an old copy" {
  var shack = Shack.new(70_000)
  shack.append(64)
  shack.give_up_at(1, (edit it) => it.change_d2_and_d1())
  shack.desk.floppies[1].bad_blocks = [1]
  shack.rebuild_on_blank(["D1", "D2"])
  shack.desk.floppies[1].bad_blocks = []
  expect shack.log() == "32768 lost, 37296 good"
}

test "an earlier directory isn't given the record that a failed batch put in its record's blocks" {
  var shack = Shack.new(70_000)
  for _ in 0..3 { shack.append(1) }
  backup = shack.desk.floppies[1]
  shack.change_d2_and_d1()
  shack.desk.floppies[2].bad_blocks = [5]
  expect shack.append(1) fails DiskError { reason: :drive_error, .. }
  shack.desk.floppies[2].bad_blocks = []

  // With this copy, the last finished batch looks unfinished.
  shack.desk.floppies[1] = backup
  expect shack.rebuild_on_blank(["D1", "D2"]) fails DiskError { reason: :no_batch, .. }
}

test "a failed batch doesn't come back once another has begun to write over it" {
  set_time_limit(120s)
  var start = Shack.new(70_000)
  start.give_up_at(0, (edit it) => it.change_d2_and_d1())
  offset = each(40_000, 69_000)
  var overwritten = pattern(70_000)
  overwritten[offset..offset + 5].copy_from("later")

  _ = at_each_transfer(
    start,
    :mishap(:power_cut),
    (edit shack) => { shack.apply([:write("LOG", offset, "later")]) },
    (edit shack, reason) => {
      shack.rebuild_on_blank(["D1", "D2"])
      var allowed: List<List<u8>> = [overwritten]
      if reason is not none { allowed.extend([pattern(70_000), changed_log()]) }
      expect allowed.any(
        log => shack.describe("LOG", log) == "32768 lost, {log.size - 32_768} good"
      )
    },
  )
}

test "a last record that can't be read fails the rebuild, and a damaged one looks unfinished" {
  var shack = Shack.new(70_000)
  shack.append(64)

  // D2 has five blocks of data and a record, and then one more block and the last batch's record.
  block = each(18, 19, 20)
  shack.desk.floppies[2].bad_blocks = [block]
  expect shack.rebuild_on_blank(["D1", "D2"]) fails DiskError { reason: :drive_error, .. }

  // That's what a copy of the floppy has.
  shack.desk.floppies[2].bad_blocks = []
  shack.desk.floppies[2].bytes[block * 1024..][..1024].fill(0xe5)
  shack.rebuild_on_blank(["D1", "D2"])
  expect shack.log() == "32768 lost, 37232 good"
}

test "one sound record of a batch is enough, and an earlier one needn't be readable" {
  var shack = Shack.new(70_000)
  shack.change_d2_and_d1()
  shack.desk.floppies[2].bad_blocks = [each(1, 14, 18)]
  shack.rebuild_on_blank(["D1", "D2"])
  expect shack.describe("LOG", changed_log()) == "32768 lost, 37296 good"
}

test "a listed disk that the others show to be an old copy is missing until the true one turns up" {
  var shack = Shack.new(70_000)

  // The old copy missed the last batch, which reached D1 after it, or else the one before.
  (old_disk, rounds) = each((2, 1), (2, 2), (1, 2))
  backup = shack.desk.floppies[old_disk]
  for _ in 0..rounds { shack.change_d2_and_d1() }
  var log = changed_log()
  if rounds == 2 { log.extend(pattern(70_064)[70_000..]) }

  current = replace(edit shack.desk.floppies[old_disk], backup)
  shack.rebuild_on_blank(each(["D1", "D2"], ["D2", "D1"]))
  shack.maybe_reopen()
  (on_d1, on_d2) = if old_disk == 1 { ("outdated", "good") } else { ("good", "outdated") }
  expect shack.describe("LOG", log) == "32768 lost, 32768 {on_d1}, {log.size - 65_536} {on_d2}"

  shack.desk.floppies.push(current)
  expect shack.describe("LOG", log) == "32768 lost, {log.size - 32_768} good"
}

test "a copy from just before the last batch's last disk looks like a batch that was given up" {
  var shack = Shack.new(70_000)
  backup = shack.desk.floppies[1]
  shack.change_d2_and_d1()
  shack.desk.floppies[1] = backup
  shack.rebuild_on_blank(["D1", "D2"])
  expect shack.log() == "32768 lost, 37232 good"
}

test "a failed batch's record can show that a disk is an old copy" {
  var shack = Shack.new(100_000, disks: 4)
  backup = shack.desk.floppies[1]
  log = pattern(100_064)
  shack.apply([:write("LOG", 40_000, log[40_000..40_010]), :append("LOG", log[100_000..])])
  shack.give_up_at(2, (edit it) => it.apply([:write("LOG", 70_000, "x"), :append("LOG", "x")]))
  shack.desk.floppies[1] = backup
  shack.rebuild_on_blank(["D1", "D2", "D3"])
  expect shack.log() == "32768 lost, 32768 outdated, 34528 good"
}

// Uses the true index disk to append, and then a copy to write on D1. Returns the two.
fn Shack.use_two_index_disks(edit self, appends: Size, writes: Size) -> [Floppy; 2] {
  backup = @desk.floppies[0]
  for _ in 0..appends { @append(64) }
  original = @desk.floppies[0]
  @replace_index(backup)
  @reopen()
  for _ in 0..writes { @apply([:write("LOG", 40_000, "0123456789")]) }
  [original, @desk.floppies[0]]
}

test "of two index disks, a rebuild follows the one saved more often, or else goes by labels" {
  var shack = Shack.new(70_000)
  (appends, writes) = each((1, 1), (2, 1), (1, 2))
  indexes = shack.use_two_index_disks(appends, writes)
  before = copy shack.desk.floppies
  shack.rebuild_on(indexes[each(0, 1)], each(["D1", "D2"], ["D2", "D1"]))
  expect shack.desk.floppies[1..] == before[1..]

  shack.maybe_reopen()
  log = if appends == 2 { pattern(70_128) } else { copy changed_log()[..70_000] }
  expect shack.describe("LOG", log) == "{log.size} good"
  shack.apply([:write("LOG", 40_000, log[40_000..40_010]), :append("LOG", "73")])
  shack.rebuild_on(shack.desk.floppies[0], ["D1", "D2"])
  expect shack.describe("LOG", concat([log, "73"])) == "{log.size + 2} good"
}

test "a disk that the other index disk changed twice is missing, and never mixed in" {
  var shack = Shack.new(70_000)
  shack.rebuild_on(shack.use_two_index_disks(3, 2)[each(0, 1)], ["D1", "D2"])
  expect shack.log() == "32768 good, 32768 newer, 4656 good"
}

// Returns another block with the same 16-bit hash.
fn lookalike(block: [u8]) -> List<u8> {
  var other = pattern(1024, 1)
  for n in u32(0)..10_000_000 {
    other.store_le32(0, n)
    if u16.wrap(xxh64(other)) == u16.wrap(xxh64(block)) { return other }
  }

  panic("one block in 65,536 has it")
}

test "a removed file that returns never has the bytes of a failed batch, even with the same hash" {
  var shack = Shack.new(70_000)
  shack.apply([:append("OLD", pattern(2048, 2))])
  shack.apply([:remove("OLD")])

  // D2 has three free blocks before OLD's two. So the last bytes would go to OLD's first, at once
  // or as a rewrite, or else pass over that to its second.
  (first, second) = (lookalike(pattern(1024, 2)), lookalike(pattern(2048, 2)[1024..]))
  (zeros, way) = (List.filled(1024, u8(0)), each("at once", "rewrite", "pass over"))
  filler = pattern(3072)
  var changes: List<Change> = [:write("LOG", 40_000, "x"), :write("NEW", 1024, filler)]
  if way == "rewrite" { changes.push(:write("NEW", 0, zeros)) }
  changes.push(:write("NEW", 0, if way == "pass over" { second } else { first }))
  if way == "pass over" { shack.desk.floppies[2].bad_blocks = [17] }
  shack.give_up_at(1, (edit it) => it.apply(changes))
  shack.desk.floppies[2].bad_blocks = []

  shack.rebuild_on_blank(["D1", "D2"])
  expected = if way == "pass over" { "1024 good, 1024 damaged" } else { "2048 damaged" }
  expect shack.describe("OLD", pattern(2048, 2)) == expected
}
