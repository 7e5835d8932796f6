// Rebuilds that didn't see every disk, and going on after them.

import random
import ../drive { DiskError, Drive, Operator }
import ../floppyset { Change, Refusal, Replacement }
import ../index
import ../simulator { Floppy }
import ./helpers { blocks_between, named, pattern }
import ./shack { Shack, changed_log }
import ./story { Story, batch_shown, labels }

test "an unlisted disk reads back when it turns up, even if the last batch wrote to it" {
  var shack = Shack.new(70_000)
  listed = each("D1", "D2")
  shack.rebuild_on_blank([listed])
  shack.maybe_reopen()
  expect shack.log() == "32768 lost, 37232 good"
  if listed == "D2" {
    expect shack.append(1) fails Refusal.unconfirmed_disk(named("D1"))
    shack.retire("D1")
  }

  log = pattern(70_010)
  shack.apply([:write("LOG", 40_000, log[40_000..40_010]), :append("LOG", log[70_000..])])
  expect shack.log() == "32768 lost, 37242 good"
}

test "an unlisted disk with a later batch is refused, until a rebuild lists it" {
  var shack = Shack.new(70_000)
  shack.append(64)
  shack.rebuild_on_blank(["D1"])
  shack.maybe_reopen()
  expect shack.log() == "32768 lost, 32768 good, 4464 newer"

  unlisted = shack.desk.floppies[2]
  expect shack.append(1) fails DiskError { reason: :newer, .. }
  expect shack.desk.floppies[2] == unlisted

  shack.rebuild_on_blank(["D1", "D2"])
  expect shack.log() == "32768 lost, 37296 good"
}

test "an unlisted disk with a later batch is refused, even if the listed ones say that it failed" {
  var shack = Shack.new(100_000, disks: 4), log = pattern(100_064)
  backups = copy shack.desk.floppies
  changes: List<Change> = [
    :write("LOG", 40_000, "0123456789"),
    :write("LOG", 70_000, "0123456789"),
    :append("LOG", pattern(100_064)[100_000..]),
  ]

  is_finished = each(true, false)
  if is_finished {
    shack.apply(changes)
    for at in [40_000, 70_000] { log[at..at + 10].copy_from("0123456789") }
  } else {
    shack.give_up_at(1, (edit it) => it.apply(changes))
    log.truncate(100_000)
  }

  // D1's copy is listed by mistake.
  latest = copy shack.desk.floppies
  shack.desk.floppies[1] = backups[1]
  shack.rebuild_on(backups[0], ["D1", "D2"])
  shack.maybe_reopen()
  expect shack.set.size_of("LOG") == 100_000
  for _ in 0..4 {
    expect shack.append(2) fails DiskError { label: named("D3"), reason: :newer }
  }

  expect shack.desk.floppies[3] == latest[3]

  shack.desk.floppies[1] = latest[1]
  shack.rebuild_on(each(backups[0], shack.desk.floppies[0]), ["D1", "D2", "D3"])
  expect shack.describe("LOG", log) == "{log.size} good"
  shack.apply([:append("LOG", "73")])
  expect shack.describe("LOG", concat([log, "73"])) == "{log.size + 2} good"
}

test "a batch that was left out stays out, even if the disk that it missed is no longer listed" {
  var shack = Shack.new(100_000, disks: 4)
  for _ in 0..5 { shack.apply([:append("EMPTY", "")]) }
  shack.give_up_at(1, (edit it) => it.apply([
    :write("LOG", 40_000, "x"),
    :write("LOG", 70_000, "x"),
  ]))
  shack.rebuild_on_blank(["D1", "D2", "D3"])
  shack.append(64)
  shack.rebuild_on_blank(["D2", "D3"])
  expect shack.log() == "32768 lost, 67296 good"
}

test "a batch that's left out blocks a disk that it reached, until a rebuild lists that" {
  var shack = Shack.new(100_000, disks: 4)
  changes: List<Change> = [
    :write("LOG", 40_000, "x"),
    :write("LOG", 70_000, "x"),
    :append("LOG", "x"),
  ]
  shack.give_up_at(1, (edit it) => it.apply(changes))
  shack.rebuild_on_blank(["D1", "D2"])
  expect shack.append(64) fails DiskError { reason: :newer, .. }

  shack.rebuild_on_blank(["D1", "D2", "D3"])
  shack.append(64)
  expect shack.log() == "32768 lost, 67296 good"
}

test "the first of two failed batches blocks a disk that only it reached, until that's listed" {
  var shack = Shack.new(100_000, disks: 4)
  changes: List<Change> = [
    :write("LOG", 40_000, "x"),
    :write("LOG", 70_000, "x"),
    :append("LOG", "x"),
  ]
  shack.give_up_at(0, (edit it) => it.apply(changes[..1]))
  shack.give_up_at(2, (edit it) => it.apply(changes))
  shack.rebuild_on_blank(["D2", "D3"])
  expect shack.log() == "32768 lost, 32768 newer, 34464 good"

  shack.rebuild_on_blank(["D1", "D2", "D3"])
  expect shack.log() == "32768 lost, 67232 good"
}

// Returns the set after a rebuild has brought back a batch that never reached D1, which is still
// mislaid. Also returns the copy of D0, as it was before the rebuild.
fn rebuilt_without_d1() -> (Shack, Floppy) {
  var shack = Shack.new(70_000)
  backup = shack.desk.floppies[0]
  shack.give_up_at(1, (edit it) => it.change_d2_and_d1())
  shack.desk.floppies[1].sticker = "lost"
  shack.rebuild_on(backup, ["D2"])
  shack.maybe_reopen()
  (shack, backup)
}

// The batch is refused, naming this disk, and no disk is asked for or touched.
fn Shack.expect_stopped(edit self, label: Str, changes: [Change] = [:append("LOG", "73")]) {
  @desk.clear_history()
  transfers = @desk.transfers
  @apply(changes) catch Refusal(refusal) {
    expect refusal == :unconfirmed_disk(named(label)) and "{refusal}".contains(label)
    expect @desk.requests == [] and @desk.rejections == [] and @desk.transfers == transfers
    return
  }

  panic("the batch wasn't refused")
}

test "changes are refused until a rebuild lists the disk that the last batch may have missed" {
  var (shack, backup) = rebuilt_without_d1()
  expect shack.log() == "32768 good, 32768 unavailable, 4528 good"
  shack.expect_stopped("D1")

  // Neither finding the disk nor rebuilding without it is enough.
  shack.desk.floppies[1].sticker = "D1"
  shack.expect_stopped("D1")
  shack.rebuild_on(shack.desk.floppies[0], ["D2"])
  shack.expect_stopped("D1")

  shack.rebuild_on(each(backup, shack.desk.floppies[0]), each(["D1", "D2"], ["D2", "D1"]))
  shack.maybe_reopen()
  expect shack.log() == "70000 good"
  shack.append(64)
  expect shack.log() == "70064 good"
}

test "retiring that disk lets changes go on, and a rebuild from it alone gets its files out" {
  var (shack, _) = rebuilt_without_d1()
  shack.expect_stopped("D1")
  shack.retire("D1")
  shack.maybe_reopen()
  shack.append(64)
  shack.desk.floppies[1].sticker = "D1"
  expect shack.log() == "32768 good, 32768 outdated, 4592 good"

  before = copy shack.desk.floppies
  shack.desk.floppies.push(Floppy.blank("D0", 64))
  shack.rebuild(["D1"])
  expect shack.desk.floppies[..3] == before
  expect shack.log() == "32768 lost, 32768 good, 4464 newer"
}

test "a finished batch stops changes too, unless a listed disk was visited after the others" {
  var shack = Shack.new(70_000)
  log = changed_log() + pattern(70_128)[70_064..]
  backup = shack.desk.floppies[0]
  shack.desk.clear_history()
  shack.change_d2_and_d1()
  expect shack.desk.requests == ["D2", "D1", "D0"]

  listed = each("D1", "D2")
  shack.rebuild_on(backup, [listed])
  shack.maybe_reopen()
  if listed == "D2" {
    shack.expect_stopped("D1")
    shack.rebuild_on(backup, ["D1", "D2"])
  }

  expect shack.describe("LOG", log) == "70064 good"
  shack.append(64)
  expect shack.describe("LOG", log) == "70128 good"
}

test "while changes of every kind are refused, a disk can be added or retired" {
  var (shack, _) = rebuilt_without_d1()
  expect shack.disks() == "D0 0K, D1 0K, D2 24K"
  shack.add_blank("D3")
  shack.retire("D2")
  shack.maybe_reopen()
  expect shack.disks() == "D0 0K, D1 0K, D2 0K, D3 32K"

  changes: List<Change> = [
    :write("LOG", 0, "x"),
    :append("NEW", ""),
    :shorten("LOG", 1),
    :remove("LOG"),
  ]
  for change in changes { shack.expect_stopped("D1", [change]) }
  shack.expect_stopped("D1", [])
}

test "a disk that was retired before the rebuild has to be retired again" {
  var shack = Shack.new(70_000)
  shack.retire("D1")
  shack.give_up_at(1, (edit it) => it.change_d2_and_d1())
  shack.rebuild_on_blank(["D2"])
  shack.maybe_reopen()
  shack.expect_stopped("D1")
  shack.retire("D1")
  shack.append(64)
}

test "a listed disk that the others show to be an old copy stops changes as an unlisted one does" {
  var shack = Shack.new(70_000)
  backup = shack.desk.floppies[1]
  shack.apply([:write("LOG", 40_000, pattern(40_001)[40_000..])])
  shack.give_up_at(1, (edit it) => it.change_d2_and_d1())
  current = replace(edit shack.desk.floppies[1], backup)
  shack.rebuild_on_blank(["D1", "D2"])
  shack.expect_stopped("D1")

  shack.desk.floppies[1] = current
  shack.rebuild_on_blank(["D1", "D2"])
  shack.append(64)
  expect shack.log() == "32768 lost, 37296 good"
}

test "an unlisted disk where a later try erased a failed batch is outdated, until it's listed" {
  var shack = Shack.new(70_000)
  backup = shack.desk.floppies[0]
  shack.give_up_at(0, (edit it) => it.change_d2_and_d1())
  shack.desk.floppies[2].bad_blocks = blocks_between(17, 63)
  expect shack.append(64) fails DiskError { reason: :drive_error, .. }
  shack.desk.floppies[2].bad_blocks = []

  shack.rebuild_on(backup, ["D1"])
  expect shack.describe("LOG", changed_log()) == "65536 good, 4528 outdated"
  shack.apply([])

  shack.rebuild_on(each(backup, shack.desk.floppies[0]), ["D1", "D2"])
  expect shack.log() == "70000 good"
  shack.append(64)
  expect shack.log() == "70064 good"
}

test "the batch that's left out is refused on an unlisted disk, even by a copy that has its mark" {
  var shack = Shack.new(70_000), backup = copy shack.desk.floppies[0]
  changes: List<Change> = [:write("LOG", 0, "x"), :write("LOG", 40_000, "x"), :append("LOG", "x")]
  shack.give_up_at(0, (edit it) => it.apply(changes))

  // That's the same as a copy from the middle of a batch that then finished.
  if each(false, true) { backup = shack.desk.floppies[0] }
  unlisted = shack.desk.floppies[1]
  shack.rebuild_on(backup, ["D2"])
  expect shack.apply([:write("LOG", 40_000, "x")]) fails DiskError { reason: :newer, .. }
  expect shack.desk.floppies[1] == unlisted

  shack.append(64)
  shack.rebuild_on(shack.desk.floppies[0], ["D1", "D2"])
  expect shack.log() == "70064 good"
}

test "an unlisted disk isn't blocked by a batch that failed before the copy's last one" {
  var shack = Shack.new(70_000)
  shack.give_up_at(0, (edit it) => it.apply([:write("LOG", 40_000, "x")]))
  shack.append(64)
  backup = shack.desk.floppies[0]
  shack.change_d2_and_d0_or_give_up()
  shack.rebuild_on(backup, ["D2"])
  expect shack.log() == "70064 good"
}

test "a copy that refuses changes goes on doing so, unless that disk is listed" {
  var shack = Shack.new(70_000)
  shack.rebuild_on(shack.desk.floppies[0], ["D2"])
  backup = shack.desk.floppies[0]
  shack.retire("D1")
  shack.change_d2_and_d0_or_give_up()

  shack.rebuild_on(backup, ["D2"])
  expect shack.append(64) fails Refusal.unconfirmed_disk(_)
  shack.rebuild_on(backup, ["D1", "D2"])
  shack.append(64)
  expect shack.log() == "70064 good"
}

// Rewrites a byte of some piece on this disk, if it has any.
fn Shack.write_to(edit self, disk: Size) {
  @desk.insert(0)
  catalog = with Drive, Operator = edit @desk { index.load(named("D0"), none) }
  run = catalog.pieces.runs().first_where(run => run.disk == disk) else return
  file = catalog.files[run.file] else panic("each piece is a file's")
  @apply([:write(file.name.text(), Int(run.first) * 8192, [1])])
}

// Tells a story, and after each batch rebuilds a copy of the box from some of its disks, or from
// old copies of them. `check` gets the rebuilt set, the floppies that were listed, and the batch
// that a blank floppy would get.
fn try_partial_rebuilds(
  seed: u32,
  check: fn(Story, Shack, [Floppy], Size) fails Refusal | DiskError,
) {
  var story = Story.new(), rng = random.new(seed)
  var boxes: List<List<Floppy>> = [story.shack.desk.floppies]
  for _ in 0..30 {
    story.try_batch(edit rng)
    boxes.push(story.shack.desk.floppies)
    earlier = rng.choice(boxes.last_items(3)) else panic("there's a box")

    var shack = story.shack.duplicate()
    listed = rng.sample(labels, 1 + rng.below(3))
    for disk in 1..4 {
      if rng.chance(0.2) { shack.desk.floppies[disk] = earlier[disk] }
    }

    onto = Replacement.all[rng.below(2)]
    shack.replace_index(if onto is :blank { Floppy.blank("D0", 56) } else { earlier[0] })
    shack.rebuild(listed.map(label => label[..]), onto) catch DiskError(error) {
      expect error.reason is :no_batch | :other_pieces
      continue
    }

    var on_blank = shack.duplicate()
    on_blank.rebuild_on_blank(listed.map(label => label[..]))

    // The true disks then turn up.
    seen = shack.desk.floppies.filter(floppy => listed.has(floppy.sticker))
    for disk in 1..4 { shack.desk.floppies[disk] = story.shack.desk.floppies[disk] }
    check(story, shack, seen, batch_shown(on_blank))
  }
}

test "after a rebuild, no batch writes over a later one on a floppy that it didn't see" (
  seed: u32,
) {
  set_time_limit(120s)
  try_partial_rebuilds(seed, (story, rebuilt, seen, _) => {
    for disk in 1..4 {
      floppy = rebuilt.desk.floppies[disk]
      is_later = story.batches_on(floppy).any(number => number > batch_shown(rebuilt))
      if seen.has(floppy) or not is_later { continue }

      // Retiring ends any refusal of all changes, and a disk's own pieces can still be rewritten.
      var shack = rebuilt.duplicate()
      for label in labels { shack.retire(label) }

      // The third try would erase what the catalog takes for two unfinished batches.
      for _ in 0..3 {
        shack.write_to(disk) catch error { expect error is DiskError { reason: :newer, .. } }
      }

      expect shack.desk.floppies[disk] == floppy
    }
  })
}

test "after a rebuild, changes go ahead just if the last batch is seen to have reached each disk" (
  seed: u32,
) {
  set_time_limit(120s)
  try_partial_rebuilds(seed, (story, rebuilt, seen, on_blank) => {
    number = batch_shown(rebuilt)
    batch = story.batches[number]

    // A batch takes the disks in the reverse order of their labels. A copy that leaves the last one
    // out knows that its own finished.
    in_doubt = labels.filter(label => {
      number == on_blank
        and batch.disks.has(label)
        and not seen.any(floppy => floppy.sticker <= label and story.batches_on(floppy).has(number))
    })

    // Each refusal names one more of them, which is then retired.
    var shack = rebuilt.duplicate(), retired = List<Text>()
    loop {
      shack.apply([:append("NEW", "")]) catch Refusal(refusal) {
        label = in_doubt.first_where(label => "{refusal}".contains(label)) else panic("{refusal}")
        expect not retired.has(label)
        retired.push(label)
        shack.retire(label)
        continue
      }

      break
    }

    expect batch.disks.all(label => label == "D0" or batch.reached.has(label) or retired.has(label))
    expect retired.sorted() == in_doubt
  })
}
