// Compares a set with a Map of plain lists, while the power or the drive fails and disks are
// swapped.

import crc
import random
import ../drive { DiskError, Reason }
import ../floppyset { Change, DiskSet, Read, Refusal }
import ../simulator { Mishap }
import ./helpers { FlakyDrive, Remains, pattern }
import ./plain { Model, Pieces, after, pieces_after, random_change }
import ./shack { Shack, foreign_floppy }
import ./trouble { at_each_transfer }

// Reads every file in one batch, and checks that each byte arrives just once.
fn Shack.contents(edit self) -> Model {
  var model = Model()
  @set.each_file((name, size) => { model[name.text()] = List.filled(size, u8(0xff)) })
  names = model.keys()
  reads =
    List.filled_by(names.size, n => Read { name: names[n], offset: 0, size: model[names[n]].size })
  @read_batch(reads, part => {
    bytes = match part.content {
      :bytes(found) => copy found
      :empty(size) => List.filled(size, u8(0))
      :missing(_, piece) => fail piece
    }

    edit range = model[names[part.read]][part.at..part.at + bytes.size]
    expect range.all(byte => byte == 0xff)
    range.copy_from(bytes)
  })

  model
}

// Counts the units of this size that a batch could touch, wherever its writes fall.
fn most_touched(changes: [Change], unit: Size) -> Int {
  changes.sum(change => match change {
    :write(_, _, bytes) | :append(_, bytes) => bytes.size.ceil_div(unit) + 1
    :remove(_) | :shorten(_, _) => 0
  })
}

fn room_in(set: DiskSet) -> Int {
  var pieces = 0
  set.each_disk((_, room) => { pieces += room / 8192 })
  pieces
}

// A write that passes a cut also rewrites the block which that cut is in.
fn most_rewritten(changes: [Change], shortened: Set<Text>) -> Int {
  most_touched(changes, 1024) + changes.count(change => {
    change is :write(name, _, _) | :append(name, _) and shortened.has(name)
  })
}

fn compare_with_plain_lists(seed: u32) {
  data = pattern(32 * 1024)
  var shack = Shack.new(0, disks: 5), model = Model(), rng = random.new(seed)
  var pieces = Pieces(), shortened = Set<Text>()
  for _ in 0..25 {
    var changes = List<Change>()
    for _ in 0..=rng.below(5) { changes.push(random_change(edit rng, data, model)) }
    for change in changes {
      if change is :shorten(name, _) { shortened.add(name) }
    }

    has_mishap = rng.chance(0.3)
    mishap: Mishap = if rng.chance(0.5) { :power_cut } else { :swap(rng.below(5)) }
    if has_mishap { shack.desk.plan(mishap, after: rng.below(80)) }

    wanted = after(model, changes)
    var allowed: List<Model?> = [wanted], has_failed = false
    shack.apply(changes) catch error {
      (allowed, has_failed) = ([some(model)], true)
      match error {
        Refusal(:no_such_file(_) | :past_the_end(_)) => expect wanted is none
        Refusal(:set_full) => expect pieces.size + most_touched(changes, 8192) > 20
        Refusal(other) => panic("{other}")
        DiskError { reason: :too_many_rewrites, .. } =>
          expect most_rewritten(changes, shortened) > 16
        DiskError { reason, .. } => {
          expect has_mishap
          if reason is :in_doubt { allowed = [some(model), wanted] }
        }
      }
    }

    shack.restart()
    if has_mishap { shack.reopen() }
    inserted = rng.below(5)
    shack.desk.insert(inserted)
    shack.desk.clear_history()
    found = shack.contents()
    expect allowed.has(found)

    // A batch that was in doubt may be there, even if it only changed the room.
    is_there = not has_failed
      or (allowed.size == 2 and (found != model or room_in(shack.set) != 20 - pieces.size))
    if is_there { pieces = pieces_after(pieces, model, changes) }

    model = found
    expect room_in(shack.set) == 20 - pieces.size
    expect Set.of(shack.desk.requests).size == shack.desk.requests.size
      and shack.desk.rejections == []
    expect not shack.desk.requests.has("D{inserted}")
  }
}

// This takes a seed and not a list of steps, since generated lists are too short to fill a disk.
test "a set agrees with plain lists, and each batch is all or nothing" (seed: u32) {
  set_time_limit(120s)
  compare_with_plain_lists(seed)
}

// Only about one seed in 60 comes to that, so a run may have none.
test "a set agrees with plain lists after a batch with too many rewrites" {
  compare_with_plain_lists(each(30, 94, 523))
}

// The files that a batch may leave, going by why it failed, if it did.
fn allowed_after(before: Model, changes: [Change], reason: Reason?) -> List<Model?> {
  match reason {
    none => [after(before, changes)]
    some(:in_doubt) => [after(before, changes), some(before)]
    some(_) => [some(before)]
  }
}

// Generated steps would seldom hit each moment of one large batch.
test "a batch is all or nothing, whenever the power or a transfer fails or the disk is swapped" {
  set_time_limit(120s)
  var start = Shack.new(0, disks: 4)
  start.desk.floppies.push(foreign_floppy(0))
  data = pattern(48 * 1024)
  start.apply([:append("a", data[..9000]), :append("b", data[..30_000]), :append("c", "73")])
  before = start.contents()

  changes: List<Change> = [
    :write("b", 500, data[1..25_000]),
    :remove("c"),
    :append("a", data[2..20_000]),
    :append("c", "88"),
  ]

  // The fifth floppy belongs to another set.
  mishap: Mishap = each(:power_cut, :swap(4), :glitch)
  transfers = at_each_transfer(
    start,
    :mishap(mishap),
    (edit shack) => shack.apply(changes),
    (edit shack, reason) => {
      expect shack.desk.floppies[4] == start.desk.floppies[4]
      shack.desk.insert(0)
      shack.reopen()
      found = shack.contents()
      expect allowed_after(before, changes, reason).has(found)

      // Whatever was left behind, the set still takes changes.
      shack.apply([:write("b", 29_000, "next")])
      expect some(shack.contents()) == after(found, [:write("b", 29_000, "next")])
    },
  )

  expect transfers > 90 and after(before, changes) != before
}

test "a batch is all or nothing, whenever a disk is swapped for its fresh backup" {
  set_time_limit(120s)
  var start = Shack.new(0, disks: 2)
  start.apply([:append("a", pattern(33 * 1024))])
  before = start.contents()

  // The backups come first in the box, so they're what the operator fetches.
  floppies = start.desk.floppies + start.desk.floppies
  start.desk.floppies = copy floppies
  changes: List<Change> = each(
    [Change.write("a", 0, "index disk")],
    [Change.append("a", "other disk")],
    [Change.write("a", 32 * 1024 - 4, "both disks")],
  )

  _ = at_each_transfer(
    start,
    :mishap(:swap(each(0..4))),
    (edit shack) => {
      shack.desk.insert(2)
      shack.apply(changes)
    },
    (edit shack, reason) => {
      // Only one of the two index disks may have changed, and that one has the whole set.
      changed = [0, 2].filter(position => shack.desk.floppies[position] != floppies[position])
      shack.desk.insert(changed.first() else 2)
      shack.reopen()
      expect allowed_after(before, changes, reason).has(shack.contents()) and changed.size <= 1
    },
  )
}

// Returns the position of the index disk that has been saved most often. A torn copy doesn't count.
fn Shack.newest_index(self) -> Size {
  position = @desk.floppies.find_max_by(floppy => {
    revisions = [9, 12].map(block => {
      bytes = floppy.bytes[block * 1024..][..3072]
      if bytes.load_le32(3068) == crc.crc32(0, bytes[..3068]) { bytes.load_le32(0) } else { 0 }
    })

    if floppy.sticker == "D0" { max(revisions[0], revisions[1]) } else { 0 }
  })

  position else panic("there's an index disk")
}

test "a backup whose catalog is torn isn't the newest index disk, whatever revision it shows" {
  var shack = Shack.new(0, disks: 1), torn = copy shack.desk.floppies[0]
  shack.apply([:append("a", "73")])
  torn.bytes[9 * 1024..][..512].copy_from(shack.desk.floppies[0].bytes[9 * 1024..][..512])
  shack.desk.floppies.insert(0, torn)
  expect shack.newest_index() == 1
}

test "backups of any age, anywhere in the box, do no harm to a set that's left open" (seed: u32) {
  set_time_limit(120s)
  data = pattern(32 * 1024)
  var shack = Shack.new(0, disks: 4), model = Model(), rng = random.new(seed)
  for _ in 0..20 {
    backup = shack.desk.floppies[
      if rng.chance(0.3) { shack.newest_index() } else { rng.below(shack.desk.floppies.size) }
    ]
    shack.desk.floppies.insert(rng.below(shack.desk.floppies.size + 1), backup)
    shack.desk.insert(rng.below(shack.desk.floppies.size))

    var changes = List<Change>()
    for _ in 0..=rng.below(3) { changes.push(random_change(edit rng, data, model)) }
    mishaps: List<Mishap> = [:power_cut, :glitch, :swap(rng.below(shack.desk.floppies.size))]
    shack.desk.plan(mishaps[rng.below(3)], after: rng.below(120))

    var allowed: List<Model?> = [after(model, changes)], is_in_doubt = false
    shack.apply(changes) catch error {
      is_in_doubt = error is DiskError { reason: :in_doubt, .. }
      allowed = if is_in_doubt { allowed + [some(model)] } else { [some(model)] }
    }

    shack.restart()
    if is_in_doubt {
      shack.desk.insert(shack.newest_index())
      shack.reopen()
    }

    model = shack.contents()
    expect allowed.has(model)
  }
}

test "a batch is all or nothing, whichever of its transfers fail, and whatever they leave" (
  seed: u32,
) {
  set_time_limit(120s)
  data = pattern(32 * 1024)
  var shack = Shack.new(0, disks: 5), model = Model(), rng = random.new(seed)
  for _ in 0..25 {
    var changes = List<Change>()
    for _ in 0..=rng.below(3) { changes.push(random_change(edit rng, data, model)) }

    // The drive has a few bad spells, most of which are short.
    shack.flaky = FlakyDrive { remains: Remains.all[rng.below(3)] }
    for _ in 0..=rng.below(4) {
      start = rng.below(80)
      for later in 0..=rng.below(if rng.chance(0.1) { 20 } else { 3 }) {
        shack.flaky.failing.push(start + later)
      }
    }

    var allowed: List<Model?> = [after(model, changes)]
    shack.apply(changes) catch error {
      is_in_doubt = error is DiskError { reason: :in_doubt, .. }
      allowed = if is_in_doubt { allowed + [some(model)] } else { [some(model)] }
    }

    shack.reopen()
    model = shack.contents()
    expect allowed.has(model)
  }
}
