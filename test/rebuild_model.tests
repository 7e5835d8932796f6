// Compares rebuilds with the ticket's rules, after random batches that finish or fail.

import random { Rng }
import ../drive { DiskError, Drive, Operator, Reason }
import ../floppyset { Change, Read, Refusal, Replacement }
import ../index
import ../plan
import ../simulator { Floppy }
import ./helpers { FlakyDrive, Remains, headers_on, named, pattern }
import ./plain { Model, after, random_change }
import ./shack { Shack }

const labels: List<Text> = ["D1", "D2", "D3"]

// Each batch replaces an empty file with one that's named for it, so a set says which it's after.
// `disks` are those that it writes to, and `index_write` is the last to write pieces to D0.
// `reached` are those where it saved a directory. `writers` are the batches whose pieces a set has
// had, if it's after this one.
data Batch {
  files: Model,
  disks: List<Text>,
  reached: List<Text> = [],
  index_write: Int,
  writers: Set<Int> = Set(),
  is_finished: Bool,
}

// A copy of D0, and the batch that it shows.
data Backup { floppy: Floppy, number: Size }

data Story {
  shack: Shack,
  batches: List<Batch>,
  backups: List<Backup> = [],

  // The number of the batch that wrote each directory, by its header.
  authors: Map<List<u8>, Int> = Map(),
  has_been_rebuilt: Bool = false,
  has_lost_pieces: Bool = false,
  has_gone_back: Bool = false,
  has_rivals: Bool = false,
}

fn Story.new() -> Story {
  var shack = Shack.new(0, disks: 4, blocks: 56)
  shack.apply([:append("#0", "")])
  first = Batch { files: Map.of_pairs([("#0", [])]), disks: [], index_write: 0, is_finished: true }
  Story { shack, batches: [first] }
}

fn batch_shown(shack: Shack) -> Size {
  var numbers = List<Int>()
  shack.set.each_file((name, _) => {
    if name.text().strip_prefix("#")?.to_int() is some(number) { numbers.push(number) }
  })

  [number] = numbers else panic("a set is after just one batch")
  number
}

// The batches that have a directory on a floppy.
fn Story.batches_on(self, floppy: Floppy) -> List<Int> {
  headers_on(floppy).map(header => @authors[header])
}

fn Story.try_batch(edit self, edit rng: Rng) {
  shown = batch_shown(@shack)
  (was, number) = (@batches[shown], @batches.size)
  (data, old_name, new_name) = (pattern(32 * 1024), "#{shown}", "#{number}")
  var changes: List<Change> = [:remove(old_name), :append(new_name, "")]
  for _ in 0..=rng.below(3) { changes.push(random_change(edit rng, data, was.files)) }

  // A rehearsal with no trouble shows that nothing blocks the batch.
  var rehearsal = @shack.duplicate()
  var draft = with Drive, Operator = edit rehearsal.desk { index.load(named("D0"), none) }
  rehearsal.apply(changes) catch error {
    if error is Refusal(_) { return }
    expect error is DiskError { reason: :too_many_rewrites | :lost | :damaged, .. }
      or (@has_rivals and error is DiskError { reason: :newer, .. })
  }

  var disks = List<Text>()
  plan.run(edit draft, changes, write => { _ = disks.push_unique("D{write.disk}") })
  files = after(was.files, changes) else panic("it wasn't refused")
  @apply_with_trouble(edit rng, changes)
  for floppy in @shack.desk.floppies {
    for header in headers_on(floppy) { _ = @authors.get_or_insert(header, number) }
  }

  reached = @shack.desk.floppies.filter(floppy => @batches_on(floppy).has(number))
  @batches.push(Batch {
    files,
    disks,
    reached: reached.map(floppy => floppy.sticker),
    index_write: if disks.has("D0") { number } else { was.index_write },
    writers: if disks.is_empty() { was.writers } else { was.writers.union(Set.of([number])) },
    is_finished: batch_shown(@shack) == number,
  })
}

fn Story.apply_with_trouble(edit self, edit rng: Rng, changes: [Change]) {
  @shack.flaky = FlakyDrive { remains: Remains.all[rng.below(3)] }
  (mislaid, start) = (rng.below(4), rng.below(90))
  @shack.desk.insert(0)
  match rng.below(6) {
    0 => @shack.desk.plan(:power_cut, after: start)
    1 => @shack.flaky.failing = List.filled_by(1 + rng.below(20), n => start + n)
    2 | 3 => @shack.desk.floppies[mislaid].sticker = "lost"
    else => {}
  }

  @shack.apply(changes) catch DiskError(_) {}
  @shack.desk.floppies[mislaid].sticker = "D{mislaid}"
  @shack.restart()
  @shack.reopen()
}

// Returns the batches that a rebuild may bring back, and whether it may find none.
fn Story.allowed(self, listed: [Text]) -> (List<Int>, Bool) {
  var numbers = List<Int>()
  for number, batch in reverse @batches {
    if not batch.disks.any(label => listed.has(label)) { continue }
    numbers.push(number)
    if batch.is_finished { return (numbers, false) }
  }

  (numbers, true)
}

// Rebuilds on a copy of the box, and returns that if it succeeds.
fn Story.rebuilt_on(self, listed: [Text], backup: Backup?) -> Shack? {
  var shack = @shack.duplicate()
  target = backup?.floppy else Floppy.blank("D0", 56)
  shack.replace_index(target)
  shack.rebuild(
    listed.map(label => label[..]),
    if backup is none { :blank } else { :old_copy },
  ) catch DiskError(error) {
    expect shack.desk.floppies == [target] + @shack.desk.floppies[1..]
    expect error.reason == if backup is none { Reason.no_batch } else { :other_pieces }
    return none
  }

  asked = shack.desk.requests
  expect asked.starts_with(listed) and asked.size <= listed.size + 2 and asked.last() == "D0"
  expect shack.desk.floppies[1..] == @shack.desk.floppies[1..]
  shack
}

// Rebuilds on a blank floppy, which shows which batch would come back, and then on any copy.
fn Story.try_rebuild(self, listed: [Text], backup: Backup?) -> Shack? {
  (numbers, may_find_none) = @allowed(listed)
  var on_blank = @rebuilt_on(listed, none) else {
    expect may_find_none
    return none
  }

  number = batch_shown(on_blank)
  expect numbers.has(number)
  @check_files(edit on_blank, number, listed, true)
  own_number = backup?.number else return on_blank
  (batch, own) = (@batches[number], @batches[own_number])
  var rebuilt = @rebuilt_on(listed, backup)
  shown = rebuilt.map(shack => batch_shown(shack))

  if own.index_write == batch.index_write {
    expect shown == number
  } else if batch.disks.has("D0") and batch.writers.difference(own.writers).keys() == [number] {
    // A later batch may show that the copy missed more, or have taken a directory that it needs.
    is_in_doubt = @batches[number + 1..].any(next => next.reached.any(disk => listed.has(disk)))
      or (@has_been_rebuilt and not batch.writers.has_all(own.writers))
    lacks_directory = @shack.desk.floppies.any(floppy => {
      needed = own.writers.keys().filter(n => @batches[n].disks.has(floppy.sticker)).max()
      listed.has(floppy.sticker)
        and batch.disks.has(floppy.sticker)
        and needed is some(n)
        and not @batches_on(floppy).has(n)
    })

    expect (shown == own_number and not lacks_directory)
      or (shown is none and (lacks_directory or is_in_doubt))
  } else {
    // A copy hasn't missed what an earlier rebuild had dropped before that copy was made.
    is_after_going_back = @has_gone_back
      and batch.disks.has("D0")
      and own_number > number
      and not own.writers.has(number)
    expect shown is none or (shown == own_number and is_after_going_back)
  }

  if edit rebuilt is some(shack) {
    @check_files(edit shack, batch_shown(shack), listed, @has_lost_pieces, shown != number)
  }

  rebuilt
}

// Whether a finished batch freed the blocks of this one's record, and another then needed that
// disk. A rebuild can't find this batch again after that, as with any damaged record.
fn Story.may_lack_record(self, number: Size) -> Bool {
  later = @batches[number + 1..]
  freed = later.find_where(batch => batch.is_finished and batch.disks.any(disk => labels.has(disk)))
    else return false
  later[freed + 1..].any(next => next.disks.any(disk => later[freed].disks.has(disk)))
}

fn Story.check_files(
  self,
  edit shack: Shack,
  number: Size,
  listed: [Text],
  may_be_lost: Bool,
  is_copys_own: Bool = false,
) {
  (batch, later) = (@batches[number], @batches[number + 1..])
  var count = 0
  shack.set.each_file((_, _) => { count += 1 })
  expect count == batch.files.size

  for name, bytes in batch.files {
    expect shack.set.size_of(name) == bytes.size
    with Drive, Operator = edit shack.desk {
      shack.set.read_batch([Read { name, offset: 0, size: bytes.size }], part => {
        match part.content {
          :bytes(found) => expect bytes[part.at..].starts_with(found)
          :empty(size) => expect bytes[part.at..][..size].all(byte => byte == 0)
          :missing(_, piece) => {
            disk = piece.disk.text()
            is_unknown = disk != "D0"
              and not listed.has(disk)
              and (not batch.is_finished or later.any(next => next.disks.has(disk)))

            // A copy that leaves the last batch out may not know that an unfinished one was
            // earlier.
            is_blocked = is_copys_own
              and not listed.has(disk)
              and @shack.desk.floppies.any(floppy => {
                floppy.sticker == disk and @batches_on(floppy).any(n => not @batches[n].is_finished)
              })

            // A batch that's been lost may have freed blocks, which another then wrote to.
            is_reused = @has_gone_back or later.any(next => next.is_finished)
            expect is_unknown
              or (piece.reason is :newer and disk != "D0" and is_blocked)
              or (piece.reason is :lost and disk == "D0" and may_be_lost)
              or (piece.reason is :damaged and is_reused)
              or (piece.reason is :newer | :outdated | :damaged and disk != "D0" and @has_rivals)
          }
        }
      })
    }
  }
}

test "a rebuild brings back one whole batch, and the last finished one is never left out" (
  seed: u32,
) {
  set_time_limit(120s)
  var story = Story.new(), rng = random.new(seed)
  for _ in 0..30 {
    story.try_batch(edit rng)
    if rng.chance(0.4) {
      story.backups.push(Backup {
        floppy: story.shack.desk.floppies[0],
        number: batch_shown(story.shack),
      })
    }

    listed = rng.sample(labels, if rng.chance(0.6) { 3 } else { 1 + rng.below(2) })
    backup = if rng.chance(0.5) { rng.choice(story.backups.last_items(3)) } else { none }
    rebuilt = story.try_rebuild(listed, backup) else continue

    // Now and then, the story goes on with the rebuilt set.
    number = batch_shown(rebuilt)
    if listed.size == 3 and rng.chance(0.2) and not story.may_lack_record(number) {
      if story.batches[number + 1..].any(batch => batch.is_finished) { story.has_gone_back = true }
      if backup is none { story.has_lost_pieces = true }
      story.batches[number].is_finished = true
      for edit later in story.batches[number + 1..] { later.is_finished = false }
      story.has_been_rebuilt = true
      story.shack = rebuilt
    }
  }
}

test "a rebuild never mixes two index disks, and the order of the list makes no difference" (
  seed: u32,
) {
  set_time_limit(120s)
  var story = Story.new(), rng = random.new(seed)
  for _ in 0..=rng.below(8) { story.try_batch(edit rng) }
  var other_index = copy story.shack.desk.floppies[0]
  story.has_rivals = true
  for _ in 0..8 {
    if rng.chance(0.5) {
      swap(edit story.shack.desk.floppies[0], edit other_index)
      story.shack.reopen()
    }

    story.try_batch(edit rng)
    var shown = Set<Int?>()
    for listed in [copy labels, labels.reversed(), rng.sample(labels, 3)] {
      var shack = story.shack.duplicate()
      shack.rebuild_on_blank(listed.map(label => label[..])) catch DiskError(error) {
        expect error.reason is :no_batch and story.allowed(labels).1
        shown.add(none)
        continue
      }

      shown.add(batch_shown(shack))
      story.check_files(edit shack, batch_shown(shack), listed, true)
    }

    expect shown.size == 1
  }
}

// Rewrites a byte of some piece on this disk, if it has any.
fn Shack.write_to(edit self, disk: Size) {
  @desk.insert(0)
  catalog = with Drive, Operator = edit @desk { index.load(named("D0"), none) }
  run = catalog.pieces.runs().first_where(run => run.disk == disk) else return
  file = catalog.files[run.file] else panic("each piece is a file's")
  @apply([:write(file.name.text(), Int(run.first) * 8192, [1])])
}

// Tells a story, and after each batch rebuilds a copy of the box from some of its disks, or from
// old copies of them. `check` gets the rebuilt set, the floppies that were listed, and the batch
// that a blank floppy would get.
fn try_partial_rebuilds(
  seed: u32,
  check: fn(Story, Shack, [Floppy], Size) fails Refusal | DiskError,
) {
  var story = Story.new(), rng = random.new(seed)
  var boxes: List<List<Floppy>> = [story.shack.desk.floppies]
  for _ in 0..30 {
    story.try_batch(edit rng)
    boxes.push(story.shack.desk.floppies)
    earlier = rng.choice(boxes.last_items(3)) else panic("there's a box")

    var shack = story.shack.duplicate()
    listed = rng.sample(labels, 1 + rng.below(3))
    for disk in 1..4 {
      if rng.chance(0.2) { shack.desk.floppies[disk] = earlier[disk] }
    }

    onto = Replacement.all[rng.below(2)]
    shack.replace_index(if onto is :blank { Floppy.blank("D0", 56) } else { earlier[0] })
    shack.rebuild(listed.map(label => label[..]), onto) catch DiskError(error) {
      expect error.reason is :no_batch | :other_pieces
      continue
    }

    var on_blank = shack.duplicate()
    on_blank.rebuild_on_blank(listed.map(label => label[..]))

    // The true disks then turn up.
    seen = shack.desk.floppies.filter(floppy => listed.has(floppy.sticker))
    for disk in 1..4 { shack.desk.floppies[disk] = story.shack.desk.floppies[disk] }
    check(story, shack, seen, batch_shown(on_blank))
  }
}

test "after a rebuild, no batch writes over a later one on a floppy that it didn't see" (
  seed: u32,
) {
  set_time_limit(120s)
  try_partial_rebuilds(seed, (story, rebuilt, seen, _) => {
    for disk in 1..4 {
      floppy = rebuilt.desk.floppies[disk]
      is_later = story.batches_on(floppy).any(number => number > batch_shown(rebuilt))
      if seen.has(floppy) or not is_later { continue }

      // Retiring ends any refusal of all changes, and a disk's own pieces can still be rewritten.
      var shack = rebuilt.duplicate()
      for label in labels { shack.retire(label) }

      // The third try would erase what the catalog takes for two unfinished batches.
      for _ in 0..3 {
        shack.write_to(disk) catch error { expect error is DiskError { reason: :newer, .. } }
      }

      expect shack.desk.floppies[disk] == floppy
    }
  })
}

test "after a rebuild, changes go ahead just if the last batch is seen to have reached each disk" (
  seed: u32,
) {
  set_time_limit(120s)
  try_partial_rebuilds(seed, (story, rebuilt, seen, on_blank) => {
    number = batch_shown(rebuilt)
    batch = story.batches[number]

    // A batch takes the disks in the reverse order of their labels. A copy that leaves the last one
    // out knows that its own finished.
    in_doubt = labels.filter(label => {
      number == on_blank
        and batch.disks.has(label)
        and not seen.any(floppy => floppy.sticker <= label and story.batches_on(floppy).has(number))
    })

    // Each refusal names one more of them, which is then retired.
    var shack = rebuilt.duplicate(), retired = List<Text>()
    loop {
      shack.apply([:append("NEW", "")]) catch Refusal(refusal) {
        label = in_doubt.first_where(label => "{refusal}".contains(label)) else panic("{refusal}")
        expect not retired.has(label)
        retired.push(label)
        shack.retire(label)
        continue
      }

      break
    }

    expect batch.disks.all(label => label == "D0" or batch.reached.has(label) or retired.has(label))
    expect retired.sorted() == in_doubt
  })
}
