// Compares rebuilds with a plain account of which batches finished or failed, and where they wrote.

import random
import ../drive { DiskError, Reason }
import ../floppyset { MissingPiece, Read }
import ../simulator { Floppy }
import ./shack { Shack }
import ./story { Backup, Story, batch_shown, labels }

// Returns the batches that a rebuild may bring back, and whether it may find none.
fn Story.allowed_on_blank(self, listed: [Text]) -> (List<Int>, Bool) {
  var numbers = List<Int>()
  for number, batch in reverse @batches {
    if not batch.disks.any(label => listed.has(label)) { continue }
    numbers.push(number)
    if batch.is_finished { return (numbers, false) }
  }

  (numbers, true)
}

// Rebuilds on a copy of the box, and returns that if it succeeds.
fn Story.rebuilt_on(self, listed: [Text], backup: Backup?) -> Shack? {
  var shack = @shack.duplicate()
  target = backup?.floppy else Floppy.blank("D0", 56)
  shack.replace_index(target)
  shack.rebuild(
    listed.map(label => label[..]),
    if backup is none { :blank } else { :old_copy },
  ) catch DiskError(error) {
    expect shack.desk.floppies == [target] + @shack.desk.floppies[1..]
    expect error.reason == if backup is none { Reason.no_batch } else { :other_pieces }
    return none
  }

  asked = shack.desk.requests
  expect asked.starts_with(listed) and asked.size <= listed.size + 2 and asked.last() == "D0"
  expect shack.desk.floppies[1..] == @shack.desk.floppies[1..]
  shack
}

// Rebuilds on a blank floppy, which shows which batch would come back, and then on any copy.
fn Story.try_rebuild(self, listed: [Text], backup: Backup?) -> Shack? {
  on_blank = try @try_blank(listed)
  if backup is some(own) { @try_copy(listed, own, batch_shown(on_blank)) } else { on_blank }
}

fn Story.try_blank(self, listed: [Text]) -> Shack? {
  (numbers, may_find_none) = @allowed_on_blank(listed)
  var shack = @rebuilt_on(listed, none) else {
    expect may_find_none
    return none
  }

  expect numbers.has(batch_shown(shack))
  @check_files(edit shack, listed, :blank)
  shack
}

// `last` is the batch that came back on a blank floppy.
fn Story.try_copy(self, listed: [Text], backup: Backup, last: Size) -> Shack? {
  rebuilt = @rebuilt_on(listed, backup)
  expect @allowed_on_copy(listed, backup.number, last).has(rebuilt.map(shack => batch_shown(shack)))

  var shack = try rebuilt
  @check_files(
    edit shack,
    listed,
    if batch_shown(shack) == last { :copy_kept_batch } else { :copy_left_batch_out },
  )
  shack
}

// Returns the batches that may come back on a copy which shows its own batch. None stands for the
// copy's being rejected.
fn Story.allowed_on_copy(self, listed: [Text], own: Size, last: Size) -> List<Size?> {
  (copied, batch) = (@batches[own], @batches[last])
  if copied.index_write == batch.index_write { return [last] }
  if not batch.disks.has("D0") { return [none] }

  if batch.writers.difference(copied.writers).keys() != [last] {
    // It has missed more, unless an earlier rebuild had dropped that before the copy was made.
    is_after_going_back = @has_gone_back and own > last and not copied.writers.has(last)
    return if is_after_going_back { [own, none] } else { [none] }
  }

  if listed.any(disk => batch.disks.has(disk) and @lacks_directory(disk, own)) { return [none] }
  if @may_seem_to_miss_more(listed, own, last) { [own, none] } else { [own] }
}

// Whether a disk no longer has the directory that it had after this batch.
fn Story.lacks_directory(self, disk: Str, number: Size) -> Bool {
  author = @batches[number].writers.keys().filter(n => @batches[n].disks.has(disk)).max()
  author is some(n) and not @batches_on(@floppy(disk)).has(n)
}

// A copy that missed only the last batch can't always show it. A later batch's record may suggest
// that it missed more, or it may have pieces from a batch that a rebuild has since dropped.
fn Story.may_seem_to_miss_more(self, listed: [Text], own: Size, last: Size) -> Bool {
  @batches[last + 1..].any(next => next.reached.any(disk => listed.has(disk)))
    or (@has_been_rebuilt and not @batches[last].writers.has_all(@batches[own].writers))
}

// Whether a finished batch freed the blocks of this one's record, and another then needed that
// disk. A rebuild can't find this batch again after that, as with any damaged record.
fn Story.may_lack_record(self, number: Size) -> Bool {
  later = @batches[number + 1..]
  freed = later.find_where(batch => batch.is_finished and batch.disks.any(disk => labels.has(disk)))
    else return false
  later[freed + 1..].any(next => next.disks.any(disk => later[freed].disks.has(disk)))
}

// What the new index disk was, and what became of the last batch on a copy.
type Basis = blank | copy_kept_batch | copy_left_batch_out

// The set has just the files of the batch that it shows. No byte is wrong, and none is missing
// without a cause.
fn Story.check_files(self, edit shack: Shack, listed: [Text], basis: Basis) {
  number = batch_shown(shack)
  files = @batches[number].files
  expect shack.files().size == files.size

  for name, bytes in files {
    expect shack.set.size_of(name) == bytes.size
    shack.read_batch([Read { name, offset: 0, size: bytes.size }], part => {
      match part.content {
        :bytes(found) => expect bytes[part.at..].starts_with(found)
        :empty(size) => expect bytes[part.at..][..size].all(byte => byte == 0)
        :missing(_, piece) => expect @may_be_missing(piece, number, listed, basis)
      }
    })
  }
}

// Whether there's a cause for this piece to be missing, in a set that came back after this batch.
fn Story.may_be_missing(
  self,
  piece: MissingPiece,
  number: Size,
  listed: [Text],
  basis: Basis,
) -> Bool {
  disk = piece.disk.text()
  if piece.reason is :damaged and @may_have_reused_blocks(number) { return true }
  if disk == "D0" {
    return piece.reason is :lost and (basis is :blank or @has_lost_pieces)
  }

  if @has_rivals and piece.reason is :newer | :outdated | :damaged { return true }
  if listed.has(disk) { return false }

  // A copy that leaves the last batch out may not know that an unfinished one was earlier.
  is_blocked = basis is :copy_left_batch_out
    and piece.reason is :newer
    and @batches_on(@floppy(disk)).any(n => not @batches[n].is_finished)
  is_blocked or @may_be_out_of_step(disk, number)
}

// A later batch that's been dropped may have freed this one's blocks, which another then wrote to.
fn Story.may_have_reused_blocks(self, number: Size) -> Bool {
  @has_gone_back or @batches[number + 1..].any(next => next.is_finished)
}

// An unlisted disk may never have had this batch, or may have had a later one.
fn Story.may_be_out_of_step(self, disk: Str, number: Size) -> Bool {
  not @batches[number].is_finished or @batches[number + 1..].any(next => next.disks.has(disk))
}

test "a rebuild brings back one whole batch, and the last finished one is never left out" (
  seed: u32,
) {
  set_time_limit(120s)
  var story = Story.new(), rng = random.new(seed)
  for _ in 0..30 {
    story.try_batch(edit rng)
    if rng.chance(0.4) {
      story.backups.push(Backup {
        floppy: story.shack.desk.floppies[0],
        number: batch_shown(story.shack),
      })
    }

    listed = rng.sample(labels, if rng.chance(0.6) { 3 } else { 1 + rng.below(2) })
    backup = if rng.chance(0.5) { rng.choice(story.backups.last_items(3)) } else { none }
    rebuilt = story.try_rebuild(listed, backup) else continue

    // Now and then, the story goes on with the rebuilt set.
    number = batch_shown(rebuilt)
    if listed.size == 3 and rng.chance(0.2) and not story.may_lack_record(number) {
      if story.batches[number + 1..].any(batch => batch.is_finished) { story.has_gone_back = true }
      if backup is none { story.has_lost_pieces = true }
      story.batches[number].is_finished = true
      for edit later in story.batches[number + 1..] { later.is_finished = false }
      story.has_been_rebuilt = true
      story.shack = rebuilt
    }
  }
}

test "a rebuild never mixes two index disks, and the order of the list makes no difference" (
  seed: u32,
) {
  set_time_limit(120s)
  var story = Story.new(), rng = random.new(seed)
  for _ in 0..=rng.below(8) { story.try_batch(edit rng) }
  var other_index = copy story.shack.desk.floppies[0]
  story.has_rivals = true
  for _ in 0..8 {
    if rng.chance(0.5) {
      swap(edit story.shack.desk.floppies[0], edit other_index)
      story.shack.reopen()
    }

    story.try_batch(edit rng)
    var shown = Set<Int?>()
    for listed in [copy labels, labels.reversed(), rng.sample(labels, 3)] {
      var shack = story.shack.duplicate()
      shack.rebuild_on_blank(listed.map(label => label[..])) catch DiskError(error) {
        expect error.reason is :no_batch and story.allowed_on_blank(labels).1
        shown.add(none)
        continue
      }

      shown.add(batch_shown(shack))
      story.check_files(edit shack, listed, :blank)
    }

    expect shown.size == 1
  }
}
