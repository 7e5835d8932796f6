// Makes random batches that finish or fail, and keeps a plain account of what each did.

import random { Rng }
import ../drive { DiskError, Drive, Operator }
import ../floppyset { Change, Refusal }
import ../index
import ../plan
import ../simulator { Floppy }
import ./helpers { FlakyDrive, Remains, headers_on, named, pattern }
import ./plain { Model, after, random_change }
import ./shack { Shack }

pub const labels: List<Text> = ["D1", "D2", "D3"]

// Each batch replaces an empty file with one that's named for it, so a set says which it's after.
// `disks` are those that it writes to, and `index_write` is the last to write pieces to D0.
// `reached` are those where it saved a directory. `writers` are the batches whose pieces a set has
// had, if it's after this one.
pub data Batch {
  files: Model,
  disks: List<Text>,
  reached: List<Text> = [],
  index_write: Int,
  writers: Set<Int> = Set(),
  is_finished: Bool,
}

// A copy of D0, and the batch that it shows.
pub data Backup { floppy: Floppy, number: Size }

pub data Story {
  shack: Shack,
  batches: List<Batch>,
  backups: List<Backup> = [],

  // The number of the batch that wrote each directory, by its header.
  authors: Map<List<u8>, Int> = Map(),

  // The story may go on from a rebuilt set. That may have been on a blank floppy, which loses
  // pieces, and it may have gone back past a finished batch.
  has_been_rebuilt: Bool = false,
  has_lost_pieces: Bool = false,
  has_gone_back: Bool = false,

  // Whether two index disks are in use.
  has_rivals: Bool = false,
}

pub fn Story.new() -> Story {
  var shack = Shack.new(0, disks: 4, blocks: 56)
  shack.apply([:append("#0", "")])
  first = Batch { files: Map.of_pairs([("#0", [])]), disks: [], index_write: 0, is_finished: true }
  Story { shack, batches: [first] }
}

pub fn batch_shown(shack: Shack) -> Size {
  var numbers = List<Int>()
  shack.set.each_file((name, _) => {
    if name.text().strip_prefix("#")?.to_int() is some(number) { numbers.push(number) }
  })

  [number] = numbers else panic("a set is after just one batch")
  number
}

pub fn Story.floppy(self, sticker: Str) -> Floppy {
  @shack.desk.floppies.first_where(floppy => floppy.sticker == sticker)
    else panic("it's in the box")
}

// The batches that have a directory on a floppy.
pub fn Story.batches_on(self, floppy: Floppy) -> List<Int> {
  headers_on(floppy).map(header => @authors[header])
}

pub fn Story.try_batch(edit self, edit rng: Rng) {
  shown = batch_shown(@shack)
  (was, number) = (@batches[shown], @batches.size)
  (data, old_name, new_name) = (pattern(32 * 1024), "#{shown}", "#{number}")
  var changes: List<Change> = [:remove(old_name), :append(new_name, "")]
  for _ in 0..=rng.below(3) { changes.push(random_change(edit rng, data, was.files)) }

  // A rehearsal with no trouble shows that nothing blocks the batch.
  var rehearsal = @shack.duplicate()
  var draft = with Drive, Operator = edit rehearsal.desk { index.load(named("D0"), none) }
  rehearsal.apply(changes) catch error {
    if error is Refusal(_) { return }
    expect error is DiskError { reason: :too_many_rewrites | :lost | :damaged, .. }
      or (@has_rivals and error is DiskError { reason: :newer, .. })
  }

  var disks = List<Text>()
  plan.run(edit draft, changes, write => { _ = disks.push_unique("D{write.disk}") })
  files = after(was.files, changes) else panic("it wasn't refused")
  @apply_with_trouble(edit rng, changes)
  for floppy in @shack.desk.floppies {
    for header in headers_on(floppy) { _ = @authors.get_or_insert(header, number) }
  }

  reached = @shack.desk.floppies.filter(floppy => @batches_on(floppy).has(number))
  @batches.push(Batch {
    files,
    disks,
    reached: reached.map(floppy => floppy.sticker),
    index_write: if disks.has("D0") { number } else { was.index_write },
    writers: if disks.is_empty() { was.writers } else { was.writers.union(Set.of([number])) },
    is_finished: batch_shown(@shack) == number,
  })
}

fn Story.apply_with_trouble(edit self, edit rng: Rng, changes: [Change]) {
  @shack.flaky = FlakyDrive { remains: Remains.all[rng.below(3)] }
  (mislaid, start) = (rng.below(4), rng.below(90))
  @shack.desk.insert(0)
  match rng.below(6) {
    0 => @shack.desk.plan(:power_cut, after: start)
    1 => @shack.flaky.failing = List.filled_by(1 + rng.below(20), n => start + n)
    2 | 3 => @shack.desk.floppies[mislaid].sticker = "lost"
    else => {}
  }

  @shack.apply(changes) catch DiskError(_) {}
  @shack.desk.floppies[mislaid].sticker = "D{mislaid}"
  @shack.restart()
  @shack.reopen()
}
