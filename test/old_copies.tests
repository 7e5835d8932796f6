// What an old copy of the index disk may do, whatever was unfinished when it was made.

import crc
import random
import ../drive { Block, DiskError, Drive, Operator }
import ../floppyset { Change, MissingPiece }
import ../simulator { Desk, Floppy }
import ./helpers { headers_on, pattern }
import ./shack { Shack }
import ./trouble { at_each_transfer }

// LOG fills D0, and its last ten bytes are on D1.
const tail_at = 39_990

fn new_shack() -> Shack { Shack.new(tail_at + 10) }

fn Shack.read_tail(edit self) -> List<u8> { @read("LOG", tail_at, 10) }

fn Shack.write_tail(edit self, bytes: [u8]) { @apply([:write("LOG", tail_at, bytes)]) }

// The operator can't find this disk. If it's D0, the batch has written to D1 by then.
fn Shack.give_up_tail_at(edit self, disk: Size) {
  @give_up_at(disk, (edit it) => it.write_tail("unfinished"))
}

test "a copy that was made after a batch was given up doesn't take a later batch for that one" {
  var shack = new_shack()
  lost = each(0, 1)
  for _ in 0..each(1..=3) { shack.give_up_tail_at(lost) }
  backup = shack.desk.floppies[0]
  for _ in 0..each(0..=2) { shack.give_up_tail_at(lost) }

  // The second of these is the batch that was given up, tried again.
  text = each("0123456789", "unfinished")
  shack.write_tail(text)
  latest = copy shack.desk.floppies

  shack.open_from(backup)
  for _ in 0..4 {
    expect shack.read_tail() fails MissingPiece { reason: :newer, .. }
    expect shack.write_tail("stale") fails DiskError { reason: :newer, .. }
  }

  expect shack.desk.floppies[1..] == latest[1..]
  shack.open_from(latest[0])
  expect shack.read_tail() == text.bytes
}

// All packets of one length that end in their own CRC have the same CRC.
fn packet(call: Str) -> List<u8> { concat([call, crc.crc32(0, call).le_bytes()]) }

test "a copy doesn't take the batch that it missed for a similar one of its own" {
  (first, second) = (packet("PA3XYZ"), packet("JA7ABC"))
  pairs: List<(List<Change>, List<Change>)> = [
    ([:append("LOG", first)], [:append("LOG", second)]),
    ([:append("LOG", "aLOGb")], [:append("LOG", "a"), :append("LOG", "b")]),
  ]

  (missed, own) = pairs[each(0, 1)]
  var shack = new_shack()
  backup = shack.desk.floppies[0]
  shack.reboot(backup)
  shack.apply(missed)
  shack.reboot(backup)
  expect shack.apply(own) fails DiskError { reason: :newer, .. }

  // If it had the same mark, it would go back to D0 to withdraw it.
  expect shack.desk.requests == ["D1"]
}

// Switches the computer off and on, so that the drive counts its door's openings afresh.
fn Shack.reboot(edit self, index_disk: Floppy) {
  @desk = Desk.new(@desk.floppies)
  @open_from(index_disk)
}

test "a copy that has gone another way can't repeat the batch that it missed" {
  var shack = new_shack()
  backup = shack.desk.floppies[0]
  shack.reboot(backup)
  shack.apply([:append("A", "")])
  shack.write_tail("0123456789")

  shack.reboot(backup)
  shack.apply([:append("B", "")])
  expect shack.write_tail("0123456789") fails DiskError { reason: :newer, .. }
  expect shack.desk.requests == ["D1"]
}

test "a copy is refused the very batch that it missed, however often it tries" {
  var shack = new_shack()
  shack.apply([:append("LOG", pattern(40_000))])
  for _ in 0..each(0, 1) { shack.give_up_tail_at(0) }
  backup = shack.desk.floppies[0]
  shack.reboot(backup)

  // The batch writes to D1, or to D2 and then D1.
  both: List<Change> = [:write("LOG", tail_at, "0123456789"), :append("LOG", "x")]
  changes = both[..each(1, 2)]
  shack.apply(changes)

  // A repeat would pass over D1's first free block, and so leave another directory.
  shack.desk.floppies[1].bad_blocks = each(List<Block>(), [16])
  latest = copy shack.desk.floppies
  if each(true, false) { shack.reboot(backup) } else { shack.open_from(backup) }
  for _ in 0..4 {
    expect shack.apply(changes) fails DiskError { reason: :newer, .. }
    expect shack.read_tail() fails MissingPiece { reason: :newer, .. }
    expect shack.write_tail("stale") fails DiskError { reason: :newer, .. }
    shack.reboot(shack.desk.floppies[0])
  }

  expect shack.desk.floppies[1..] == latest[1..]
  shack.desk.floppies[1].bad_blocks = []
  shack.open_from(latest[0])
  expect shack.read_tail() == "0123456789".bytes
}

test "a repeat stays refused if the operator tried another floppy before giving up" {
  var shack = new_shack()
  stale = shack.desk.floppies[1]
  shack.write_tail("first")
  shack.desk.floppies.push(stale)
  backup = shack.desk.floppies[0]
  shack.reboot(backup)
  shack.write_tail("0123456789")

  shack.reboot(backup)
  expect shack.write_tail("0123456789") fails DiskError { reason: :outdated, .. }
  expect shack.desk.requests == ["D1", "D0"] and shack.desk.rejections == [:newer, :outdated]
  shack.desk.floppies.truncate(3)
  expect shack.read_tail() fails MissingPiece { reason: :newer, .. }
}

test "a refused repeat keeps the marks of what this copy's own batches have left" {
  var shack = new_shack()
  shack.apply([:append("LOG", pattern(40_000))])
  shack.give_up_tail_at(0)
  backups = copy shack.desk.floppies
  both: List<Change> = [:write("LOG", tail_at, "0123456789"), :append("LOG", "x")]
  shack.reboot(backups[0])
  shack.apply(both)

  // The repeat gets as far as D1, since it's given an old copy of D2.
  shack.desk.floppies[2] = backups[2]
  shack.reboot(backups[0])
  expect shack.apply(both) fails DiskError { reason: :newer, .. }
  expect shack.desk.requests == ["D2", "D1", "D0"]

  shack.desk.floppies[1] = backups[1]
  shack.apply(both)
  expect shack.read_tail() == "0123456789".bytes
}

test "a repeat at another count of the door does no harm, even if it's given up" {
  var shack = new_shack()
  backup = shack.desk.floppies[0]
  shack.open_from(backup)
  shack.write_tail("unfinished")
  latest = shack.desk.floppies[1]

  shack.open_from(backup)
  shack.give_up_tail_at(1)
  expect shack.write_tail("unfinished") fails DiskError { reason: :newer, .. }
  expect shack.desk.floppies[1] == latest
}

test "a disk gets an extra visit only after two unfinished batches in a row" {
  var shack = new_shack()
  unfinished = each(0..=2)
  for _ in 0..unfinished { shack.give_up_tail_at(each(0, 1)) }

  for round in 0..2 {
    shack.desk.insert(0)
    shack.desk.clear_history()
    shack.write_tail("0123456789")
    expected = if unfinished == 2 and round == 0 { "D1 D0 D1 D0" } else { "D1 D0" }
    expect shack.desk.requests.join(" ") == expected
    expect shack.read_tail() == "0123456789".bytes
  }
}

test "a set that's left open after a batch in doubt can't erase that batch as unfinished" {
  var shack = new_shack(), rehearsal = new_shack()
  shack.give_up_tail_at(1)
  rehearsal.give_up_tail_at(1)
  rehearsal.write_tail("0123456789")

  // By the last transfer, one copy of the catalog is whole.
  shack.desk.plan(:power_cut, after: rehearsal.desk.transfers - shack.desk.transfers - 1)
  expect shack.write_tail("0123456789") fails DiskError { reason: :in_doubt, .. }
  shack.desk.restart()
  expect shack.write_tail("x") fails DiskError { reason: :newer, .. }
  shack.open_from(shack.desk.floppies[0])
  expect shack.read_tail() == "0123456789".bytes
}

// A copy can't know whether a batch that it missed was finished, so any new directory counts.
test "after any power cuts, a copy may use a disk just if that hasn't changed since" (seed: u32) {
  set_time_limit(120s)
  var shack = new_shack(), rng = random.new(seed)
  var backups = List<(List<Floppy>, List<u8>)>()
  for round in 0..12 {
    shack.desk.plan(:power_cut, after: rng.below(60))
    shack.write_tail(round.zero_pad(10)) catch DiskError(error) {
      expect error.reason is :drive_error | :damaged | :in_doubt
    }

    shack.desk.restart()
    shack.open_from(shack.desk.floppies[0])
    tail = shack.read_tail()
    backups.push((shack.desk.floppies, tail))
  }

  latest = shack.read_tail()
  data_disk = shack.desk.floppies[1]
  for (backup, tail) in backups {
    shack.desk.floppies[1] = data_disk
    shack.open_from(backup[0])
    if headers_on(data_disk).all(header => headers_on(backup[1]).has(header)) {
      expect tail == latest and shack.read_tail() == latest
      shack.write_tail("x")
    } else {
      expect shack.read_tail() fails MissingPiece { reason: :newer, .. }
      for _ in 0..3 {
        expect shack.write_tail("x") fails DiskError { reason: :newer, .. }
      }

      expect shack.desk.floppies[1] == data_disk
    }
  }
}

test "what a batch left on a disk does no harm, however many later ones never get that far" {
  var shack = new_shack()
  shack.apply([:append("LOG", pattern(40_000))])
  for _ in 0..each(1..=2) { shack.give_up_tail_at(0) }

  // The batch reaches D2 before D1, unless D1 has to be cleared first.
  shack.desk.insert(0)
  shack.desk.floppies[2].sticker = "lost"
  both: List<Change> = [:write("LOG", tail_at, "0123456789"), :append("LOG", "x")]
  for _ in 0..each(1..=3) {
    expect shack.apply(both) fails DiskError { reason: :unavailable, .. }
  }

  expect shack.read_tail() == pattern(tail_at + 10)[tail_at..]
  shack.desk.floppies[2].sticker = "D2"
  shack.apply(both)
  expect shack.read_tail() == "0123456789".bytes and shack.desk.rejections == []
}

// Only a rebuild mends that.
test "an old copy can write to a disk that hasn't changed, which the true one then refuses" {
  var shack = new_shack()
  backup = shack.desk.floppies[0]
  shack.apply([:write("LOG", 0, "x")])
  latest = shack.desk.floppies[0]

  shack.open_from(backup)
  if each(true, false) { shack.write_tail("stale") } else { shack.give_up_tail_at(0) }
  shack.open_from(latest)
  expect shack.read_tail() fails MissingPiece { reason: :newer, .. }
}

test "a copy that has gone another way is refused, even if its records end in their own CRC" {
  var shack = new_shack(), rival = new_shack()
  shack.write_tail(packet("PA3XYZ"))
  rival.write_tail(packet("JA7ABC"))
  shack.desk.floppies[1] = rival.desk.floppies[1]
  expect shack.read_tail() fails MissingPiece { .. }
}

test "an old index disk doesn't take a new file's block for that of a removed one" {
  var shack = new_shack()
  shack.apply([:append("OLD", packet("PA3XYZ"))])
  backup = shack.desk.floppies[0]
  shack.apply([:remove("OLD")])

  // The new block is written where the old one was, and then the directory can't be saved.
  shack.desk.floppies[1].bad_blocks = [1]
  expect shack.apply([:append("NEW", packet("JA7ABC"))]) fails DiskError { .. }
  shack.desk.floppies[1].bad_blocks = []

  shack.open_from(backup)
  expect shack.read("OLD", 0, 10) fails MissingPiece { reason: :damaged, .. }
}

test "one failed read doesn't let an old index disk return old bytes" {
  var shack = new_shack()
  backup = shack.desk.floppies[0]
  shack.write_tail("0123456789")
  shack.open_from(backup)

  // The label is read twice, and then the first block of the newer directory.
  shack.desk.insert(1)
  shack.desk.plan(:glitch, after: 2)
  expect shack.read_tail() fails MissingPiece { reason: :newer, .. }
}

// Opens the set, reads from D0 and D1 and writes to D1. Returns what the user and the operator saw,
// or none if a write failed.
fn Shack.session(edit self) -> List<Text>? {
  var seen = List<Text>(), bytes = [u8(0); 10_000]
  @reopen()
  with Drive, Operator = edit @desk {
    earlier = Drive.write.calls.size
    @set.read("LOG", tail_at + 10 - bytes.size, edit bytes) catch error { seen.push("{error}") }
    @set.apply([:write("LOG", tail_at, "again")]) catch error { seen.push("{error}") }
    if Drive.write.calls[earlier..].any(call => call.result is some(:failed)) { return none }
  }

  seen + ["{crc.crc32(0, bytes)}"] + @desk.requests
}

test "a read that fails once makes no difference, whichever it is" {
  set_time_limit(120s)
  var shack = new_shack(), rehearsal = new_shack()
  backup = shack.desk.floppies[0]
  rehearsal.write_tail("0123456789")

  // The index disk is current, or old, or has a last batch in only one copy of its catalog.
  state = each("current", "old", "in doubt")
  if state == "in doubt" {
    shack.desk.plan(:power_cut, after: rehearsal.desk.transfers - shack.desk.transfers - 3)
  }

  shack.write_tail("0123456789") catch DiskError(error) { expect error.reason == :in_doubt }
  if state == "old" { shack.desk.floppies[0] = backup }

  var calm = shack.duplicate()
  expected = calm.session() else panic("nothing fails")
  _ = at_each_transfer(
    shack,
    :mishap(:glitch),
    (edit disturbed) => {
      if disturbed.session() is some(seen) {
        expect seen == expected and disturbed.desk.floppies == calm.desk.floppies
      }
    },
    (edit _, _) => {},
  )
}
