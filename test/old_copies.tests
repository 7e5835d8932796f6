// What an old copy of the index disk may do, whatever was unfinished when it was made.

import crc
import random
import ../drive { Block, DiskError, Drive, Operator }
import ../floppyset { Change, DiskSet, MissingPiece }
import ./helpers { new_set, pattern }
import ../simulator { Desk, Floppy }

// LOG fills D0, and its last ten bytes are on D1.
const tail_at = 39_990

type Station { set: DiskSet, desk: Desk }

fn Station.new() -> Station {
  var (set, desk) = new_set(3)
  with Drive, Operator = edit desk { set.apply([:append("LOG", pattern(tail_at + 10))]) }
  Station { set, desk }
}

fn Station.open_from(edit self, index_disk: Floppy) {
  @desk.floppies[0] = index_disk
  @desk.insert(0)
  @set = with Drive, Operator = edit @desk { DiskSet.open("D0") }
}

fn Station.read_tail(edit self) -> List<u8> {
  var bytes = List.filled(10, u8(0))
  with Drive, Operator = edit @desk { @set.read("LOG", tail_at, edit bytes) }
  bytes
}

fn Station.apply(edit self, changes: [Change]) {
  with Drive, Operator = edit @desk { @set.apply(changes) }
}

fn Station.write_tail(edit self, bytes: [u8]) { @apply([:write("LOG", tail_at, bytes)]) }

// The operator can't find this disk. If it's D0, the batch has written to D1 by then.
fn Station.give_up_at(edit self, disk: Size, bytes: [u8] = "unfinished") {
  @desk.insert(0)
  @desk.floppies[disk].sticker = "lost"
  expect @write_tail(bytes) fails DiskError { reason: :unavailable, .. }
  @desk.floppies[disk].sticker = "D{disk}"
}

test "a copy that was made after a batch was given up doesn't take a later batch for that one" {
  var station = Station.new()
  lost = each(0, 1)
  for _ in 0..each(1..=3) { station.give_up_at(lost) }
  backup = station.desk.floppies[0]
  for _ in 0..each(0..=2) { station.give_up_at(lost) }

  // The second of these is the batch that was given up, tried again.
  text = each("0123456789", "unfinished")
  station.write_tail(text)
  latest = copy station.desk.floppies

  station.open_from(backup)
  for _ in 0..4 {
    expect station.read_tail() fails MissingPiece { reason: :newer, .. }
    expect station.write_tail("stale") fails DiskError { reason: :newer, .. }
  }

  expect station.desk.floppies[1..] == latest[1..]
  station.open_from(latest[0])
  expect station.read_tail() == text.bytes
}

// All packets of one length that end in their own CRC have the same CRC.
fn packet(call: Str) -> List<u8> { concat([call, crc.crc32(0, call).le_bytes()]) }

test "a copy doesn't take the batch that it missed for a similar one of its own" {
  (first, second) = (packet("PA3XYZ"), packet("JA7ABC"))
  pairs: List<(List<Change>, List<Change>)> = [
    ([:append("LOG", first)], [:append("LOG", second)]),
    ([:append("LOG", "aLOGb")], [:append("LOG", "a"), :append("LOG", "b")]),
  ]

  (missed, own) = pairs[each(0, 1)]
  var station = Station.new()
  backup = station.desk.floppies[0]
  station.reboot(backup)
  station.apply(missed)
  station.reboot(backup)
  expect station.apply(own) fails DiskError { reason: :newer, .. }

  // If it had the same mark, it would go back to D0 to withdraw it.
  expect station.desk.requests == ["D1"]
}

// Switches the computer off and on, so that the drive counts its door's openings afresh.
fn Station.reboot(edit self, index_disk: Floppy) {
  @desk = Desk.new(@desk.floppies)
  @open_from(index_disk)
}

test "a copy that has gone another way can't repeat the batch that it missed" {
  var station = Station.new()
  backup = station.desk.floppies[0]
  station.reboot(backup)
  station.apply([:append("A", "")])
  station.write_tail("0123456789")

  station.reboot(backup)
  station.apply([:append("B", "")])
  expect station.write_tail("0123456789") fails DiskError { reason: :newer, .. }
  expect station.desk.requests == ["D1"]
}

test "a copy is refused the very batch that it missed, however often it tries" {
  var station = Station.new()
  station.apply([:append("LOG", pattern(40_000))])
  for _ in 0..each(0, 1) { station.give_up_at(0) }
  backup = station.desk.floppies[0]
  station.reboot(backup)

  // The batch writes to D1, or to D2 and then D1.
  both: List<Change> = [:write("LOG", tail_at, "0123456789"), :append("LOG", "x")]
  changes = both[..each(1, 2)]
  station.apply(changes)

  // A repeat would pass over D1's first free block, and so leave another directory.
  station.desk.floppies[1].bad_blocks = each(List<Block>(), [16])
  latest = copy station.desk.floppies
  if each(true, false) { station.reboot(backup) } else { station.open_from(backup) }
  for _ in 0..4 {
    expect station.apply(changes) fails DiskError { reason: :newer, .. }
    expect station.read_tail() fails MissingPiece { reason: :newer, .. }
    expect station.write_tail("stale") fails DiskError { reason: :newer, .. }
    station.reboot(station.desk.floppies[0])
  }

  expect station.desk.floppies[1..] == latest[1..]
  station.desk.floppies[1].bad_blocks = []
  station.open_from(latest[0])
  expect station.read_tail() == "0123456789".bytes
}

test "a repeat stays refused if the operator tried another floppy before giving up" {
  var station = Station.new()
  stale = station.desk.floppies[1]
  station.write_tail("first")
  station.desk.floppies.push(stale)
  backup = station.desk.floppies[0]
  station.reboot(backup)
  station.write_tail("0123456789")

  station.reboot(backup)
  expect station.write_tail("0123456789") fails DiskError { reason: :outdated, .. }
  expect station.desk.requests == ["D1", "D0"] and station.desk.rejections == [:newer, :outdated]
  station.desk.floppies.truncate(3)
  expect station.read_tail() fails MissingPiece { reason: :newer, .. }
}

test "a refused repeat keeps the marks of what this copy's own batches have left" {
  var station = Station.new()
  station.apply([:append("LOG", pattern(40_000))])
  station.give_up_at(0)
  backups = copy station.desk.floppies
  both: List<Change> = [:write("LOG", tail_at, "0123456789"), :append("LOG", "x")]
  station.reboot(backups[0])
  station.apply(both)

  // The repeat gets as far as D1, since it's given an old copy of D2.
  station.desk.floppies[2] = backups[2]
  station.reboot(backups[0])
  expect station.apply(both) fails DiskError { reason: :newer, .. }
  expect station.desk.requests == ["D2", "D1", "D0"]

  station.desk.floppies[1] = backups[1]
  station.apply(both)
  expect station.read_tail() == "0123456789".bytes
}

test "a repeat at another count of the door does no harm, even if it's given up" {
  var station = Station.new()
  backup = station.desk.floppies[0]
  station.open_from(backup)
  station.write_tail("unfinished")
  latest = station.desk.floppies[1]

  station.open_from(backup)
  station.give_up_at(1)
  expect station.write_tail("unfinished") fails DiskError { reason: :newer, .. }
  expect station.desk.floppies[1] == latest
}

test "a disk gets an extra visit only after two unfinished batches in a row" {
  var station = Station.new()
  unfinished = each(0..=2)
  for _ in 0..unfinished { station.give_up_at(each(0, 1)) }

  for round in 0..2 {
    station.desk.insert(0)
    station.desk.clear_history()
    station.write_tail("0123456789")
    expected = if unfinished == 2 and round == 0 { "D1 D0 D1 D0" } else { "D1 D0" }
    expect station.desk.requests.join(" ") == expected
    expect station.read_tail() == "0123456789".bytes
  }
}

test "a set that's left open after a batch in doubt can't erase that batch as unfinished" {
  var station = Station.new(), rehearsal = Station.new()
  station.give_up_at(1)
  rehearsal.give_up_at(1)
  rehearsal.write_tail("0123456789")

  // By the last transfer, one copy of the catalog is whole.
  station.desk.plan(:power_cut, after: rehearsal.desk.transfers - station.desk.transfers - 1)
  expect station.write_tail("0123456789") fails DiskError { reason: :in_doubt, .. }
  station.desk.restart()
  expect station.write_tail("x") fails DiskError { reason: :newer, .. }
  station.open_from(station.desk.floppies[0])
  expect station.read_tail() == "0123456789".bytes
}

// Returns the headers of a disk's two directories, leaving out one that's been erased.
fn headers(floppy: Floppy) -> Set<List<u8>> {
  both = [1, 5].map(block => copy floppy.bytes[block * 1024..][..16])
  Set.of(both.filter(header => header.any(byte => byte != 0)))
}

// A copy can't know whether a batch that it missed was finished, so any new directory counts.
test "after any power cuts, a copy may use a disk just if that hasn't changed since" (seed: u32) {
  set_time_limit(120s)
  var station = Station.new(), rng = random.new(seed)
  var backups = List<(List<Floppy>, List<u8>)>()
  for round in 0..12 {
    station.desk.plan(:power_cut, after: rng.below(60))
    station.write_tail(round.zero_pad(10)) catch DiskError(error) {
      expect error.reason is :drive_error | :damaged | :in_doubt
    }

    station.desk.restart()
    station.open_from(station.desk.floppies[0])
    tail = station.read_tail()
    backups.push((station.desk.floppies, tail))
  }

  latest = station.read_tail()
  data_disk = station.desk.floppies[1]
  for (backup, tail) in backups {
    station.desk.floppies[1] = data_disk
    station.open_from(backup[0])
    if headers(backup[1]).has_all(headers(data_disk)) {
      expect tail == latest and station.read_tail() == latest
      station.write_tail("x")
    } else {
      expect station.read_tail() fails MissingPiece { reason: :newer, .. }
      for _ in 0..3 {
        expect station.write_tail("x") fails DiskError { reason: :newer, .. }
      }

      expect station.desk.floppies[1] == data_disk
    }
  }
}

test "what a batch left on a disk does no harm, however many later ones never get that far" {
  var station = Station.new()
  station.apply([:append("LOG", pattern(40_000))])
  for _ in 0..each(1..=2) { station.give_up_at(0) }

  // The batch reaches D2 before D1, unless D1 has to be cleared first.
  station.desk.insert(0)
  station.desk.floppies[2].sticker = "lost"
  both: List<Change> = [:write("LOG", tail_at, "0123456789"), :append("LOG", "x")]
  for _ in 0..each(1..=3) {
    expect station.apply(both) fails DiskError { reason: :unavailable, .. }
  }

  expect station.read_tail() == pattern(tail_at + 10)[tail_at..]
  station.desk.floppies[2].sticker = "D2"
  station.apply(both)
  expect station.read_tail() == "0123456789".bytes and station.desk.rejections == []
}

// Only a rebuild mends that.
test "an old copy can write to a disk that hasn't changed, which the true one then refuses" {
  var station = Station.new()
  backup = station.desk.floppies[0]
  station.apply([:write("LOG", 0, "x")])
  latest = station.desk.floppies[0]

  station.open_from(backup)
  if each(true, false) { station.write_tail("stale") } else { station.give_up_at(0) }
  station.open_from(latest)
  expect station.read_tail() fails MissingPiece { reason: :newer, .. }
}

test "a copy that has gone another way is refused, even if its records end in their own CRC" {
  var station = Station.new(), rival = Station.new()
  station.write_tail(packet("PA3XYZ"))
  rival.write_tail(packet("JA7ABC"))
  station.desk.floppies[1] = rival.desk.floppies[1]
  expect station.read_tail() fails MissingPiece { .. }
}

test "an old index disk doesn't take a new file's block for that of a removed one" {
  var station = Station.new()
  station.apply([:append("OLD", packet("PA3XYZ"))])
  backup = station.desk.floppies[0]
  station.apply([:remove("OLD")])

  // The new block is written where the old one was, and then the directory can't be saved.
  station.desk.floppies[1].bad_blocks = [1]
  expect station.apply([:append("NEW", packet("JA7ABC"))]) fails DiskError { .. }
  station.desk.floppies[1].bad_blocks = []

  station.open_from(backup)
  var bytes = [u8(0); 10]
  with Drive, Operator = edit station.desk {
    expect station.set.read("OLD", 0, edit bytes) fails MissingPiece { reason: :damaged, .. }
  }
}

test "one failed read doesn't let an old index disk return old bytes" {
  var station = Station.new()
  backup = station.desk.floppies[0]
  station.write_tail("0123456789")
  station.open_from(backup)

  // The label is read twice, and then the first block of the newer directory.
  station.desk.insert(1)
  station.desk.plan(:glitch, after: 2)
  expect station.read_tail() fails MissingPiece { reason: :newer, .. }
}

// Opens a set, reads from D0 and D1 and writes to D1. Returns what the user and the operator saw,
// or none if a write failed.
fn session(edit desk: Desk) -> List<Text>? {
  var seen = List<Text>(), bytes = [u8(0); 10_000]
  with Drive, Operator = edit desk {
    earlier = Drive.write.calls.size
    var set = DiskSet.open("D0")
    set.read("LOG", tail_at + 10 - bytes.size, edit bytes) catch error { seen.push("{error}") }
    set.apply([:write("LOG", tail_at, "again")]) catch error { seen.push("{error}") }
    if Drive.write.calls[earlier..].any(call => call.result is some(:failed)) { return none }
  }

  seen + ["{crc.crc32(0, bytes)}"] + desk.requests
}

test "a read that fails once makes no difference, whichever it is" {
  set_time_limit(120s)
  var station = Station.new(), rehearsal = Station.new()
  backup = station.desk.floppies[0]
  rehearsal.write_tail("0123456789")

  // The index disk is current, or old, or has a last batch in only one copy of its catalog.
  state = each("current", "old", "in doubt")
  if state == "in doubt" {
    station.desk.plan(:power_cut, after: rehearsal.desk.transfers - station.desk.transfers - 3)
  }

  station.write_tail("0123456789") catch DiskError(error) { expect error.reason == :in_doubt }
  if state == "old" { station.desk.floppies[0] = backup }

  var calm = Desk.new(station.desk.floppies)
  calm.insert(0)
  expected = session(edit calm) else panic("nothing fails")

  for transfer in 0..calm.transfers {
    var desk = Desk.new(station.desk.floppies)
    desk.insert(0)
    desk.plan(:glitch, after: transfer)
    if session(edit desk) is some(seen) {
      expect seen == expected and desk.floppies == calm.floppies
    }
  }
}
