import random
import ./drive { Drive, Operator }
import ./index
import ./simulator { Floppy }
import ./test/helpers { named, pattern }
import ./test/shack { Shack, foreign_floppy }

const log_size = 16 * piece_size

// LOG fills four disks in order, with four pieces on each.
fn full_set() -> Shack { Shack.new(log_size, disks: 4).duplicate() }

fn piece(number: Size) -> Read { Read { name: "LOG", offset: number * piece_size, size: 10 } }

// Describes each part of the answers, in the order that they came.
fn Shack.parts(edit self, reads: [Read]) -> List<Text> {
  var lines = List<Text>()
  @read_batch(reads, part => {
    content = match part.content {
      :bytes(bytes) => "{bytes.size} bytes"
      :empty(size) => "{size} empty"
      :missing(size, missing) => "{size} missing from {missing.disk}: {missing.reason}"
    }

    lines.push("{part.read}+{part.at}: {content}")
  })

  lines
}

test "a file that spans four disks reads back" {
  var shack = full_set()
  expect shack.read("LOG", 3, log_size - 3) == pattern(log_size)[3..]
}

test "a batch starts with the inserted disk, and asks for each other that it needs once" {
  var shack = full_set()
  inserted = each(0..4)
  wanted = each(0..16)
  shack.desk.insert(inserted)
  shack.desk.clear_history()

  disks = [0, 1, 2, 3].filter(disk => (wanted >> disk) & 1 == 1)
  reads = disks.map(disk => piece(4 * disk)) + disks.map(disk => piece(4 * disk + 3))
  expect shack.parts(reads).count(line => line.ends_with("10 bytes")) == reads.size
  expect shack.desk.requests
    == disks.reversed().filter(disk => disk != inserted).map(disk => "D{disk}")
}

test "a disk that's lost, outdated or swapped is missing, and the other reads go on" {
  var shack = full_set()
  backup = shack.desk.floppies[2]
  shack.apply([:write("LOG", 8 * piece_size, "x")])
  shack.desk.floppies[2] = backup
  shack.desk.floppies[3].sticker = "lost"
  shack.desk.insert(1)
  shack.desk.clear_history()

  // That's two reads of the label, two of the directory, and one block.
  shack.desk.plan(:swap(0), after: 5)
  expect shack.parts([piece(0), piece(4), piece(5), piece(8), piece(12)]) == [
    "1+0: 10 bytes",
    "2+0: 10 missing from D1: it was taken out while it was in use",
    "4+0: 10 missing from D3: the operator couldn't find it",
    "3+0: 10 missing from D2: it's an old copy",
    "0+0: 10 bytes",
  ]

  expect shack.desk.requests == ["D3", "D2", "D0"]
}

test "a range that was never written is empty, and a whole empty piece needs no disk" {
  var shack = Shack.new(0, disks: 1)
  shack.apply([:write("LOG", piece_size + block_size + 1, "x")])
  buffer = shack.read("LOG", 0, piece_size + block_size + 2)
  expect buffer.count(byte => byte == 0) == buffer.size - 1 and buffer.last() == 'x'

  all = Read { name: "LOG", offset: 0, size: buffer.size }
  expect shack.parts([all]) == ["0+8192: 1024 empty", "0+9216: 2 bytes", "0+0: 8192 empty"]

  shack.desk.floppies[0] = Floppy.blank("D0", 64)
  expect shack.parts([piece(0)]) == ["0+0: 10 empty"]
  expect shack.read("LOG", piece_size, 1) fails MissingPiece { piece: 1, .. }
}

test "a piece that has no entry is missing, for reading and for writing" {
  var shack = Shack.new(0, disks: 1)
  shack.apply([:write("LOG", piece_size, "x")])

  // No batch leaves a disk like this, so the catalog is changed by hand.
  with Drive, Operator = edit shack.desk {
    var catalog = index.load(named("D0"), none)
    var draft = copy catalog
    draft.pieces.place(0, 0, 0)
    index.replace_catalog(edit catalog, edit draft)
  }

  shack.reopen()
  expect shack.parts([piece(0)])
    == ["0+0: 10 missing from D0: its directory lacks a piece that it should have"]
  expect shack.apply([:write("LOG", 0, "x")]) fails drive.DiskError { reason: :no_entry, .. }
}

test "a bad block costs only its own bytes" {
  var shack = full_set()
  shack.desk.floppies[1].bytes[10 * block_size] ^= 1
  shack.desk.floppies[1].bad_blocks = [11]
  read = Read { name: "LOG", offset: 4 * piece_size + 24, size: 4000 }
  expect shack.parts([read]) == [
    "0+0: 1000 bytes",
    "0+1000: 1024 missing from D1: it's damaged",
    "0+2024: 1024 missing from D1: the drive couldn't read or write it",
    "0+3048: 952 bytes",
  ]
}

test "a read of no such file, or past the end, is refused before any disk is asked for" {
  var shack = full_set()
  shack.desk.clear_history()
  expect shack.parts([piece(4), Read { ..piece(0), name: "GOL" }]) fails Refusal.no_such_file(_)
  expect shack.parts([piece(4), piece(16)]) fails Refusal.past_the_end(_)
  expect shack.parts([
    Read { name: "LOG", offset: 1 << 56, size: 1 << 56 },
  ]) fails Refusal.past_the_end(_)
  expect shack.parts([Read { name: "LOG", offset: log_size - 1, size: 0 }]) == []
  expect shack.desk.requests == []
}

test "another set's disk in the drive is never read as this one's" {
  var shack = full_set()
  shack.desk.floppies.push(Floppy { ..foreign_floppy(1), sticker: "other" })
  shack.desk.insert(4)
  shack.desk.clear_history()
  expect shack.parts([piece(4), piece(8)]) == ["1+0: 10 bytes", "0+0: 10 bytes"]
  expect shack.desk.requests == ["D2", "D1"]
}

test "short reads of one block take one transfer" {
  var shack = full_set()
  var transfers = List<Int>()
  for count in [1, 50] {
    before = shack.desk.transfers
    expect shack.parts(List.filled(count, piece(0))).count(line => line.ends_with("10 bytes"))
      == count
    transfers.push(shack.desk.transfers - before)
  }

  expect transfers[0] == transfers[1]
}

const unanswered = -1
const lost_byte = -2

test "scattered reads get each byte once, as written, empty or missing" (seed: u32) {
  set_time_limit(120s)
  var shack = Shack.new(0), rng = random.new(seed)

  // Every other piece has three blocks written, so each disk has a stretch of eight pieces.
  var log = List<u8>()
  for number in 0..24 by 2 {
    log.grow_to(number * piece_size + block_size, 0)
    bytes = pattern(3 * block_size, number)
    shack.apply([:write("LOG", log.size, bytes)])
    log.extend(bytes)
  }

  (lost, inserted) = (rng.below(4), rng.below(3))
  if lost < 3 { shack.desk.floppies[lost] = Floppy.blank("lost", 64) }
  shack.desk.insert(inserted)
  shack.desk.clear_history()
  reads = List.filled_by(6, _ => {
    offset = rng.below(log.size)
    Read { name: "LOG", offset, size: rng.below(min(20_000, log.size - offset + 1)) }
  })

  var found = reads.map(read => List.filled(read.size, unanswered))
  shack.read_batch(reads, part => {
    values = match part.content {
      :bytes(bytes) => bytes.map(byte => Int(byte))
      :empty(size) => List.filled(size, 0)
      :missing(size, _) => List.filled(size, lost_byte)
    }

    edit range = found[part.read][part.at..part.at + values.size]
    expect range.all(value => value == unanswered)
    range.copy_from(values)
  })

  for position, read in reads {
    expect found[position] == List.filled_by(read.size, at => {
      offset = read.offset + at
      number = offset / piece_size
      if number % 2 == 0 and number / 8 == lost { lost_byte } else { Int(log[offset]) }
    })
  }

  expect Set.of(shack.desk.requests).size == shack.desk.requests.size
  expect inserted == lost or not shack.desk.requests.has("D{inserted}")
}
