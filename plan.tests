import random
import ./catalog { Disk }
import ./label { Label }
import ./test/helpers { named, small_label }
import ./test/plain { Model, after, random_change }

// Each disk has room for the given number of pieces.
fn set_with(rooms: [Int]) -> Catalog {
  var catalog =
    Catalog.new(Label { ..small_label("D0"), blocks: 32 + 8 * rooms[0], is_index: true })
  catalog.disk_count = rooms.size
  for id in 1..rooms.size {
    catalog.disks[id] = Disk { name: named("D{id}"), blocks: 32 + 8 * rooms[id] }
  }

  catalog
}

fn pieces(count: Size) -> List<u8> { List.filled(count * piece_size, u8(1)) }

// Returns the disk of each write.
fn disks_for(edit catalog: Catalog, changes: [Change]) -> List<u8> {
  var disks = List<u8>()
  run(edit catalog, changes, write => disks.push(write.disk))
  disks
}

test "a write is split at the edges of pieces, and an append follows it" {
  var catalog = set_with([9]), writes = List<Text>()
  run(edit catalog, [:write("LOG", 2 * piece_size - 2, "abcde"), :append("LOG", "f")], write => {
    writes.push("{write.piece} {write.is_new} {write.start} {write.bytes.utf8_lossy()}")
  })

  expect writes == ["1 true 8190 ab", "2 true 0 cde", "2 false 3 f"]
  expect catalog.existing_file("LOG") == (0, 16_388) and catalog.pieces.disk_of(0, 0) is none
}

test "a file fills the index disk, and then as few others as it can" {
  var catalog = set_with([1, 1, 2, 4, 3])
  expect disks_for(edit catalog, [:append("LOG", pieces(7))]) == [0, 3, 3, 3, 3, 2, 2]
}

test "a file goes on where it ended, and a new one on a disk that's needed anyway" {
  var catalog = set_with([1, 1, 5])
  expect disks_for(edit catalog, [:append("A", pieces(3))]) == [0, 2, 2]
  expect disks_for(edit catalog, [:append("A", "x"), :append("B", "x")]) == [2, 2]
}

test "a later change counts only if it writes to a piece that's still there by then" {
  // LOG has a piece on D2, an empty one and one on D3, and D1 is free again.
  var catalog = set_with([1, 1, 2, 3])
  _ = disks_for(edit catalog, [:append("A", "x"), :append("OLD", "x"), :append("LOG", "x")])
  catalog.disks[2].is_retired = true
  _ = disks_for(edit catalog, [:remove("OLD"), :write("LOG", 2 * piece_size, pieces(2)[1..])])
  catalog.disks[2].is_retired = false

  cases: List<(List<Change>, u8)> = [
    ([:append("LOG", "x")], 3),
    ([:write("LOG", 0, "x")], 2),
    ([:append("LOG", "x"), :write("LOG", 0, "x")], 2),
    ([:shorten("LOG", 1), :append("LOG", "x")], 2),
    ([:shorten("LOG", 1), :write("LOG", 5, "xyz"), :shorten("LOG", 7), :append("LOG", "x")], 2),
    ([:append("LOG", "")], 1),
    ([:shorten("LOG", 1)], 1),
    ([:write("LOG", piece_size, "x")], 1),
    ([:write("LOG", 9 * piece_size, "x"), :append("LOG", "x")], 1),
    ([:shorten("LOG", 2 * piece_size), :append("LOG", "x")], 1),
    ([:remove("LOG"), :append("LOG", "x")], 1),
  ]

  (later, disk) = cases[each(0..cases.size)]
  expect disks_for(edit catalog, [Change.append("NEW", "x")] + later)[0] == disk
}

test "a write that fills a gap takes the disk of the piece that it goes on into" {
  var catalog = set_with([1, 1, 2])
  _ = disks_for(edit catalog, [
    :append("A", "x"),
    :append("OLD", "x"),
    :write("LOG", piece_size, "x"),
  ])
  _ = disks_for(edit catalog, [:remove("OLD")])
  expect disks_for(edit catalog, [:write("LOG", piece_size - 1, "xy")]) == [2, 2]
}

test "a small rewrite stays on a full disk, and a large one moves its whole pieces" {
  var catalog = set_with([4, 4])
  _ = disks_for(edit catalog, [:append("LOG", pieces(4))])
  expect disks_for(edit catalog, [:write("LOG", 0, pieces(2))]) == [0, 0]
  expect disks_for(edit catalog, [:write("LOG", 1, pieces(3))]) == [0, 1, 1, 0]
}

test "a removed file's room can be used in the next batch, and not in the same one" {
  var catalog = set_with([2])
  _ = disks_for(edit catalog, [:append("A", pieces(2))])
  var draft = copy catalog
  expect disks_for(edit draft, [:remove("A"), :append("B", "x")]) fails Refusal.set_full
  expect disks_for(edit catalog, [:remove("A")]) == []
  expect disks_for(edit catalog, [:append("B", pieces(2))]) == [0, 0]
}

test "writing nothing creates a file, and never lengthens one" {
  var catalog = set_with([1])
  expect disks_for(edit catalog, [:write("A", 99_999, "")]) == []
  expect catalog.existing_file("A") == (0, 0)
}

test "the format's limits are refused" {
  var catalog = set_with([90, 90, 90])
  expect disks_for(edit catalog, [:remove("A")]) fails Refusal.no_such_file(_)
  expect disks_for(edit catalog, [:append("", "x")]) fails Refusal.bad_name
  expect disks_for(edit catalog, [:write("A", max_file_size - 1, "x")]) == [0]
  expect disks_for(edit catalog, [:append("A", "x")]) fails Refusal.file_too_large
  expect disks_for(edit catalog, [:write("A", 1 << 56, "x")]) fails Refusal.file_too_large

  for n in 1..64 { _ = disks_for(edit catalog, [:append("F{n}", "")]) }
  expect disks_for(edit catalog, [:append("F64", "")]) fails Refusal.too_many_files

  for n in 1..200 {
    _ = disks_for(edit catalog, [:write("A", 2 * n * piece_size, "x")])
  }

  expect disks_for(edit catalog, [:write("A", 0, "x")]) fails Refusal.too_scattered
}

data Placed { disk: DiskId, file: FileId, piece: u16, is_new: Bool, size: Size }

test "no new piece costs a swap while a disk that the batch needs anyway has room" (seed: u32) {
  set_time_limit(120s)
  var rng = random.new(seed), files = Model()
  var catalog = set_with(List.filled_by(6, _ => 1 + rng.below(8)))
  data = pieces(5)
  for _ in 0..40 {
    var changes = List<Change>(), writes = List<Placed>(), draft = copy catalog
    for _ in 0..=rng.below(5) { changes.push(random_change(edit rng, data, files)) }
    run(edit draft, changes, write => {
      writes.push(Placed {
        disk: write.disk,
        file: write.file,
        piece: write.piece,
        is_new: write.is_new,
        size: write.bytes.size,
      })
    }) catch _ {
      continue
    }

    // A disk is needed anyway if any write, early or late, is to a piece that it already had.
    var needed = Set.of([index_disk]), placed = Set<(FileId, u16)>()
    for write in writes {
      if write.is_new { placed.add((write.file, write.piece)) }
      if not placed.has((write.file, write.piece)) { needed.add(write.disk) }
    }

    var room = List.filled_by(6, id => catalog.room_on(DiskId(id)))
    for write in writes {
      // A piece that's replaced whole may use up room too, even if it stays where it is.
      if not write.is_new {
        if write.size == piece_size { room[write.disk] -= 1 }
        continue
      }

      // Keeping a file together comes first, and may be worth a swap.
      is_together =
        write.piece > 0 and catalog.pieces.disk_of(write.file, write.piece - 1) == write.disk

      // A large rewrite would need its piece's own disk, if that weren't filled first.
      is_rewritten =
        writes.any(other => catalog.pieces.disk_of(other.file, other.piece) == write.disk)

      expect needed.has(write.disk)
        or is_together
        or is_rewritten
        or needed.all(disk => room[disk] <= 0)
      needed.add(write.disk)
      room[write.disk] -= 1
    }

    catalog = draft
    files = after(files, changes) else panic("it wasn't refused")
  }
}
