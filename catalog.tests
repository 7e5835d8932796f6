import ./test/helpers { named }

fn index_label() -> Label {
  Label { serial: 73, name: named("D0"), blocks: 800, is_index: true }
}

// Has as many disks, files and runs as there can be, each with a name of the greatest length.
fn fullest() -> Catalog {
  var catalog = Catalog { ..Catalog.new(index_label()), revision: 99, disk_count: max_disks }
  for id in 1..max_disks {
    version = Version {
      stamp: u32(id),
      slot: :first,
      checksum: 0xfedc_ba98,
      mark: 0x8765_4321,
      earlier_mark: 0x9abc_def0 + u32(id),
    }

    name = named("DISK{id.zero_pad(12)}")
    (is_retired, is_unconfirmed) = (id is 3 | 4, id is 4 | 5)
    catalog.disks[id] = Disk { name, blocks: 800 - id, version, is_retired, is_unconfirmed }
  }

  catalog.lost_stamp = 0x1234_5678
  for id in 0..max_files {
    catalog.files[id] = File { name: named("FILE{id.zero_pad(12)}"), size: max_file_size }
  }

  for n in 0..max_runs {
    catalog.pieces.place(u8(n % max_files), u16(0xffff - n), u8(n % max_disks))
  }

  catalog
}

fn encoded(catalog: Catalog) -> [u8; catalog_size] {
  var bytes = [u8(0xe5); catalog_size]
  catalog.encode(edit bytes)
  bytes
}

test "the emptiest and the fullest catalog read back as they were written" {
  for catalog in [Catalog.new(index_label()), fullest()] {
    expect Catalog.decode(encoded(catalog), index_label()) == catalog
  }
}

test "a run that has a cut reads back, whatever its size and wherever it's cut" {
  var catalog = fullest()
  catalog.pieces = PieceMap.new()
  (first, count) = (each(0, 0xffff - 95), each(1, 65, 96))
  for piece in first..first + count { catalog.pieces.place(63, u16(piece), 15) }
  catalog.disks[15].blocks = 800
  for kept in [8191, 4096, 1024, 513, 512, 511, 1] {
    catalog.pieces.shorten(63, (first + count - 1) * piece_size + kept)
    expect Catalog.decode(encoded(catalog), index_label()) == catalog
  }
}

test "a run that keeps nothing, is longer than any disk or ends past the last piece is refused" {
  var bytes = encoded(fullest())
  bytes.store_le16(6, 1)
  sound: [u8; 6] = [128, 0, 0, 0, 128, 0]
  run: [u8; 6] = each(
    sound,
    [128, 0, 0, 0, 0, 0],
    [0, 0, 0, 0, 128, 0],
    [128, 0, 0xff, 0xff, 129, 0],
    [192, 0, 0, 0, 128, 0],
  )

  bytes[runs_at..][..run_size].copy_from(run)
  bytes.store_le32(checksum_at, crc.crc32(0, bytes[..checksum_at]))
  expect (Catalog.decode(bytes, index_label()) is none) == (run != sound)
}

test "a catalog with a changed byte, a blank one and another disk's are refused" {
  var bytes = encoded(fullest())
  expect Catalog.decode(bytes, Label { ..index_label(), name: named("D1") }) is none
  bytes[each(0, files_at, runs_at, catalog_size - 1)] ^= 1
  expect Catalog.decode(bytes, index_label()) is none
  expect Catalog.decode([each(0, 0xe5, 0xff); catalog_size], index_label()) is none
}

test "a catalog whose pieces can't be where it says is refused" {
  var catalog = Catalog.new(index_label())
  catalog.files[0] = File { name: named("LOG"), size: 100 * piece_size }
  for piece in u16(0)..96 { catalog.pieces.place(0, piece, 0) }
  expect catalog.room_on(0) == 0 and Catalog.decode(encoded(catalog), index_label()) == catalog

  var too_many = copy catalog
  too_many.pieces.place(0, 96, 0)
  expect Catalog.decode(encoded(too_many), index_label()) is none

  // The first has no such file, the second is past the file's end, and the third has no such disk.
  catalog.pieces.forget_file(0)
  (file, piece, disk) = each((1, 0, 0), (0, 100, 0), (0, 0, 1))
  catalog.pieces.place(u8(file), u16(piece), u8(disk))
  expect Catalog.decode(encoded(catalog), index_label()) is none
}

test "a disk that's retired, or isn't in the set, has no room" {
  expect fullest().room_on(2) == 96 - 13 and fullest().room_on(3) == 0
  expect Catalog.new(index_label()).room_on(1) == 0
}
