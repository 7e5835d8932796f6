// Disks outlive programs, so this checks their bytes against FORMAT.md.

import crc
import xxh { xxh64 }
import ../floppyset { MissingPiece }
import ./helpers { pattern }
import ./shack { Shack }

fn padded(name: Str) -> List<u8> { concat([name, List.filled(16 - name.size, u8(0))]) }

fn checksum(bytes: [u8]) -> [u8; 4] { crc.crc32(0, bytes).le_bytes() }

test "the format, worked by hand" {
  var shack = Shack.new(0, disks: 1)

  // That's the second block of piece 2.
  shack.apply([:write("LOG", 2 * 8192 + 1024, "73")])
  disk = shack.desk.floppies[0].bytes

  label = concat(["FLOPSET1", u64(73).le_bytes(), padded("D0"), [64, 0, 1]])
  expect disk.starts_with(concat([label, checksum(label)]))

  block = concat(["73", List.filled(1022, u8(0))])
  expect disk[15 * 1024..].starts_with(block)

  header: [u8; 12] = [2, 0, 0, 0, 0, 0, 0, 0, 1, 0, 0, 0]
  entry = concat([[0, 0b10, 2, 0], [0, 0, 0, 0], [15, 0], xxh64(block).le_bytes()[..2], [0; 24]])
  directory = concat([header, checksum(header), entry])
  expect disk[1024..].starts_with(directory)

  catalog = disk[9 * 1024..12 * 1024]
  expect catalog == disk[12 * 1024..15 * 1024]
  expect catalog.starts_with([2, 0, 0, 0, 1, 0, 1, 0])
  expect catalog[8..40]
    == concat([padded("D0"), [64, 0, 0, 0], [2, 0, 0, 0], checksum(directory), [0, 0, 0, 0]])
  expect catalog[520..540] == concat([padded("LOG"), u32(17_410).le_bytes()])
  expect catalog[1800..1806] == [0, 0, 2, 0, 2, 0]
  expect catalog.ends_with(checksum(catalog[..3068]))
}

test "a seal and a record, worked by hand" {
  var shack = Shack.new(0, disks: 2)

  // That fills D0, and takes block 9 of D1. The record then passes over block 11.
  shack.desk.floppies[1].bad_blocks = [11]
  shack.apply([:append("LOG", pattern(4 * 8192 + 2))])
  (index, disk) = (shack.desk.floppies[0].bytes, shack.desk.floppies[1].bytes)

  mark = disk[1028..1032]
  expect disk[1024..].starts_with(concat([[4, 0, 0, 0], mark, [2, 0, 0, 0]]))
  expect disk[1076..1108] == concat([[255, 0, 0, 0, 10, 0, 0, 0, 12, 0, 0, 0, 13, 0], [0; 18]])
  expect checksum(disk[1024..1112]) == checksum(mark)
  expect index[1184..1216] == concat([[255], [0; 31]])
  expect checksum(index[1024..1220]) == checksum(mark)

  catalog = index[9 * 1024..12 * 1024]
  record = concat([disk[10 * 1024..11 * 1024], disk[12 * 1024..14 * 1024]])
  expect record.starts_with([3, 0, 0, 0, 2, 0, 2, 0]) and record[520..3068] == catalog[520..3068]
  expect record.ends_with(checksum(record[..3068]))
  for (at, name) in [(8, "D0"), (40, "D1")] {
    expect record[at..at + 32] == concat([padded(name), [64, 0, 0, 1], [0; 8], mark])
    expect catalog[at + 19..at + 32] == concat([[0, 4, 0, 0, 0], checksum(mark), [0; 4]])
  }
}

test "a disk's flags, worked by hand" {
  var shack = Shack.new(0)
  shack.retire("D0")
  shack.apply([:append("LOG", pattern(4 * 8192 + 2))])
  shack.rebuild(["D2"], :old_copy)
  expect [0, 1, 2].map(id => shack.desk.floppies[0].bytes[9 * 1024 + 26 + 32 * id]) == [1, 2, 0]
}

// Gives the second block of the first entry a CRC, and mends the checksums that cover that.
fn as_before_hashed_blocks(edit disk: [u8]) {
  block = disk[15 * 1024..16 * 1024]
  entry = concat([[0, 0, 0, 0], [0, 0, 0, 0], [15, 0], checksum(block)[..2], [0; 24]])
  disk[1040..1076].copy_from(entry)
  for at in [9 * 1024, 12 * 1024] {
    disk.store_le32(at + 32, crc.crc32(0, disk[1024..1076]))
    disk.store_le32(at + 3068, crc.crc32(0, disk[at..at + 3068]))
  }
}

test "a block with a CRC, from before hashed blocks, is still checked, read and rewritten" {
  var shack = Shack.new(0, disks: 1)
  shack.apply([:write("LOG", 1024, "73")])
  as_before_hashed_blocks(edit shack.desk.floppies[0].bytes)

  shack.reopen()
  shack.apply([:write("LOG", 1023, "a")])
  expect shack.read("LOG", 1023, 3) == "a73".bytes

  shack.desk.floppies[0].bytes[15 * 1024] ^= 1
  expect shack.read("LOG", 1023, 3) fails MissingPiece { reason: :damaged, .. }
  shack.desk.floppies[0].bytes[15 * 1024] ^= 1

  shack.apply([:write("LOG", 1024, "8")])
  expect shack.read("LOG", 1023, 3) == "a83".bytes
}
