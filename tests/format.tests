// Disks outlive programs, so this checks their bytes against FORMAT.md.

import crc
import ../drive { Drive, Operator }
import ../floppyset { DiskSet }
import ../helpers { new_set }
import ../simulator { Desk }

with Drive, Operator = Desk.new([])

fn padded(name: Str) -> List<u8> { concat([name, List.filled(16 - name.size, u8(0))]) }

fn checksum(bytes: [u8]) -> [u8; 4] { crc.crc32(0, bytes).le_bytes() }

test "the format, worked by hand" {
  Drive.floppies = new_set(1).1.floppies
  var set = DiskSet.open("D0")

  // That's the second block of piece 2.
  set.apply([:write("LOG", 2 * 8192 + 1024, "73")])
  disk = Drive.floppies[0].bytes

  label = concat(["FLOPSET1", u64(73).le_bytes(), padded("D0"), [64, 0, 1]])
  expect disk.starts_with(concat([label, checksum(label)]))

  block = concat(["73", List.filled(1022, u8(0))])
  expect disk[15 * 1024..].starts_with(block)

  header: [u8; 12] = [2, 0, 0, 0, 0, 0, 0, 0, 1, 0, 0, 0]
  entry = concat([[0, 0, 2, 0], [0, 0, 0, 0], [15, 0], checksum(block)[..2], [0; 24]])
  directory = concat([header, checksum(header), entry])
  expect disk[1024..].starts_with(directory)

  catalog = disk[9 * 1024..12 * 1024]
  expect catalog == disk[12 * 1024..15 * 1024]
  expect catalog.starts_with([2, 0, 0, 0, 1, 0, 1, 0])
  expect catalog[8..40]
    == concat([padded("D0"), [64, 0, 0, 0], [2, 0, 0, 0], checksum(directory), [0, 0, 0, 0]])
  expect catalog[520..540] == concat([padded("LOG"), u32(17_410).le_bytes()])
  expect catalog[1800..1806] == [0, 0, 2, 0, 2, 0]
  expect catalog.ends_with(checksum(catalog[..3068]))
}
