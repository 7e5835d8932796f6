// Sets that the package made before batches left records.

import crc
import xxh { xxh64 }
import ../drive { DiskError }
import ./helpers { blocks_between, pattern }
import ./shack { Shack }

// Puts four pieces of LOG in these blocks, and returns the checksum of their directory.
fn store_pieces(edit disk: [u8], first_piece: Int, blocks: [Int], mark: u32) -> u32 {
  log = pattern(65_536)
  header = concat([u32(4).le_bytes(), mark.le_bytes(), u32(4).le_bytes()])
  var directory = concat([header, crc.crc32(0, header).le_bytes()])
  for n, block in blocks {
    if n % 8 == 0 { directory.extend([0, 0xff, u8(first_piece + n / 8), 0]) }
    bytes = log[(first_piece * 8 + n) * 1024..][..1024]
    disk[block * 1024..][..1024].copy_from(bytes)
    directory.put_le16(u16(block))
    directory.put_le16(u16.wrap(xxh64(bytes)))
  }

  disk[1024..2048].fill(0)
  disk[1024..][..directory.size].copy_from(directory)
  crc.crc32(0, directory)
}

// D0 and D1 are full with a LOG of 65,536 bytes. Rewrites could leave D1's data in any blocks.
fn earlier_set(on_d1: [Int]) -> Shack {
  var shack = Shack.new(0, disks: 2)
  edit floppies = shack.desk.floppies
  checksums = [
    store_pieces(edit floppies[0].bytes, 0, blocks_between(15, 46), 0),
    store_pieces(edit floppies[1].bytes, 4, on_d1, 0x47ee_353d),
  ]

  for start in [9 * 1024, 12 * 1024] {
    edit catalog = floppies[0].bytes[start..start + 3072]
    catalog[..8].copy_from([4, 0, 0, 0, 2, 0, 2, 0])
    for id, checksum in checksums {
      catalog[27 + 32 * id..][..9].copy_from(concat([[0, 4, 0, 0, 0], checksum.le_bytes()]))
    }

    catalog[520..523].copy_from("LOG")
    catalog.store_le32(536, 65_536)
    catalog[1800..1812].copy_from([0, 0, 0, 0, 3, 0, 0, 1, 4, 0, 7, 0])
    catalog.store_le32(3068, crc.crc32(0, catalog[..3068]))
  }

  shack.reopen()
  shack
}

// The numbers are from running that version.
test "these floppies are the very ones that the package wrote before rebuilds" {
  expect earlier_set(blocks_between(9, 40)).desk.floppies.map(floppy => crc.crc32(0, floppy.bytes))
    == [0xdb48_4d05, 0xfee7_5450]
}

test "a full set from then takes changes, and can be rebuilt once a batch has written to D1" {
  scattered = blocks_between(0, 31).map(n => 63 - n * 7 / 4)
  var shack = earlier_set(each(blocks_between(9, 40), blocks_between(32, 63), scattered))
  before = copy shack.desk.floppies
  expect shack.rebuild_on_blank(["D1"]) fails DiskError { reason: :no_batch, .. }
  expect shack.desk.floppies[0].bytes.all(byte => byte == 0xe5)
  expect shack.rebuild_on(before[0], ["D1"]) fails DiskError { reason: :no_batch, .. }
  expect shack.desk.floppies == before

  shack.reopen()
  var log = pattern(65_536)
  for seed in 1..=each(1, 3) {
    log[32_768..49_152].copy_from(pattern(16_384, seed))
    shack.apply([:write("LOG", 32_768, log[32_768..49_152])])
  }

  shack.rebuild_on_blank(["D1"])
  shack.maybe_reopen()
  expect shack.describe("LOG", log) == "32768 lost, 32768 good"
  shack.rebuild_on(before[0], ["D1"])
  expect shack.describe("LOG", log) == "65536 good"
}

test "a copy from then is accepted if it missed only the first batch that left a record" {
  var shack = earlier_set(blocks_between(9, 40))
  backup = shack.desk.floppies[0]
  shack.apply([:write("LOG", 32_760, "on both disks")])
  shack.rebuild_on(backup, ["D1"])
  expect shack.log() == "65536 good"
}
