import random
import xxh
import ./drive { Drive, Operator }
import ./freshness
import ./label { Label }
import ./simulator { Desk, Floppy }
import ./test/helpers { small_label }

with Drive, Operator = Desk.new([Floppy.blank("A", 800)])

fn formatted() -> Mounted { mount.format(small_label("A")) }

fn loaded(disk: Mounted, version: Version) -> Directory {
  if freshness.look_at_spare(disk, version) is not :harmless { fail Reason.newer }
  var directory = Directory.new()
  directory.load(disk, version, (_, _) => true)
  directory
}

// Fills the first block of a piece of file 1 with a byte, and returns the next version.
fn rewrite(disk: Mounted, version: Version, piece: u16, byte: u8) -> Version {
  var directory = loaded(disk, version)
  entry = directory.find(1, piece) else { directory.start_piece(1, piece) }
  directory.write_block(disk, entry, 0, [byte; block_size])
  directory.save(disk, version.slot.other(), BatchId { stamp: version.stamp + 1, mark: 5 })
}

fn first_byte(disk: Mounted, version: Version, piece: u16) -> u8? {
  directory = loaded(disk, version)
  var bytes = [u8(0); block_size]
  if directory.read_block(disk, try directory.find(1, piece), 0, edit bytes) {
    bytes[0]
  } else {
    none
  }
}

test "an entry lists the blocks that were written, and no others" {
  disk = formatted()
  version = rewrite(disk, Version {}, 4, 'a')
  expect first_byte(disk, version, 4) == 'a'

  directory = loaded(disk, version)
  var bytes = [u8(0); block_size]
  expect directory.find(1, 4) == 0 and directory.find(1, 3) is none and directory.find(0, 4) is none
  expect not directory.read_block(disk, 0, 1, edit bytes)
}

test "a directory can fill all its blocks" {
  disk = mount.format(Label { ..small_label("A"), blocks: 800 })
  var version = Version {}
  for piece in u8(0)..96 { version = rewrite(disk, version, piece, piece) }
  for piece in u8(0)..96 { expect first_byte(disk, version, piece) == piece }
}

test "an unfinished batch leaves the last version as it was" {
  disk = formatted()
  version = rewrite(disk, Version {}, 0, 'a')
  _ = rewrite(disk, version, 0, 'b')
  expect first_byte(disk, Version { ..version, mark: 5 }, 0) == 'a'
}

test "a disk with a batch that the catalog never heard of is newer" {
  disk = formatted()
  first = rewrite(disk, Version {}, 0, 'a')
  expect loaded(disk, Version {}) fails :newer
  second = rewrite(disk, first, 0, 'b')
  expect loaded(disk, first) fails :newer
  expect loaded(disk, Version { ..first, mark: 7 }) fails :newer
  _ = rewrite(disk, second, 0, 'c')
  expect loaded(disk, Version { ..first, mark: 5 }) fails :newer
}

test "a later directory is a repeat just if it has the mark of the batch that's about to write" {
  disk = formatted()
  _ = rewrite(disk, Version {}, 0, 'a')
  expect freshness.look_at_spare(disk, Version { mark: 5 }, own_mark: 5) == :repeat
  expect freshness.look_at_spare(disk, Version { mark: 7, earlier_mark: 5 }, own_mark: 7)
    == :harmless
  expect freshness.look_at_spare(disk, Version { mark: 7 }, own_mark: 7) == :unknown_batch
}

test "a copy from before the last batch is outdated" {
  disk = formatted()
  var version = Version {}, copies = List<Floppy>()
  for _ in 0..4 {
    copies.push(Drive.floppies[0])
    version = rewrite(disk, version, 0, 'a')
  }

  Drive.floppies[0] = copies[each(0..4)]
  expect loaded(disk, version) fails :outdated
}

test "the blocks of an entry that's no longer live are free" {
  disk = formatted()
  version = rewrite(disk, rewrite(disk, Version {}, 0, 'a'), 1, 'b')
  var directory = Directory.new()
  directory.load(disk, version, (_, piece) => piece == 1)
  expect directory.find(1, 0) is none and directory.find(1, 1) == 0
  expect directory.space.allocate() == 9 and directory.space.allocate() == 11
}

test "a changed byte in a header, an entry or a block is noticed" {
  disk = formatted()
  version = rewrite(disk, Version {}, 0, 'a')
  Drive.floppies[0].bytes[each(block_size, block_size + header_size + 2, 9 * block_size + 500)] ^= 1
  expect first_byte(disk, version, 0) fails :damaged
}

// Each kind would defeat a checksum of the same kind.
fn with_checksum(kind: Int, body: [u8]) -> List<u8> {
  checksum = match kind {
    0 => crc.crc32(0, body)
    1 => crc.crc32c(0, body)
    2 => u32.wrap(-body.sum(byte => Int(byte)))
    else => u32.wrap(xxh.xxh64(body))
  }

  concat([body, checksum.le_bytes()])
}

// The seed is fixed, since one pair of blocks in 65,536 does match.
test "a block isn't taken for another, whatever checksums their records have" {
  disk = formatted()
  (kind, record_size) = (each(0..4), each(8, 10, 32, 100, block_size))
  var rng = random.new(73), directory = loaded(disk, Version {})
  entry = directory.start_piece(1, 0)
  var block = List<u8>()
  while block.size < block_size {
    block.extend(with_checksum(kind, rng.bytes(record_size - 4)))
  }

  block.truncate(block_size)
  directory.write_block(disk, entry, 0, block)

  var bytes = [u8(0); block_size]
  expect directory.read_block(disk, entry, 0, edit bytes) and bytes == block
  for _ in 0..8 {
    at = rng.below(block_size / record_size) * record_size
    block[at..at + record_size].copy_from(with_checksum(kind, rng.bytes(record_size - 4)))
    disk.write(directory.block_at(entry, 0), block)
    expect directory.read_block(disk, entry, 0, edit bytes) fails :damaged
  }
}

test "an entry can't list the directory, another entry's block or one past the end" {
  disk = formatted()
  var directory = loaded(disk, rewrite(disk, Version {}, 0, 'a'))
  entry = directory.start_piece(2, 0)
  directory.bytes.store_le16(pointer_start(entry, 0), each(8, 9, 64, 800))
  version = directory.save(disk, :first, BatchId { stamp: 1, mark: no_mark })
  expect loaded(disk, version) fails :damaged
}
