// Block 0 of each disk, which says which disk it is. It's written once, when the disk joins a set.

must not panic

import crc
import ./drive { block_size, max_blocks }
import ./name { Name }

const magic = "FLOPSET1"
const checksum_at = 35

// The smallest disk has room for the format's own blocks and one piece.
pub const min_blocks = 40

pub type BlockCount = Int where min_blocks <= it <= max_blocks

// The serial number tells apart two sets whose disks have the same names.
pub data Label { serial: u64, name: Name, blocks: BlockCount, is_index: Bool }

pub fn Label.encode(self) -> [u8; block_size] {
  var bytes = [u8(0); block_size]
  bytes[..8].copy_from(magic)
  bytes.store_le64(8, @serial)
  @name.store(edit bytes, 16)
  bytes.store_le16(32, u16(@blocks))
  bytes[34] = u8(Int(@is_index))
  bytes.store_le32(checksum_at, crc.crc32(0, bytes[..checksum_at]))
  bytes
}

pub fn Label.decode(bytes: [u8]) -> Label? {
  if bytes.size != block_size { return none }
  is_intact = bytes.load_le32(checksum_at) == crc.crc32(0, bytes[..checksum_at])
  if not bytes.starts_with(magic) or not is_intact { return none }

  Label {
    serial: bytes.load_le64(8),
    name: try Name.load(bytes, 16),
    blocks: try BlockCount.of(bytes.load_le16(32)),
    is_index: bytes[34] != 0,
  }
}

pub proof fn label_reads_back(label: Label) { claim Label.decode(label.encode()) == label }
