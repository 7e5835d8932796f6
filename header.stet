// The start of a directory, which says which batch wrote it and how long it is.

must only panic explicitly

import crc
import ./drive { Reason, block_size }
import ./layout { EntryCount, directory_size, directory_start, header_size }
import ./mount { Mounted }
import ./version { BatchId, Version }

// The count includes any seal.
pub data Header { batch: BatchId, count: EntryCount }

pub fn Header.store(self, edit bytes: [u8; directory_size]) {
  claim every at in header_size..directory_size { bytes[at] == (old bytes)[at] }

  bytes.store_le32(0, @batch.stamp)
  bytes.store_le32(4, @batch.mark)
  bytes.store_le32(8, u32(@count))
  bytes.store_le32(12, crc.crc32(0, bytes[..12]))
}

// Takes the first block of a directory, and returns none unless it has a whole header.
pub fn Header.decode(bytes: [u8]) -> Header? {
  require bytes.size == block_size

  if bytes.load_le32(12) != crc.crc32(0, bytes[..12]) { return none }
  count = try EntryCount.of(bytes.load_le32(8))
  Header { batch: BatchId { stamp: bytes.load_le32(0), mark: bytes.load_le32(4) }, count }
}

// Erases the header of whatever an unfinished batch left beside the current version.
pub fn erase_unfinished(disk: Mounted, current: Version) fails Reason {
  disk.write(directory_start(current.slot.other()), [u8(0); block_size])
}
