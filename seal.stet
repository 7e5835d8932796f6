// The seal is the last entry of a directory whose batch had a mark. It lists the blocks of that
// batch's record, and gives the directory a checksum that's known in advance.

must only panic explicitly

import crc
import ./drive { Block }
import ./layout {
  Entry, Slot, catalog_blocks, directory_size, entry_start, pointer_start, unwritten,
}
import ./version { BatchId, Version }

// A seal has this in place of a file number.
const tag = 0xff

pub type RecordBlocks = [Block; catalog_blocks]

// That's what a seal lists on the index disk.
pub const no_record: RecordBlocks = [unwritten; catalog_blocks]

pub fn is_at(bytes: [u8; directory_size], entry: Entry) -> Bool { bytes[entry_start(entry)] == tag }

// The last four bytes make the whole checksum come to `sealed_checksum`, since a CRC that's fed its
// own value forgets what came before.
pub fn store(edit bytes: [u8; directory_size], entry: Entry, record: RecordBlocks, mark: u32) {
  claim every at in 0..entry_start(entry) { bytes[at] == (old bytes)[at] }

  bytes[entry_start(entry)] = tag
  for part, block in record { bytes.store_le16(pointer_start(entry, part), u16(block)) }
  at = entry_start(entry + 1) - 4
  bytes.store_le32(at, crc.crc32(0, bytes[..at]) ^ mark)
}

// The checksum of each directory of the batch with this mark. A record is written before some of
// those directories are, and this is how it can still name them.
pub fn sealed_checksum(mark: u32) -> u32 { crc.crc32(0, mark.le_bytes()) }

// How a catalog would name this batch's directory in this slot.
pub fn sealed_version(batch: BatchId, slot: Slot) -> Version {
  Version { stamp: batch.stamp, slot, checksum: sealed_checksum(batch.mark) }
}
