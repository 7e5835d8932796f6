// Where things are on a disk.

must not panic

import ./drive { Block, block_size }
import ./label { Label }

pub const blocks_per_piece = 8
pub const piece_size = blocks_per_piece * block_size

// Pieces have 16-bit numbers.
pub const max_file_size = piece_size << 16

pub type Offset = Int where 0 <= it <= max_file_size

pub const directory_blocks = 4
pub const catalog_blocks = 3

// A block that's rewritten goes to a new place, so even a full disk needs some that are free. These
// are enough for the two ends of any write. On each disk but the index disk, two batches' records
// take 6 more, which may come out of these unless the disk's size is a multiple of 8.
pub const spare_blocks = 2 * blocks_per_piece

// A directory is a header and then its entries. Each entry lists the blocks of one piece.
pub const header_size = 16
pub const entry_size = 4 + 4 * blocks_per_piece
pub const directory_size = directory_blocks * block_size
pub const max_entries = (directory_size - header_size) / entry_size

// Block 0 holds the label, so in an entry it can stand for a block that was never written.
pub const unwritten = 0

pub type EntryCount = Int where 0 <= it <= max_entries
pub type Entry = Int where 0 <= it < max_entries
pub type BlockOfPiece = Int where 0 <= it < blocks_per_piece

// A disk has two places for its directory and, if it's the index disk, two for the catalog.
pub type Slot = first | second

pub fn Slot.other(self) -> Slot {
  claim result != self

  if self is :first { :second } else { :first }
}

pub fn directory_start(slot: Slot) -> Block { 1 + Int(slot) * directory_blocks }

pub fn catalog_start(slot: Slot) -> Block { 1 + 2 * directory_blocks + Int(slot) * catalog_blocks }

pub fn data_start(label: Label) -> Block {
  catalog_start(:first) + if label.is_index { 2 * catalog_blocks } else { 0 }
}

pub fn entry_start(entry: EntryCount) -> Size { header_size + entry * entry_size }

// Where an entry has the number of one of its blocks, which that block's checksum follows.
pub fn pointer_start(entry: Entry, index: BlockOfPiece) -> Size {
  entry_start(entry) + 4 + 4 * index
}

pub spec fn is_in_directory(block: Int, slot: Slot) -> Bool {
  directory_start(slot) <= block < directory_start(slot) + directory_blocks
}

pub spec fn is_in_catalog(block: Int, slot: Slot) -> Bool {
  catalog_start(slot) <= block < catalog_start(slot) + catalog_blocks
}

pub spec fn is_for_data(block: Int, label: Label) -> Bool {
  data_start(label) <= block < label.blocks
}

pub proof fn no_block_has_two_uses(block: Block, label: Label) {
  spec areas = [
    block == 0,
    is_in_directory(block, :first),
    is_in_directory(block, :second),
    label.is_index and is_in_catalog(block, :first),
    label.is_index and is_in_catalog(block, :second),
    is_for_data(block, label),
  ]

  claim every i in 0..areas.size {
    every j in 0..i { not (areas[i] and areas[j]) }
  }
}

// How many pieces a disk can hold. Each counts as whole, so that a file can always finish its last
// piece on the disk where it began it.
pub fn capacity(label: Label) -> Int {
  (label.blocks - data_start(label) - spare_blocks) / blocks_per_piece
}

// The part of a range of bytes that falls in one piece or one block. It begins `before` bytes into
// the range, and `start` bytes into the piece or the block.
pub data Overlap { before: Offset, start: Offset, size: Offset }

// Returns how the range from `offset` to `end` overlaps the piece or block that begins at `base`.
pub fn Overlap.of(offset: Offset, end: Offset, base: Offset, unit: Offset) -> Overlap {
  require offset <= end, base <= end, offset <= base + unit

  from = max(offset, base)
  Overlap { before: from - offset, start: from - base, size: min(end, base + unit) - from }
}
