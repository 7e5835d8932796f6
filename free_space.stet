// Which blocks of the inserted disk are free. This is never stored, so it can't disagree with the
// directory that it's worked out from.

must not panic

import xxh { xxh64 }
import ./drive { Block, max_blocks }

// Block 0 holds the label, so it's never free.
type Boundary = Int where 1 <= it <= max_blocks

// How many bad blocks a batch has met on this disk. It may pass over 16.
type PassedOver = Int where 0 <= it <= 16

// No block that the directory listed is handed out before the disk's next insertion. So what was
// there before a batch is still there if the batch breaks off.
pub type FreeSpace {
  reserved: [u8; max_blocks / 8],
  handed_out: [u8; max_blocks / 8],

  // The hash that an entry which isn't live gives each block, or else 0. A rebuild may bring that
  // entry back, and would then take other bytes with the same hash for its own.
  former: [u16; max_blocks],
  pub readonly start: Boundary,
  next: Boundary,
  pub readonly end: Boundary,
  pub readonly passed_over: PassedOver,
}
  claim every block in 0..@next { not @is_free(block) }

pub fn FreeSpace.new(start: Boundary, end: Boundary) -> FreeSpace {
  FreeSpace {
    reserved: [0; max_blocks / 8],
    handed_out: [0; max_blocks / 8],
    former: [0; max_blocks],
    start,
    next: start,
    end,
    passed_over: 0,
  }
}

// A data block's checksum. A CRC wouldn't do, since it stays the same when a record that ends in
// its own CRC is replaced.
pub fn hash_of(block: [u8]) -> u16 { u16.wrap(xxh64(block)) }

pub fn FreeSpace.is_reserved(self, block: Block) -> Bool {
  @reserved[block / 8] & bit_of(block) != 0
}

pub fn FreeSpace.is_free(self, block: Block) -> Bool {
  @start <= block < @end and not @is_reserved(block) and @handed_out[block / 8] & bit_of(block) == 0
}

// Whether this is a block for data that's been reserved or handed out.
pub spec fn FreeSpace.is_taken(self, block: Int) -> Bool {
  @start <= block < @end and not @is_free(block)
}

pub fn FreeSpace.note_former(edit self, block: Block, hash: u16) { @former[block] = hash }

// Whether bytes with this hash could be taken for what this block used to hold.
pub fn FreeSpace.would_mislead(self, block: Block, hash: u16) -> Bool { @former[block] == hash }

// Notes that the directory lists a block. Returns false if it wasn't free.
pub fn FreeSpace.reserve(edit self, block: Block) -> Bool {
  claim result == (old self).is_free(block)
  claim every other: Block {
    @is_reserved(other) == ((old self).is_reserved(other) or (result and other == block))
  }

  if not @is_free(block) { return false }
  @reserved[block / 8] |= bit_of(block)
  true
}

// Hands out the first free block in which bytes with this hash wouldn't mislead, or else the first.
pub fn FreeSpace.allocate(edit self, hash: u16? = none) -> Block? {
  claim if result is some(block) { (old self).is_free(block) }
  claim every block: Block {
    if (old self).is_free(block) { result is not none }
  }

  claim every block: Block {
    @is_free(block) == ((old self).is_free(block) and result != block)
  }

  claim if result is some(chosen) and hash is some(new) and @would_mislead(chosen, new) {
    every block: Block {
      if @is_free(block) { @would_mislead(block, new) }
    }
  }

  first = try @find_free(none)
  block = @find_free(hash) else first
  @next = first
  @handed_out[block / 8] |= bit_of(block)
  block
}

fn FreeSpace.find_free(self, unlike: u16?) -> Block? {
  for block in @next..@end {
    if @is_free(block) and unlike != @former[block] { return block }
  }

  none
}

// Frees a block that was handed out.
pub fn FreeSpace.give_back(edit self, block: Block) {
  claim every other: Block {
    other == block or @is_free(other) == (old self).is_free(other)
  }

  @next = max(min(@next, block), @start)
  @handed_out[block / 8] &= ~bit_of(block)
}

// Notes that a block which was handed out is bad. Returns false if that's one too many.
pub fn FreeSpace.pass_over(edit self) -> Bool {
  @passed_over = PassedOver.of(@passed_over + 1) else return false
  true
}

fn bit_of(block: Block) -> u8 { u8(1) << (block % 8) }
