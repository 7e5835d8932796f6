// Which blocks of the inserted disk are free. This is never stored, so it can't disagree with the
// directory that it's worked out from.

must not panic

import ./drive { Block, max_blocks }

// Block 0 holds the label, so it's never free.
type Boundary = Int where 1 <= it <= max_blocks

// How many bad blocks a batch has met on this disk. It may pass over 16.
type PassedOver = Int where 0 <= it <= 16

// Blocks are handed out in rising order, and none is given back before the disk's next insertion.
// So what was there before a batch is still there if the batch is cut short.
pub type FreeSpace {
  reserved: [u8; max_blocks / 8],
  pub readonly start: Boundary,
  next: Boundary,
  pub readonly end: Boundary,
  pub readonly passed_over: PassedOver,
}
  claim @start <= @next

pub fn FreeSpace.new(start: Boundary, end: Boundary) -> FreeSpace {
  FreeSpace { reserved: [0; max_blocks / 8], start, next: start, end, passed_over: 0 }
}

pub fn FreeSpace.is_reserved(self, block: Block) -> Bool {
  @reserved[block / 8] & bit_of(block) != 0
}

pub fn FreeSpace.is_free(self, block: Block) -> Bool {
  @next <= block < @end and not @is_reserved(block)
}

// Whether this is a block for data that's been reserved or handed out.
pub spec fn FreeSpace.is_taken(self, block: Int) -> Bool {
  @start <= block < @end and (block < @next or @is_reserved(block))
}

// Notes that the directory lists a block. Returns false if it wasn't free.
pub fn FreeSpace.reserve(edit self, block: Block) -> Bool {
  claim result == (old self).is_free(block)
  claim every other: Block {
    @is_reserved(other) == ((old self).is_reserved(other) or (result and other == block))
  }

  if not @is_free(block) { return false }
  @reserved[block / 8] |= bit_of(block)
  true
}

pub fn FreeSpace.allocate(edit self) -> Block? {
  claim if result is some(block) { (old self).is_free(block) and not @is_free(block) }
  claim every block: Block {
    if (old self).is_free(block) { result is not none }
  }

  claim every block: Block {
    if @is_free(block) { (old self).is_free(block) }
  }

  for block in @next..@end {
    if not @is_reserved(block) {
      @next = block + 1
      return block
    }
  }

  none
}

// Notes that a block which was handed out is bad. Returns false if that's one too many.
pub fn FreeSpace.pass_over(edit self) -> Bool {
  @passed_over = PassedOver.of(@passed_over + 1) else return false
  true
}

fn bit_of(block: Block) -> u8 { u8(1) << (block % 8) }
