// Finds a free block that the drive can write to. Bad blocks aren't recorded, so each batch meets
// them afresh.

must only panic explicitly

import ./drive { Block, Drive, Reason, block_size }
import ./free_space { FreeSpace, hash_of }
import ./mount { Mounted }

// Tries the first block and then each that's free, and returns the one that took the bytes.
pub fn write_past_bad_blocks(
  disk: Mounted,
  edit space: FreeSpace,
  first: Block,
  bytes: [u8],
) -> Block fails Reason {
  spec was = old space

  require bytes.size == block_size
  claim before Drive.write(insertion, target, _) {
    insertion == disk.insertion and (target == first or was.is_free(target))
  }

  claim if succeeds {
    any Drive.write(_, target, sent) returned :done { target == result and sent == bytes }
  }

  claim if succeeds {
    result == first or (was.is_free(result) and space.is_taken(result))
  }

  claim every block: Block {
    if was.is_taken(block) { space.is_taken(block) }
  }

  claim every block: Block {
    if space.is_free(block) { was.is_free(block) }
  }

  // Only a failed write is tried again, and the 17th on a disk never is.
  claim before Drive.write {
    was.passed_over + Drive.write.calls.size <= 16
      and every Drive.write returned answer { answer is :failed }
  }

  claim if succeeds {
    space.passed_over == was.passed_over + Drive.write.calls.size - 1
  }

  // It gives up no sooner, unless no free block is left.
  claim if fails and every Drive.write returned answer { answer is :failed } {
    fails :drive_error
      and (was.passed_over + Drive.write.calls.size == 17
        or every block: Block { not space.is_free(block) })
  }

  var block = first
  loop {
    decreases 16 - space.passed_over
    invariant block == first or was.is_free(block)
    invariant every other: Block {
      if space.is_free(other) { was.is_free(other) }
    }

    disk.write(block, bytes) catch :drive_error {
      if not space.pass_over() { fail :drive_error }
      block = allocate(edit space, hash_of(bytes))
      continue
    }

    return block
  }
}

// After a bad block, running out is the drive's fault, and not the batch's.
pub fn allocate(edit space: FreeSpace, hash: u16) -> Block fails Reason {
  space.allocate(hash)
    else fail if space.passed_over > 0 { Reason.drive_error } else { :too_many_rewrites }
}
