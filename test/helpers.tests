// Helpers that the tests share.

import crc
import ../drive { Block, Drive, Insertion, block_size }
import ../label { Label }
import ../name { Name }
import ../simulator { Floppy }

pub fn named(text: Str) -> Name { Name.parse(text) else panic("{text} isn't a valid name") }

pub fn small_label(text: Str) -> Label {
  Label { serial: 73, name: named(text), blocks: 64, is_index: false }
}

// Returns bytes that have no zeros, and differ from one block and one seed to the next.
pub fn pattern(size: Size, seed: Int = 0) -> List<u8> {
  List.filled_by(size, at => u8(1 + (at + seed * 7) % 251))
}

// Both ends are included.
pub fn blocks_between(first: Block, last: Block) -> List<Block> {
  List.filled_by(last + 1 - first, n => Block(first + n))
}

// The headers of a disk's two directories, leaving out any that's blank or has been erased.
pub fn headers_on(floppy: Floppy) -> List<List<u8>> {
  both = [1, 5].map(block => copy floppy.bytes[block * 1024..][..16])
  both.filter(header => header.load_le32(12) == crc.crc32(0, header[..12]))
}

// What a failed write leaves in its block. The port allows any of these.
pub type Remains = old_bytes | new_bytes | junk

// Stands in front of a drive, and fails the transfers that have these numbers, counting from 0. It
// takes two in a row to fail a read, which is tried again.
pub data FlakyDrive { failing: List<Int> = [], remains: Remains = :old_bytes, transfers: Int = 0 }

pub FlakyDrive is Drive {
  forward insertion

  fn read(edit self, insertion: Insertion, block: Block, edit bytes: [u8]) -> Drive.read {
    if not @fails_next() { return Drive.read(insertion, block, edit bytes) }
    bytes.fill(0)
    :failed
  }

  fn write(edit self, insertion: Insertion, block: Block, bytes: [u8]) -> Drive.write {
    if not @fails_next() { return Drive.write(insertion, block, bytes) }
    match @remains {
      :old_bytes => {}
      :new_bytes => _ = Drive.write(insertion, block, bytes)
      :junk => _ = Drive.write(insertion, block, pattern(block_size, 99))
    }

    :failed
  }
}

fn FlakyDrive.fails_next(edit self) -> Bool {
  @transfers += 1
  @failing.has(@transfers - 1)
}
