// Helpers that the tests share.

import ./drive { Drive, Operator }
import ./floppyset { BlockCount, DiskSet }
import ./label { Label }
import ./name { Name }
import ./simulator { Desk, Floppy }

pub fn named(text: Str) -> Name { Name.parse(text) else panic("{text} isn't a valid name") }

pub fn small_label(text: Str) -> Label {
  Label { serial: 73, name: named(text), blocks: 64, is_index: false }
}

// Makes a set of disks D0, D1 and so on, and leaves D0 in the drive. With 64 blocks, each disk
// holds four pieces.
pub fn new_set(disks: Size, blocks: BlockCount = 64, serial: u64 = 73) -> (DiskSet, Desk) {
  var desk = Desk.new(List.filled_by(disks, n => Floppy.blank("D{n}", blocks)))
  set = with Drive, Operator = edit desk {
    var created = DiskSet.create("D0", blocks, serial)
    for n in 1..disks { created.add_disk("D{n}", blocks) }
    created
  }

  desk.clear_history()
  (set, desk)
}

// Returns bytes that have no zeros, and differ from one block and one seed to the next.
pub fn pattern(size: Size, seed: Int = 0) -> List<u8> {
  List.filled_by(size, at => u8(1 + (at + seed * 7) % 251))
}
