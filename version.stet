// How the catalog names a disk's directory, and how it tells batches apart.
//
// A batch that writes to any disk but the index disk has a mark. It leaves that in the catalog
// before it starts, and in each directory that it saves. So a later directory with a mark that the
// catalog has is what an unfinished batch left, and any other shows that the catalog is an old one.

must not panic

import ./layout { Slot }

pub const no_mark: u32 = 0

// The stamp is the revision of the catalog that would finish the batch. A batch that's tried again,
// or made from a copy of the index disk, may have the same stamp, but not the same mark.
pub data BatchId { stamp: u32, mark: u32 }

// Names a disk's current directory. The stamp is that of the batch which wrote it, or 0 if none
// has. The marks are those of batches that have begun since then and haven't finished, either of
// which may have left a directory on the disk.
pub data Version {
  stamp: u32 = 0,
  slot: Slot = :second,
  checksum: u32 = 0,
  mark: u32 = no_mark,
  earlier_mark: u32 = no_mark,
}

pub fn Version.has_mark(self, mark: u32) -> Bool {
  mark != no_mark and (mark == @mark or mark == @earlier_mark)
}

pub fn Version.has_latest_mark(self, mark: u32) -> Bool { @mark == mark }

pub fn Version.has_two_marks(self) -> Bool { @earlier_mark != no_mark }

// Makes this the latest mark. If there are two already, the earlier one is dropped.
pub fn Version.push_mark(edit self, mark: u32) { (@mark, @earlier_mark) = (mark, @mark) }

// The same, unless it's there already or is no mark.
pub fn Version.add_mark(edit self, mark: u32) {
  if mark != no_mark and not @has_mark(mark) { @push_mark(mark) }
}

// Takes this mark off again, if it's the latest.
pub fn Version.withdraw_mark(edit self, mark: u32) {
  if @has_latest_mark(mark) { (@mark, @earlier_mark) = (@earlier_mark, no_mark) }
}

pub fn Version.drop_marks(edit self) { (@mark, @earlier_mark) = (no_mark, no_mark) }
