// Tells from a disk's two headers whether it's the version that a catalog names, or an old copy, or
// newer than that catalog.

must only panic explicitly

import crc
import ./drive { Drive, Insertion, Reason, block_size }
import ./header { Header }
import ./layout { EntryCount, directory_start, max_entries }
import ./mount { Mounted, is_blank }
import ./version { Version, no_mark }

// Whether the disk was found, during this insertion, to have this version's stamp. If the stamp is
// 0, there's no older copy that it could be.
pub spec fn was_not_outdated(insertion: Insertion, version: Version) -> Bool {
  version.stamp == 0
    or any Drive.read(during, block, bytes) returned :done {
      during == insertion
        and block == directory_start(version.slot)
        and bytes.le32(0) == version.stamp
    }
}

// Whether the spare slot was looked at during this insertion, and showed no later batch but one
// that this version knows to be unfinished.
pub spec fn was_not_newer(insertion: Insertion, version: Version) -> Bool {
  any Drive.read(during, block, bytes) returned answer {
    during == insertion
      and block == directory_start(version.slot.other())
      and (answer is :failed or (answer is :done and not shows_unknown_batch(bytes, version)))
  }
}

spec fn shows_unknown_batch(bytes: [u8], version: Version) -> Bool {
  bytes.size == block_size
    and bytes.load_le32(12) == crc.crc32_of(0, bytes[..12])
    and bytes.load_le32(8) <= max_entries
    and bytes.load_le32(0) > version.stamp
    and bytes.load_le32(4) != version.mark
    and bytes.load_le32(4) != version.earlier_mark
}

// What's in the slot that isn't current. An earlier directory is harmless, and so is a later one
// that the catalog knows to be unfinished. A repeat is from the very batch that's about to write
// to the disk. Only another index disk can have put it there, by making the same batch.
pub type Spare = harmless | unknown_batch | repeat

// The index disk has no need of this, since its catalog's revision shows how old it is.
pub fn look_at_spare(disk: Mounted, version: Version, own_mark: u32 = no_mark) -> Spare
    fails Reason {
  claim if fails { mount.has_read_failed() }
  claim if succeeds and result is :harmless { was_not_newer(disk.insertion, version) }

  // A disk that has this very batch already isn't let through.
  claim if succeeds and result is :harmless and own_mark != no_mark {
    every Drive.read(_, _, bytes) returned answer {
      answer is not :done
        or Header.decode(bytes) is not some(other)
        or other.batch.stamp <= version.stamp
        or other.batch.mark != own_mark
    }
  }

  // One failed read isn't enough to let a disk through.
  claim if succeeds and result is :harmless {
    (Drive.read returned :done or Drive.read.calls.size >= 2)
      and every Drive.read(_, _, bytes) returned answer {
        answer is not :done or not shows_unknown_batch(bytes, version)
      }
  }

  // A torn write can leave this block unreadable, which does the current version no harm.
  var block = [u8(0); block_size]
  disk.read(directory_start(version.slot.other()), edit block) catch :drive_error {
    return :harmless
  }

  batch = Header.decode(block)?.batch else return :harmless
  if batch.stamp <= version.stamp { return :harmless }
  if not version.has_mark(batch.mark) { return :unknown_batch }
  if batch.mark == own_mark { :repeat } else { :harmless }
}

// Reads the first block of the version's slot, and fails unless that has the version's stamp.
// Returns how many entries its header counts, or none if the version has no directory yet.
pub fn check_current(disk: Mounted, version: Version, edit block: [u8]) -> EntryCount?
    fails Reason {
  require block.size == block_size

  disk.read(directory_start(version.slot), edit block)
  found = Header.decode(block)
  if found is some(later) and later.batch.stamp > version.stamp { fail :newer }
  if version.stamp == 0 { return none }
  header = found else fail if is_blank(block) { Reason.outdated } else { :damaged }
  if header.batch.stamp < version.stamp { fail :outdated }
  header.count
}
