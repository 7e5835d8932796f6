// What a batch leaves on each disk but the index disk, so that its catalog can be rebuilt.

must only panic explicitly

import ./catalog { Catalog, Version, catalog_size }
import ./directory { Directory, sealed_checksum }
import ./drive { Reason }
import ./mount { Mounted }
import ./name { Name }

// The catalog has the files and the pieces from after the batch, and the disks' versions from
// before it. The disks that the batch writes to have its mark. The holder is the one that this
// was read from.
pub data Record { catalog: Catalog, stamp: u32, mark: u32, holder: Name }

pub fn write(disk: Mounted, edit directory: Directory, catalog: Catalog) fails Reason {
  var bytes = [u8(0); catalog_size]
  catalog.encode(edit bytes)
  directory.write_record(disk, bytes)
}

// Reads the record of the directory that's loaded, which has this stamp and this mark.
pub fn read(disk: Mounted, directory: Directory, stamp: u32, mark: u32) -> Record fails Reason {
  var bytes = [u8(0); catalog_size]
  directory.read_record(disk, edit bytes)
  catalog = Catalog.decode_record(bytes, disk.label.serial) else fail :damaged

  // Once a directory isn't current, a later batch may put its own record in the same blocks.
  id = catalog.find_disk(disk.label.name) else fail :damaged
  is_own = Int(catalog.revision) + 1 == stamp and catalog.disks[id].version.attempt == mark
  if not is_own { fail :damaged }
  Record { catalog, stamp, mark, holder: disk.label.name }
}

// The version that a disk had before the batch, if it was in the set.
pub fn Record.version_before(self, name: Name) -> Version? {
  @catalog.disks[try @catalog.find_disk(name)].version
}

// Whether two catalogs have the same files and sizes, with each piece on the same disk.
pub spec fn has_same_files(a: Catalog, b: Catalog) -> Bool {
  identical(a.files, b.files) and identical(a.pieces, b.pieces)
}

// Returns the catalog that the batch saved, or would have.
pub fn Record.finished(self) -> Catalog {
  var saved = Catalog { ..@catalog, revision: @stamp }
  for edit disk in saved.disks {
    if disk.version.attempt != @mark { continue }
    disk.version = Version {
      stamp: @stamp,
      slot: disk.version.slot.other(),
      checksum: sealed_checksum(@mark),
    }
  }

  saved
}
