// Gets the current version of one of a set's disks into the drive, and loads its directory.

must only panic explicitly

import ./catalog { Catalog, index_disk }
import ./directory { Directory }
import ./drive { DiskError, Insertion, Reason }
import ./freshness { was_not_newer, was_not_outdated }
import ./index
import ./layout { data_start }
import ./mount { Mounted }
import ./piece_map { DiskId }
import ./version { no_mark }

// The visit failed, and one of the floppies that were tried had this very batch already. So the
// index disk is an old copy.
pub data Repeat { error: DiskError }

// Whether the disk that's in the drive during this insertion was found to be the version of this
// one that the catalog names.
pub spec fn was_current(insertion: Insertion, catalog: Catalog, id: DiskId) -> Bool {
  version = catalog.disks[id].version
  was_not_outdated(insertion, version)
    and if id == index_disk {
      index.had_revision(insertion, catalog.revision)
    } else {
      was_not_newer(insertion, version)
    }
}

// Begins a visit for the batch that has this mark.
pub fn begin(catalog: Catalog, id: DiskId, edit directory: Directory, mark: u32) -> Mounted
    fails DiskError | Repeat {
  claim if succeeds { result.label == catalog.label_of(id) }
  claim if succeeds { was_current(result.insertion, catalog, id) }
  claim if succeeds {
    directory.space.start == data_start(result.label) and directory.space.end == result.label.blocks
  }

  // A disk that has this very batch already isn't let through.
  claim if succeeds and id != index_disk {
    last freshness.look_at_spare(result, _, mark) returned :harmless
  }

  // Each block is reserved that the disk's directory lists for a piece which the catalog puts here.
  claim if succeeds {
    any Directory.read_version(read, disk, _) returned stored {
      disk.insertion == result.insertion and every entry in 0..stored {
        if read.file_of(entry) is some(file)
            and catalog.pieces.disk_of(file, read.piece_of(entry)) == id {
          read.is_reserved_in(entry, directory.space)
        }
      }
    }
  }

  (label, version) = (catalog.label_of(id), catalog.disks[id].version)
  var has_seen_repeat = false
  mount.obtain(label.name, () => {
    disk = if id == index_disk { index.verify(catalog).disk } else { mount.mount(label) }
    if id != index_disk {
      spare = freshness.look_at_spare(disk, version, mark)
      if spare is :repeat { has_seen_repeat = true }
      if spare is not :harmless { fail Reason.newer }
    }

    directory.load(disk, version, (file, piece) => catalog.pieces.disk_of(file, piece) == id)
    disk
  }) catch error {
    if has_seen_repeat { fail Repeat { error } }
    fail error
  }
}

// The same, for reads and for a batch that has no mark yet. Neither can be a repeat.
pub fn begin_without_mark(catalog: Catalog, id: DiskId, edit directory: Directory) -> Mounted
    fails DiskError {
  begin(catalog, id, edit directory, no_mark) catch Repeat(repeat) { fail repeat.error }
}
