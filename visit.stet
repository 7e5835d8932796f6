// Gets the current version of one of a set's disks into the drive, and loads its directory.

must only panic explicitly

import ./catalog { Catalog, index_disk }
import ./directory { Directory, was_not_newer, was_not_outdated }
import ./drive { DiskError, Insertion }
import ./index
import ./layout { data_start }
import ./mount { Mounted }
import ./piece_map { DiskId }

// Whether the disk that's in the drive during this insertion was found to be the version of this
// one that the catalog names.
pub spec fn was_current(insertion: Insertion, catalog: Catalog, id: DiskId) -> Bool {
  version = catalog.disks[id].version
  was_not_outdated(insertion, version)
    and if id == index_disk {
      index.had_revision(insertion, catalog.revision)
    } else {
      was_not_newer(insertion, version)
    }
}

pub fn begin(catalog: Catalog, id: DiskId, edit directory: Directory) -> Mounted fails DiskError {
  claim if succeeds { result.label == catalog.label_of(id) }
  claim if succeeds { was_current(result.insertion, catalog, id) }
  claim if succeeds {
    directory.space.start == data_start(result.label) and directory.space.end == result.label.blocks
  }

  // Each block is reserved that the disk's directory lists for a piece which the catalog puts here.
  claim if succeeds {
    any Directory.read_version(read, disk, _) returned stored {
      disk.insertion == result.insertion and every entry in 0..stored {
        if read.file_of(entry) is some(file)
            and catalog.pieces.disk_of(file, read.piece_of(entry)) == id {
          read.is_reserved_in(entry, directory.space)
        }
      }
    }
  }

  label = catalog.label_of(id)
  mount.obtain(label.name, () => {
    disk = if id == index_disk { index.verify(catalog).disk } else { mount.mount(label) }
    directory.load(disk, catalog.disks[id].version, (file, piece) => {
      catalog.pieces.disk_of(file, piece) == id
    })

    disk
  })
}
