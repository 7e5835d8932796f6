// Gets the current version of one of a set's disks into the drive, and loads its directory.

must only panic explicitly

import ./catalog { Catalog, index_disk }
import ./directory { Directory, was_not_newer, was_not_outdated }
import ./drive { DiskError, Insertion }
import ./index
import ./mount { Mounted }
import ./piece_map { DiskId }

// Whether the disk that's in the drive during this insertion was found to be the version of this
// one that the catalog names.
pub spec fn was_current(insertion: Insertion, catalog: Catalog, id: DiskId) -> Bool {
  version = catalog.disks[id].version
  was_not_outdated(insertion, version)
    and if id == index_disk {
      index.had_revision(insertion, catalog.revision)
    } else {
      was_not_newer(insertion, version)
    }
}

pub fn begin(catalog: Catalog, id: DiskId, edit directory: Directory) -> Mounted fails DiskError {
  claim if succeeds { result.label == catalog.label_of(id) }
  claim if succeeds { was_current(result.insertion, catalog, id) }

  label = catalog.label_of(id)
  mount.obtain(label.name, () => {
    disk = if id == index_disk { index.verify(catalog).disk } else { mount.mount(label) }
    directory.load(disk, catalog.disks[id].version, (file, piece) => {
      catalog.pieces.disk_of(file, piece) == id
    })

    disk
  })
}
