// Gets the current version of one of a set's disks into the drive, and loads its directory.

must only panic explicitly

import ./catalog { Catalog, index_disk }
import ./directory { Directory }
import ./drive { DiskError }
import ./index
import ./mount { Mounted }
import ./piece_map { DiskId }

pub fn begin(catalog: Catalog, id: DiskId, edit directory: Directory) -> Mounted fails DiskError {
  label = catalog.label_of(id)
  mount.obtain(label.name, () => {
    disk = if id == index_disk { index.verify(catalog).disk } else { mount.mount(label) }
    directory.load(disk, catalog.disks[id].version, (file, piece) => {
      catalog.pieces.disk_of(file, piece) == id
    })

    disk
  })
}
