// Has the package's public modules proved together, with the rules that take more than one call.

import ./catalog { Catalog, catalog_size, index_disk }
import ./drive
import ./floppyset
import ./piece_map { FileId }
import ./simulator

// A catalog loads with the files and the pieces that it was saved with. That it loads at all is
// only tested.
pub fn saved_and_loaded(catalog: Catalog) -> Catalog? {
  claim if result is some(loaded) {
    every id, file in catalog.files { loaded.files[id] == file }
  }

  claim if result is some(loaded) {
    every file: FileId, piece: u16 {
      loaded.pieces.disk_of(file, piece) == catalog.pieces.disk_of(file, piece)
        and loaded.pieces.kept_of(file, piece) == catalog.pieces.kept_of(file, piece)
    }
  }

  var bytes = [u8(0); catalog_size]
  catalog.encode(edit bytes)
  Catalog.decode(bytes, catalog.label_of(index_disk))
}
