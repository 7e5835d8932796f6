// Keeps the catalog on the index disk. There are two copies, so that neither a power cut nor one
// bad block can lose it.

must only panic explicitly

import ./catalog { Catalog, catalog_size, checksum_of, index_disk, revision_of }
import ./drive { DiskError, Drive, Insertion, Reason, block_size }
import ./layout { Slot, catalog_blocks, catalog_start, is_in_catalog }
import ./mount { Mounted }
import ./name { Name }

// Whether a copy of the catalog was read during this insertion, and had this revision.
pub spec fn had_revision(insertion: Insertion, revision: u32) -> Bool {
  any Drive.read(during, block, bytes) returned :done {
    during == insertion
      and (block == catalog_start(:first) or block == catalog_start(:second))
      and bytes.le32(0) == revision
  }
}

// The index disk, while it's in the drive. `current` is a slot that has the current catalog.
pub type Index { pub readonly disk: Mounted, current: Slot }

// Turns a blank disk into the index disk of a new or a rebuilt set.
pub fn create(edit catalog: Catalog) fails DiskError {
  claim before Drive.write(insertion, _, _) {
    last mount.find_blank((old catalog).label_of(index_disk)) returned insertion
  }

  index = Index { disk: mount.format(catalog.label_of(index_disk)), current: :second }
  index.save(edit catalog)
}

// Reads the catalog from the disk in the drive, which has to be the index disk with this name.
pub fn load(name: Name, serial: u64?) -> Catalog fails Reason {
  load_from(mount.mount_named(name, serial))
}

// The same, for a disk whose label has been read.
pub fn load_from(disk: Mounted) -> Catalog fails Reason {
  label = disk.label
  if not label.is_index { fail :not_index }

  var bytes = [u8(0); catalog_size]
  _ = read_newest(disk, edit bytes)
  Catalog.decode(bytes, label) else fail :damaged
}

// Fails unless the disk in the drive is the index disk, and holds this very catalog.
pub fn verify(catalog: Catalog) -> Index fails Reason {
  claim if succeeds { had_revision(result.disk.insertion, catalog.revision) }

  // Both copies were read, and neither was a whole one of a later revision.
  claim if succeeds {
    every slot: Slot {
      any read_copy(disk, source, _) returned found {
        disk.insertion == result.disk.insertion
          and source == slot
          and (found else 0) <= catalog.revision
      }
    }
  }

  verify_on(mount.mount(catalog.label_of(index_disk)), catalog)
}

// The same, for a disk that has been found to have the index disk's label.
pub fn verify_on(disk: Mounted, catalog: Catalog) -> Index fails Reason {
  claim if succeeds { identical(result.disk, disk) }
  claim if succeeds { had_revision(disk.insertion, catalog.revision) }

  var bytes = [u8(0); catalog_size]
  (current, revision) = read_newest(disk, edit bytes)
  if revision > catalog.revision { fail :newer }
  if revision < catalog.revision { fail :outdated }

  found = checksum_of(bytes)
  catalog.encode(edit bytes)
  if found != checksum_of(bytes) { fail :outdated }
  Index { disk, current }
}

// Gets the index disk that holds this very catalog into the drive.
pub fn obtain(catalog: Catalog) -> Index fails DiskError {
  mount.obtain(catalog.disks[index_disk].name, () => verify(catalog))
}

// Fails unless the index disk has stayed in the drive since this insertion began.
fn resume(catalog: Catalog, insertion: Insertion) -> Index fails DiskError {
  label = catalog.disks[index_disk].name
  index = verify(catalog) catch reason { fail DiskError { label, reason } }
  if index.disk.insertion != insertion { fail DiskError { label, reason: :swapped } }
  index
}

// Makes a draft the current catalog, on the index disk and then in memory. If it's given an
// insertion, no other will do, so it doesn't ask for the disk.
pub fn replace_catalog(edit catalog: Catalog, edit draft: Catalog, during: Insertion? = none)
    fails DiskError {
  claim before Drive.write(insertion, _, _) { during is none or during == insertion }
  claim before Drive.write(insertion, block, _) {
    block > 0 and mount.was_identified(insertion, (old catalog).label_of(index_disk))
  }

  claim before Drive.write(insertion, _, _) { had_revision(insertion, (old catalog).revision) }
  claim before Drive.write(_, block, _) {
    is_in_catalog(block, :first) or is_in_catalog(block, :second)
  }

  claim if fails { identical(catalog, old catalog) }
  claim if succeeds {
    Drive.write called and every Drive.write returned answer { answer is :done }
  }

  index = if during is some(insertion) { resume(catalog, insertion) } else { obtain(catalog) }
  index.save(edit draft)
  catalog = draft
}

pub fn next_revision(catalog: Catalog) -> u32 fails Reason {
  catalog.revision.checked_add(1) else fail :worn_out
}

// Saves a draft as the next revision. The copy that's known to be good is overwritten last.
fn Index.save(self, edit draft: Catalog) fails DiskError {
  {
    draft.revision = next_revision(draft)
    var bytes = [u8(0); catalog_size]
    draft.encode(edit bytes)

    // A write that the drive refused has changed nothing, but one that broke off may have landed.
    write_copy(@disk, @current.other(), bytes) catch reason {
      fail if reason is :swapped | :protected { reason } else { Reason.in_doubt }
    }

    write_copy(@disk, @current, bytes) catch _ { fail Reason.in_doubt }
  } catch reason {
    fail DiskError { label: @disk.label.name, reason }
  }
}

// Leaves the newest whole copy in the buffer, and returns its slot and revision.
fn read_newest(disk: Mounted, edit bytes: [u8; catalog_size]) -> (Slot, u32) fails Reason {
  first = read_copy(disk, :first, edit bytes)
  second = read_copy(disk, :second, edit bytes)
  if second is some(revision) and (first is not some(rival) or revision >= rival) {
    return (:second, revision)
  }

  reread = read_copy(disk, :first, edit bytes) else fail :damaged
  if first is some(revision) and reread != revision { fail :damaged }
  (:first, reread)
}

// Returns the copy's revision, or none if it's torn or can't be read.
fn read_copy(disk: Mounted, slot: Slot, edit bytes: [u8; catalog_size]) -> u32? fails Reason {
  claim if fails { mount.has_read_failed() }
  claim if succeeds and result is some(revision) { had_revision(disk.insertion, revision) }

  for part in 0..catalog_blocks {
    at = part * block_size
    disk.read(catalog_start(slot) + part, edit bytes[at..at + block_size]) catch :drive_error {
      return none
    }
  }

  revision_of(bytes)
}

fn write_copy(disk: Mounted, slot: Slot, bytes: [u8; catalog_size]) fails Reason {
  for part in 0..catalog_blocks {
    disk.write(catalog_start(slot) + part, bytes[part * block_size..(part + 1) * block_size])
  }
}
