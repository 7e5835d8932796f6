// Makes a new index disk from the records on a set's other disks.

must only panic explicitly

import ./catalog { Catalog, index_disk }
import ./directory { Directory }
import ./drive { DiskError, Insertion, Reason }
import ./evidence { max_listed }
import ./index
import ./mount
import ./refusal { Refusal, checked_name }
import ./survey

// The floppy that's to be the new index disk.
pub type Replacement = blank | old_copy

pub fn rebuild(labels: [Str], onto: Replacement, serial: u64?) -> Catalog
    fails Refusal | DiskError {
  if labels.is_empty() { fail Refusal.no_labels }
  var names = [checked_name(labels[0]); max_listed]
  for position, label in labels {
    name = checked_name(label)
    if names[..position].has(name) { fail Refusal.repeated_label(name) }
    if position == max_listed { fail Refusal.too_many_disks }
    names[position] = name
  }

  var catalog = survey.recover(names[..labels.size], serial)
  match onto {
    :blank => {
      catalog.lose_index_pieces()
      index.create(edit catalog)
    }
    :old_copy => update_copy(edit catalog)
  }

  catalog
}

// Only the copy's catalog is replaced, so if that's cut short, the copy is accepted again.
fn update_copy(edit rebuilt: Catalog) fails DiskError {
  var (own, insertion) = mount.obtain(rebuilt.disks[index_disk].name, () => check_copy(rebuilt))

  // This floppy, or the one that the records describe, may itself have been rebuilt on a blank one.
  rebuilt.disks[index_disk].version = own.disks[index_disk].version
  rebuilt.lost_stamp = own.lost_stamp

  rebuilt.revision = max(rebuilt.revision, own.revision)
  index.replace_catalog(edit own, edit rebuilt, during: insertion)
}

// Fails unless the disk in the drive is a copy of the index disk with the pieces that the rebuilt
// catalog expects. Returns the copy's own catalog.
fn check_copy(rebuilt: Catalog) -> (Catalog, Insertion) fails Reason {
  label = rebuilt.label_of(index_disk)
  own = index.load(label.name, label.serial)
  if own.label_of(index_disk) != label { fail :other_disk(label.name) }
  if own.last_index_write() != rebuilt.last_index_write() { fail :other_pieces }

  disk = index.verify(own).disk
  var directory = Directory.new()
  directory.load(disk, own.disks[index_disk].version, (file, piece) => {
    rebuilt.pieces.disk_of(file, piece) == index_disk
  })

  (own, disk.insertion)
}
