// Makes a new index disk from the records on a set's other disks.

must only panic explicitly

import ./catalog { Catalog, index_disk }
import ./directory { Directory }
import ./drive { DiskError, Drive, Insertion, Operator, Reason }
import ./evidence { max_listed }
import ./index
import ./layout { is_in_catalog }
import ./mount
import ./name { Name }
import ./record
import ./recovery
import ./refusal { Refusal, checked_name }
import ./survey { Survey }

// The floppy that's to be the new index disk.
pub type Replacement = blank | old_copy

pub fn rebuild(labels: [Str], onto: Replacement, serial: u64?) -> Catalog
    fails Refusal | DiskError {
  // A bad list is refused before any disk is asked for, and no other is.
  spec is_bad = not 1 <= labels.size <= 15 or any i in 0..labels.size {
    Name.parse(labels[i]) is none
      or any j in 0..i { Name.parse(labels[j]) == Name.parse(labels[i]) }
  }

  claim (fails Refusal(_)) == is_bad
  claim before survey.run { not is_bad }
  claim before Operator.ask_for { not is_bad }

  // Each listed disk is asked for once, with one more visit at most, and then the new index disk.
  claim Operator.ask_for.calls.size <= labels.size + 2

  // The files and the places of their pieces are all from one record, or all from the copy, so a
  // lost piece isn't empty.
  claim if succeeds {
    any survey.run returned found {
      record.has_same_files(result, found.chosen.catalog) or any check_copy returned passed {
        found.chosen.is_all_that_was_missed(passed.0) and record.has_same_files(result, passed.0)
      }
    }
  }

  // It writes only to a floppy that was found to be blank, or to the catalog of a copy that passed.
  claim before Drive.write(insertion, block, _) {
    survey.run returned _ and match onto {
      :blank => any mount.find_blank(label) returned found { found == insertion and label.is_index }
      :old_copy => (is_in_catalog(block, :first) or is_in_catalog(block, :second))
        and any check_copy returned passed { passed.1 == insertion }
    }
  }

  if labels.is_empty() { fail Refusal.no_labels }
  var names = [checked_name(labels[0]); max_listed]
  for position, label in labels {
    name = checked_name(label)
    if names[..position].has(name) { fail Refusal.repeated_label(name) }
    if position == max_listed { fail Refusal.too_many_disks }
    names[position] = name
  }

  surveyed = survey.run(names[..labels.size], serial)
  var catalog = recovery.with_batch(surveyed)
  match onto {
    :blank => {
      catalog.lose_index_pieces()
      index.create(edit catalog)
    }
    :old_copy => update_copy(edit catalog, surveyed)
  }

  catalog
}

// Only the copy's catalog is replaced, so if that breaks off, the copy is accepted again.
//
// rebuild's proof goes by these claims. Without them its search may be too long for `stet add`.
fn update_copy(edit rebuilt: Catalog, surveyed: Survey) fails DiskError {
  claim Operator.ask_for.calls.size <= 1
  claim if succeeds {
    record.has_same_files(rebuilt, old rebuilt) or any check_copy returned passed {
      surveyed.chosen.is_all_that_was_missed(passed.0) and record.has_same_files(rebuilt, passed.0)
    }
  }

  claim before Drive.write(insertion, block, _) {
    (is_in_catalog(block, :first) or is_in_catalog(block, :second))
      and any check_copy returned passed { passed.1 == insertion }
  }

  var (own, insertion) =
    mount.obtain(rebuilt.disks[index_disk].name, () => check_copy(rebuilt, surveyed))
  if own.last_index_write() != rebuilt.last_index_write() {
    rebuilt = recovery.without_batch(surveyed, own)
  }

  // This floppy, or the one that the records describe, may itself have been rebuilt on a blank one.
  rebuilt.disks[index_disk].version = own.disks[index_disk].version
  rebuilt.lost_stamp = own.lost_stamp

  rebuilt.revision = max(rebuilt.revision, own.revision)
  index.replace_catalog(edit own, edit rebuilt, during: insertion)
}

// Fails unless the disk in the drive is a copy of the index disk with the pieces that the rebuilt
// catalog expects, or one that can leave its batch out. Returns the copy's own catalog.
fn check_copy(rebuilt: Catalog, surveyed: Survey) -> (Catalog, Insertion) fails Reason {
  claim if succeeds {
    mount.was_identified(result.1, rebuilt.label_of(index_disk))
      and index.had_revision(result.1, result.0.revision)
      and (result.0.last_index_write() == rebuilt.last_index_write()
        or (surveyed.can_be_left_out and surveyed.chosen.is_all_that_was_missed(result.0)))
  }

  label = rebuilt.label_of(index_disk)
  disk = mount.mount_named(label.name, label.serial)
  own = index.load_from(disk)
  if disk.label != label { fail :other_disk(label.name) }
  keeps_batch = own.last_index_write() == rebuilt.last_index_write()
  if not keeps_batch
      and not (surveyed.can_be_left_out and surveyed.chosen.is_all_that_was_missed(own)) {
    fail :other_pieces
  }

  _ = index.verify_on(disk, own)
  var directory = Directory.new()
  pieces = if keeps_batch { rebuilt.pieces } else { own.pieces }
  directory.load(disk, own.disks[index_disk].version, (file, piece) => {
    pieces.disk_of(file, piece) == index_disk
  })

  (own, disk.insertion)
}
