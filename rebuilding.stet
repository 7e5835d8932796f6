// Makes a new index disk from the records on a set's other disks, in three stages:
//
//   1. survey.stet reads the listed disks, and evidence.stet chooses a batch from what they show.
//   2. If the new index disk is an old copy, copy_fit.stet decides whether that batch comes back.
//   3. recovery.stet builds the catalog, which is then saved.

must only panic explicitly

import ./catalog { Catalog, index_disk }
import ./copy_fit { Fit, may_leave_out }
import ./directory { Directory }
import ./drive { DiskError, Drive, Insertion, Operator, Reason }
import ./evidence { max_listed }
import ./index
import ./layout { is_in_catalog }
import ./mount
import ./name { Name }
import ./record
import ./recovery
import ./refusal { Refusal, checked_name }
import ./survey { Survey }

// The floppy that's to be the new index disk.
pub type Replacement = blank | old_copy

// An old copy that was accepted, with the catalog that it had and its stay in the drive.
data Accepted { own: Catalog, fit: Fit, insertion: Insertion }

pub fn rebuild(labels: [Str], onto: Replacement, serial: u64?) -> Catalog
    fails Refusal | DiskError {
  // A bad list is refused before any disk is asked for, and no other is.
  spec is_bad = not 1 <= labels.size <= 15 or any i in 0..labels.size {
    Name.parse(labels[i]) is none
      or any j in 0..i { Name.parse(labels[j]) == Name.parse(labels[i]) }
  }

  claim (fails Refusal(_)) == is_bad
  claim before survey.run { not is_bad }
  claim before Operator.ask_for { not is_bad }

  // Each listed disk is asked for once, with one more visit at most, and then the new index disk.
  claim Operator.ask_for.calls.size <= labels.size + 2

  // The files and the places of their pieces are all from one record, or all from the copy, so a
  // lost piece isn't empty.
  claim if succeeds {
    any survey.run returned found {
      record.has_same_files(result, found.chosen.catalog) or any check_copy returned passed {
        may_leave_out(found, passed.own) and record.has_same_files(result, passed.own)
      }
    }
  }

  // It writes only to a floppy that was found to be blank, or to the catalog of a copy that passed.
  claim before Drive.write(insertion, block, _) {
    survey.run returned _ and match onto {
      :blank => any mount.find_blank(label) returned found { found == insertion and label.is_index }
      :old_copy => (is_in_catalog(block, :first) or is_in_catalog(block, :second))
        and any check_copy returned passed { passed.insertion == insertion }
    }
  }

  if labels.is_empty() { fail Refusal.no_labels }
  var names = [checked_name(labels[0]); max_listed]
  for position, label in labels {
    name = checked_name(label)
    if names[..position].has(name) { fail Refusal.repeated_label(name) }
    if position == max_listed { fail Refusal.too_many_disks }
    names[position] = name
  }

  surveyed = survey.run(names[..labels.size], serial)
  match onto {
    :blank => format_blank(surveyed)
    :old_copy => update_copy(surveyed)
  }
}

fn format_blank(surveyed: Survey) -> Catalog fails DiskError {
  var rebuilt = recovery.with_batch(surveyed)
  rebuilt.lose_index_pieces()
  index.create(edit rebuilt)
  rebuilt
}

// Only the copy's catalog is replaced, so if that breaks off, the copy is accepted again.
//
// rebuild's proof goes by these claims. Without them its search may be too long for `stet add`.
fn update_copy(surveyed: Survey) -> Catalog fails DiskError {
  claim Operator.ask_for.calls.size <= 1
  claim if succeeds {
    record.has_same_files(result, surveyed.chosen.catalog) or any check_copy returned passed {
      may_leave_out(surveyed, passed.own) and record.has_same_files(result, passed.own)
    }
  }

  claim before Drive.write(insertion, block, _) {
    (is_in_catalog(block, :first) or is_in_catalog(block, :second))
      and any check_copy returned passed { passed.insertion == insertion }
  }

  name = surveyed.chosen.catalog.disks[index_disk].name
  var accepted = mount.obtain(name, () => check_copy(surveyed))
  var rebuilt = match accepted.fit {
    :keeps_batch => recovery.with_batch(surveyed)
    :leaves_batch_out => recovery.without_batch(surveyed, accepted.own)
  }

  // This floppy, or the one that the records describe, may itself have been rebuilt on a blank one.
  rebuilt.disks[index_disk].version = accepted.own.disks[index_disk].version
  rebuilt.lost_stamp = accepted.own.lost_stamp

  rebuilt.revision = max(rebuilt.revision, accepted.own.revision)
  index.replace_catalog(edit accepted.own, edit rebuilt, during: accepted.insertion)
  rebuilt
}

// Fails unless the disk in the drive is a sound copy of the index disk, and fits.
fn check_copy(surveyed: Survey) -> Accepted fails Reason {
  claim if succeeds {
    mount.was_identified(result.insertion, surveyed.chosen.catalog.label_of(index_disk))
      and index.had_revision(result.insertion, result.own.revision)
      and match result.fit {
        :keeps_batch => result.own.last_index_write() == surveyed.chosen.last_index_write()
        :leaves_batch_out => may_leave_out(surveyed, result.own)
      }
  }

  label = surveyed.chosen.catalog.label_of(index_disk)
  disk = mount.mount_named(label.name, label.serial)
  own = index.load_from(disk)
  if disk.label != label { fail :other_disk(label.name) }
  fit = copy_fit.judge(surveyed, own) else fail :other_pieces

  _ = index.verify_on(disk, own)
  var directory = Directory.new()
  pieces = if fit is :keeps_batch { surveyed.chosen.catalog.pieces } else { own.pieces }
  directory.load(disk, own.disks[index_disk].version, (file, piece) => {
    pieces.disk_of(file, piece) == index_disk
  })

  Accepted { own, fit, insertion: disk.insertion }
}
