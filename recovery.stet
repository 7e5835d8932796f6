// Builds the catalog of a rebuilt set from what the survey found. It touches no disk.

must only panic explicitly

import ./catalog { Catalog }
import ./evidence { Listed, holds }
import ./piece_map { max_disks }
import ./record { has_same_files }
import ./survey { Survey }
import ./version { BatchId }

// Returns the catalog from after the batch, in a form that lets later ones go ahead.
pub fn with_batch(surveyed: Survey) -> Catalog {
  claim has_same_files(result, surveyed.chosen.catalog)

  var catalog = surveyed.chosen.finished()
  note_unconfirmed(edit catalog, surveyed.disks(), surveyed.chosen.batch)
  leave_out_others(edit catalog, surveyed.disks())
  catalog
}

// Returns a copy's own catalog, in a form that lets the listed disks be used as it knew them.
pub fn without_batch(surveyed: Survey, own: Catalog) -> Catalog {
  claim has_same_files(result, own)

  // Unless a batch's pieces were the last thing that it saved, its marks may be later batches'. One
  // of those may have finished since, on a disk that isn't listed.
  has_only_earlier_marks =
    own.disks[..own.disk_count].any(disk => disk.version.stamp == own.revision)
  var catalog = own
  for edit disk in catalog.disks {
    if not has_only_earlier_marks { disk.version.drop_marks() }
    if surveyed.disks().any(seen => seen.name == disk.name) { disk.is_unconfirmed = false }
  }

  leave_out_others(edit catalog, surveyed.disks())
  catalog
}

// A batch visits its disks from the last in the set to the first, and stops at any that fails.
fn note_unconfirmed(edit catalog: Catalog, listed: [Listed], batch: BatchId) {
  spec was = old catalog

  // A disk that it needed is confirmed just if that one, or one that it visits later, has its
  // share.
  claim every id in 1..catalog.disk_count {
    catalog.disks[id].is_unconfirmed
      == (was.disks[id].version.stamp == batch.stamp and not was_reached(was, id, listed, batch))
  }

  var is_reached = false
  for id in 1..catalog.disk_count {
    invariant is_reached == was_reached(was, id - 1, listed, batch)

    name = catalog.disks[id].name
    if listed.any(seen => seen.name == name and seen.has(batch)) { is_reached = true }
    is_needed = catalog.disks[id].version.stamp == batch.stamp
    catalog.disks[id].is_unconfirmed = is_needed and not is_reached
  }
}

spec fn was_reached(catalog: Catalog, id: Int, listed: [Listed], batch: BatchId) -> Bool {
  any later in 1..min(id + 1, max_disks) {
    any seen in listed {
      seen.name == catalog.disks[later].name and holds(seen, batch)
    }
  }
}

// Notes each later batch on a listed disk as unfinished, so that it neither blocks that disk nor
// outranks new ones.
fn leave_out_others(edit catalog: Catalog, listed: [Listed]) {
  // What's on a disk that wasn't listed may have finished, so none of it is called unfinished.
  claim every id, disk in catalog.disks {
    disk == (old catalog).disks[id] or any seen in listed { seen.name == disk.name }
  }

  for edit disk in catalog.disks[1..catalog.disk_count] {
    seen = listed.first_where(other => other.name == disk.name) else continue
    match seen.traces[Int(disk.version.slot.other())] {
      :share(share) if share.batch.stamp > disk.version.stamp =>
        disk.version.add_mark(share.batch.mark)
      :unreadable => {
        // The newest record knows which batches may have left a directory there.
        known = seen.expected
        if known.stamp != disk.version.stamp or known.checksum != disk.version.checksum { continue }
        disk.version.add_mark(known.earlier_mark)
        disk.version.add_mark(known.mark)
      }
      else => {}
    }
  }

  for disk in listed {
    for trace in disk.traces {
      if trace is :share(share) { catalog.revision = max(catalog.revision, share.batch.stamp) }
    }
  }
}
