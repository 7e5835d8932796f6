// Decides whether an old copy can become the new index disk, and whether the batch that the survey
// chose then comes back. It touches no disk.

must only panic explicitly

import ./catalog { Catalog, index_disk }
import ./evidence { Listed }
import ./record { Record }
import ./seal { sealed_checksum }
import ./survey { Survey }

pub type Fit = keeps_batch | leaves_batch_out

// Takes the copy's own catalog, and returns none if the copy has to be rejected.
pub fn judge(surveyed: Survey, own: Catalog) -> Fit? {
  if own.last_index_write() == surveyed.chosen.last_index_write() { return :keeps_batch }
  if may_leave_out(surveyed, own) { :leaves_batch_out } else { none }
}

// A copy that lacks the batch's pieces can still be used if the whole set can go back to it.
pub fn may_leave_out(surveyed: Survey, own: Catalog) -> Bool {
  chosen = surveyed.chosen
  chosen.writes_to(index_disk)
    and missed_no_earlier_batch(own, chosen)
    and not surveyed.shows_later_batch
    and surveyed.disks().all(disk => can_go_back(disk, chosen))
}

// Whether the copy knows of the last pieces that each disk was given before the batch.
fn missed_no_earlier_batch(own: Catalog, chosen: Record) -> Bool {
  // A copy that knows the batch as unfinished was made after it began, and may have later pieces.
  // Any other copy with later pieces has this batch's, or has gone its own way from who knows when.
  is_later = own.disks[..own.disk_count].any(disk => disk.version.has_mark(chosen.batch.mark))
  chosen.catalog.disks[..chosen.catalog.disk_count].all(disk => {
    (before, kept) = (chosen.catalog.last_write_to(disk.name), own.last_write_to(disk.name))
    kept == before or (is_later and kept.0 > before.0)
  })
}

// Whether the disk still has its directory from before the batch. If that batch finished, the next
// one puts its own in that place, even if it then fails.
fn can_go_back(disk: Listed, chosen: Record) -> Bool {
  if not disk.has(chosen.batch) { return true }
  before = chosen.version_before(disk.name) else return true
  match disk.traces[Int(before.slot)] {
    :blank | :spoiled => before.stamp == 0
    :unreadable => false

    // Only a sealed directory is ever found to be whole, and one from before rebuilds has no seal.
    :share(share) => share.batch.stamp == before.stamp
      and (share.is_whole or before.checksum != sealed_checksum(share.batch.mark))
  }
}
