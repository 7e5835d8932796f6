// Makes a new index disk from the records on a set's other disks.

must only panic explicitly

import ./catalog { Catalog }
import ./drive { DiskError }
import ./index
import ./piece_map { max_disks }
import ./refusal { Refusal, checked_name }
import ./survey

const max_listed = max_disks - 1

pub fn rebuild(labels: [Str], serial: u64?) -> Catalog fails Refusal | DiskError {
  if labels.is_empty() { fail Refusal.no_labels }
  var names = [checked_name(labels[0]); max_listed]
  for position, label in labels {
    name = checked_name(label)
    if names[..position].has(name) { fail Refusal.repeated_label(name) }
    if position == max_listed { fail Refusal.too_many_disks }
    names[position] = name
  }

  var catalog = survey.recover(names[..labels.size], serial)
  catalog.lose_index_pieces()
  index.create(edit catalog)
  catalog
}
