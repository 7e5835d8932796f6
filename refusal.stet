// What can be wrong with a request itself. It's found before any disk is asked for.

import ./name { Name, name_size }
import ./piece_map { max_disks }

pub type Refusal = bad_name | label_in_use(Name) | too_many_disks

pub Refusal is Shown {
  fn text(self) -> Text {
    match self {
      :bad_name => "a name has to be 1 to {name_size} printable ASCII characters"
      :label_in_use(label) => "the set already has a disk {label}"
      :too_many_disks => "a set can have only {max_disks} disks"
    }
  }
}

pub fn checked_name(text: Str) -> Name fails Refusal { Name.parse(text) else fail :bad_name }
