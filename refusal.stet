// What can be wrong with a request itself. It's found before any disk is asked for.

import ./name { Name, name_size }
import ./piece_map { max_disks, max_files, max_runs }

pub type Refusal =
  | bad_name
  | label_in_use(Name)
  | no_such_disk(Name)
  | too_many_disks
  | no_labels
  | repeated_label(Name)
  | no_such_file(Name)
  | past_the_end(Name)
  | too_many_files
  | file_too_large
  | set_full
  | too_scattered
  | unconfirmed_disk(Name)

pub Refusal is Shown {
  fn text(self) -> Text {
    match self {
      :bad_name => "a name has to be 1 to {name_size} printable ASCII characters"
      :label_in_use(label) => "the set already has a disk {label}"
      :no_such_disk(label) => "the set has no disk {label}"
      :too_many_disks => "a set can have only {max_disks} disks"
      :no_labels => "a rebuild needs at least one of the set's other disks"
      :repeated_label(label) => "disk {label} is listed twice"
      :no_such_file(name) => "there's no file {name}"
      :past_the_end(name) => "a read or a new size goes past the end of {name}"
      :too_many_files => "a set can have only {max_files} files"
      :file_too_large => "a file can't be longer than 512 MB"
      :set_full => "the set needs another disk"
      :too_scattered => "a set's files can be in only {max_runs} separate runs of pieces"
      :unconfirmed_disk(label) =>
        "the last batch may not have reached disk {label}, so list it in a rebuild or retire it"
    }
  }
}

pub fn checked_name(text: Str) -> Name fails Refusal { Name.parse(text) else fail :bad_name }
