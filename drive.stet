// What the file system needs from the outside world: one drive, and someone to change its disks.

pub module

import ./name

pub const block_size = 1024
pub const max_blocks = 800

pub type Name = name.Name
pub type Block = Int where 0 <= it < max_blocks

// Stands for one stay of one disk in the drive.
pub type Insertion = distinct u64

// A driver counts the times that the drive's door has opened, and refuses a transfer that carries
// an old count with `:swapped`. That's what keeps a write off a disk that was put in after the
// label was checked.
pub port Drive {
  // Returns none if the drive is empty.
  insertion() readonly -> Insertion?

  read(insertion: Insertion, block: Block, edit bytes: [u8]) within forever
    -> done | swapped | failed
    require bytes.size == block_size

  // `:done` means that the block is on the disk. `:failed` may have damaged this block, but no
  // other.
  write(insertion: Insertion, block: Block, bytes: [u8]) keeps within forever
    -> done | swapped | protected | failed
    require bytes.size == block_size
}

// Each operation returns once the operator has put a disk in, or has given up.
pub port Operator {
  ask_for(request: Request) within forever -> inserted | gave_up

  // The disk in the drive won't do for this request.
  reject(request: Request, reason: Reason) within forever -> inserted | gave_up
}

// A blank disk is about to be given the label.
pub type Request = disk(Name) | blank(Name)

pub fn Request.label(self) -> Name {
  match self {
    :disk(label) | :blank(label) => label
  }
}

pub Request is Shown {
  fn text(self) -> Text {
    match self {
      :disk(label) => "disk {label}"
      :blank(label) => "a blank disk, to be labeled {label}"
    }
  }
}

// Why a disk can't be used.
pub type Reason =
  | unavailable
  | no_disk
  | unlabeled
  | other_set(Name)
  | other_disk(Name)
  | not_index
  | is_index
  | not_blank
  | outdated
  | newer
  | damaged
  | no_entry
  | lost
  | no_batch
  | other_pieces
  | too_many_rewrites
  | swapped
  | protected
  | drive_error
  | interrupted
  | in_doubt
  | worn_out

pub Reason is Shown {
  fn text(self) -> Text {
    match self {
      :unavailable => "the operator couldn't find it"
      :no_disk => "the drive is empty"
      :unlabeled => "the disk in the drive has no label"
      :other_set(label) => "the disk in the drive is {label} of another set"
      :other_disk(label) => "the disk in the drive is {label}"
      :not_index => "it isn't the index disk of its set"
      :is_index => "it's the index disk of its set"
      :not_blank => "the disk in the drive isn't blank"
      :outdated => "it's an old copy"
      :newer => "it has later changes than the index disk had when the set was opened"
      :damaged => "it's damaged"
      :no_entry => "its directory lacks a piece that it should have"
      :lost => "the piece was lost with the index disk that this one replaced"
      :no_batch => "no listed disk shows a finished batch that the set could be rebuilt from"
      :other_pieces => "pieces were written to the index disk between this copy and the last batch"
      :too_many_rewrites => "it has too few free blocks to rewrite so much in one batch"
      :swapped => "it was taken out while it was in use"
      :protected => "it's write-protected"
      :drive_error => "the drive couldn't read or write it"
      :interrupted => "the wait for the drive or the operator was interrupted"
      :in_doubt => "saving the catalog broke off, so open the set again to see what was saved"
      :worn_out => "its catalog has been saved as often as the format can count"
    }
  }
}

pub data DiskError { label: Name, reason: Reason }

pub DiskError is Shown {
  fn text(self) -> Text { "can't use disk {@label}: {@reason}" }
}
