// Gets a disk into the drive and checks its label. This is the only module that calls the ports,
// and it writes only to a disk whose label it has read, or that it has found to be blank.

must only panic explicitly

import ./drive { Block, DiskError, Drive, Insertion, Operator, Reason, Request, block_size }
import ./label { Label }
import ./name { Name }

// Whether the disk that's in the drive during this insertion was found to have this label.
pub spec fn was_identified(insertion: Insertion, label: Label) -> Bool {
  any identify returned disk { disk.insertion == insertion and disk.label == label }
}

pub spec fn has_read_failed() -> Bool {
  any Drive.read returned answer { answer is not :done }
}

// Whether this block was read during this insertion, and held one byte throughout, or this label.
spec fn was_unused(insertion: Insertion, block: Int, label: Label) -> Bool {
  any Drive.read(during, source, bytes) returned :done {
    during == insertion
      and source == block
      and ((every byte in bytes { byte == bytes[0] })
        or (block == 0 and Label.decode(bytes) == label))
  }
}

// A disk that had this label when it was put in. Once it's taken out, every transfer fails.
pub type Mounted { pub readonly label: Label, pub readonly insertion: Insertion }

// Reads the label of whatever is in the drive.
pub fn identify() -> Mounted fails Reason {
  claim if succeeds {
    any Drive.read(insertion, block, bytes) returned :done {
      insertion == result.insertion and block == 0 and Label.decode(bytes) == result.label
    }
  }

  insertion = Drive.insertion() else fail :no_disk
  var bytes = [u8(0); block_size]
  read_block(insertion, 0, edit bytes)
  Mounted { label: Label.decode(bytes) else fail :unlabeled, insertion }
}

// The drive's count for the disk that's in it, or 0 if it's empty.
pub fn door_count() -> u64 { Drive.insertion().map(insertion => u64(insertion)) else 0 }

// Fails unless the disk in the drive is the wanted one.
pub fn mount(wanted: Label) -> Mounted fails Reason {
  claim if succeeds { result.label == wanted and identify returned result }

  disk = identify()
  found = disk.label
  if found.serial != wanted.serial { fail :other_set(found.name) }
  if found != wanted { fail :other_disk(found.name) }
  disk
}

// The same, for a disk whose size isn't known. Without a serial number, any set will do.
pub fn mount_named(name: Name, serial: u64?) -> Mounted fails Reason {
  disk = identify()
  found = disk.label
  if serial is some(wanted) and found.serial != wanted { fail :other_set(found.name) }
  if found.name != name { fail :other_disk(found.name) }
  disk
}

pub fn Mounted.read(self, block: Block, edit bytes: [u8]) fails Reason {
  require bytes.size == block_size

  read_block(@insertion, block, edit bytes)
}

pub fn Mounted.write(self, block: Block, bytes: [u8]) fails Reason {
  require bytes.size == block_size

  write_block(@insertion, block, bytes)
}

// Returns once `inspect` accepts the disk in the drive. If that's already there, the operator isn't
// troubled.
pub fn obtain<T: Owned>(name: Name, inspect: fn() -> T fails Reason) -> T fails DiskError {
  inspect() catch reason {
    // These reasons are only found on a disk with the right label, so to ask for it would puzzle
    // the operator.
    is_named = reason is :not_index | :is_index | :outdated | :newer | :damaged | :other_pieces
    if is_named { reject(:disk(name), reason) } else { ask_for(:disk(name)) }
    insist(:disk(name), inspect)
  }
}

// Asks for a blank disk and labels it. It asks even if there's a blank one in the drive, since that
// one may have another sticker.
pub fn format(label: Label) -> Mounted fails DiskError {
  claim before Drive.write(insertion, block, _) {
    block == 0
      and Operator.ask_for(Request.blank(label.name)) returned :inserted
      and last find_blank(label) returned insertion
  }

  ask_for(:blank(label.name))
  insist(:blank(label.name), () => {
    insertion = find_blank(label)
    write_block(insertion, 0, label.encode())
    Mounted { label, insertion }
  })
}

// Checks every block, so that another system's disk is never overwritten. A disk that has this
// label and nothing else counts as blank, since an earlier try may have broken off.
fn find_blank(label: Label) -> Insertion fails Reason {
  claim if succeeds {
    every block in 0..label.blocks { was_unused(result, block, label) }
  }

  insertion = Drive.insertion() else fail :no_disk
  var bytes = [u8(0); block_size]
  for block in 0..label.blocks {
    read_block(insertion, block, edit bytes)
    if not is_blank(bytes) and not (block == 0 and Label.decode(bytes) == label) { fail :not_blank }
  }

  insertion
}

// Formatting fills a block with one byte, and which byte that is depends on the controller.
pub fn is_blank(bytes: [u8]) -> Bool { bytes.all(byte => byte == bytes[0]) }

// Rejects disks until `inspect` accepts one, or the operator gives up.
fn insist<T: Owned>(request: Request, inspect: fn() -> T fails Reason) -> T fails DiskError {
  loop {
    return inspect() catch reason {
      reject(request, reason)
      continue
    }
  }
}

fn ask_for(request: Request) fails DiskError {
  label = request.label()
  match Operator.ask_for(request) {
    :inserted => {}
    :gave_up => fail DiskError { label, reason: :unavailable }
    :timed_out | :canceled | :malformed => fail DiskError { label, reason: :interrupted }
  }
}

fn reject(request: Request, reason: Reason) fails DiskError {
  label = request.label()
  match Operator.reject(request, reason) {
    :inserted => {}
    :gave_up => fail DiskError { label, reason }
    :timed_out | :canceled | :malformed => fail DiskError { label, reason: :interrupted }
  }
}

// Callers take a block that can't be read to be torn, and so to hold nothing that counts. One
// failure is too little to go on, since a drive often reads a block at the next try.
fn read_block(insertion: Insertion, block: Block, edit bytes: [u8]) fails Reason {
  require bytes.size == block_size
  claim if fails :drive_error {
    Drive.read.calls.size == 2 and Drive.read never returned :done
  }

  var answer = Drive.read(insertion, block, edit bytes)
  if answer is :failed { answer = Drive.read(insertion, block, edit bytes) }
  match answer {
    :done => {}
    :swapped => fail :swapped
    :failed => fail :drive_error
    :timed_out | :canceled | :malformed => fail :interrupted
  }
}

fn write_block(insertion: Insertion, block: Block, bytes: [u8]) fails Reason {
  require bytes.size == block_size

  match Drive.write(insertion, block, bytes) {
    :done => {}
    :swapped => fail :swapped
    :protected => fail :protected
    :failed => fail :drive_error
    :timed_out | :canceled | :malformed => fail :interrupted
  }
}
