// A floppy file system that spreads large files over a labeled set of disks.
//
// Calls that touch a disk need providers for the ports in floppyset/drive.

pub module

must only panic explicitly

import ./catalog { Catalog, Disk }
import ./drive { DiskError, Drive }
import ./index
import ./label { Label }
import ./layout
import ./mount
import ./piece_map { max_disks }
import ./plan
import ./reading
import ./rebuilding
import ./refusal { checked_name }
import ./writing

// Each of these has a claim that it writes only to the disk that it asked for.
claim never uses Drive.write except [
  mount.format,
  index.create,
  index.replace_catalog,
  writing.clear_disk,
  writing.write_disk,
]

pub type BlockCount = label.BlockCount
pub type Change = plan.Change
pub type Content = reading.Content
pub type MissingPiece = reading.MissingPiece
pub type Part = reading.Part
pub type Read = reading.Read
pub type Refusal = refusal.Refusal
pub type Replacement = rebuilding.Replacement

// An open set. Each call leaves the disks complete, so there's nothing to close or flush.
pub unique type DiskSet { catalog: Catalog }

// Starts a set on a blank disk, which becomes its index disk. The serial number is all that tells
// this set's disks from another's with the same labels, so make it a random one.
pub fn DiskSet.create(label: Str, blocks: BlockCount, serial: u64) -> DiskSet
    fails Refusal | DiskError uses drive.Drive, drive.Operator {
  name = checked_name(label)
  var catalog = Catalog.new(Label { serial, name, blocks, is_index: true })
  index.create(edit catalog)
  DiskSet { catalog }
}

// Opens a set by the label of its index disk, and needs no other disk. Without a serial number, it
// takes any set whose index disk has that label.
pub fn DiskSet.open(label: Str, serial: u64? = none) -> DiskSet fails Refusal | DiskError
    uses drive.Drive, drive.Operator {
  name = checked_name(label)
  DiskSet { catalog: mount.obtain(name, () => index.load(name, serial)) }
}

// Makes a new index disk from the other disks that have these labels, and opens the set as it stood
// after the last finished batch that wrote to one of them. It asks for each, and then for the new
// index disk, which is the only one that it writes to. Without a serial number, the first disk says
// which set it is.
//
// On a `:blank` floppy, the index disk's own pieces are lost. An `:old_copy` keeps them, and is
// rejected if any were written between the copying and the end of that batch. But if that batch had
// some, and the copy has missed no other's pieces on any disk, the set is as the copy shows it.
pub fn DiskSet.rebuild(labels: [Str], onto: Replacement, serial: u64? = none) -> DiskSet
    fails Refusal | DiskError uses drive.Drive, drive.Operator {
  DiskSet { catalog: rebuilding.rebuild(labels, onto, serial) }
}

pub fn DiskSet.serial(self) -> u64 { @catalog.serial }

// Labels a blank disk, and then records it on the index disk.
pub fn DiskSet.add_disk(edit self, label: Str, blocks: BlockCount) fails Refusal | DiskError
    uses drive.Drive, drive.Operator {
  name = checked_name(label)
  if @catalog.find_disk(name) is not none { fail Refusal.label_in_use(name) }
  if @catalog.disk_count == max_disks { fail Refusal.too_many_disks }
  _ = mount.format(Label { serial: @catalog.serial, name, blocks, is_index: false })

  var draft = copy @catalog
  draft.disks[draft.disk_count] = Disk { name, blocks }
  draft.disk_count += 1
  index.replace_catalog(edit @catalog, edit draft)
}

// Stops giving new pieces to a disk that's lost or failing. It needs only the index disk. The
// pieces that are on that disk stay there, until a large write moves them or they're removed.
// Changes are no longer refused for that disk's sake, so it may be left outdated for good.
pub fn DiskSet.retire_disk(edit self, label: Str) fails Refusal | DiskError
    uses drive.Drive, drive.Operator {
  name = checked_name(label)
  id = @catalog.find_disk(name) else fail Refusal.no_such_disk(name)
  var draft = copy @catalog
  draft.disks[id].is_retired = true
  draft.disks[id].is_unconfirmed = false
  index.replace_catalog(edit @catalog, edit draft)
}

// Calls visit with each disk's label, and how many bytes of new pieces it has room for.
pub fn DiskSet.each_disk<E>(self, visit: fn(drive.Name, Int) fails E) fails E {
  for id, disk in @catalog.disks[..@catalog.disk_count] {
    visit(disk.name, @catalog.room_on(u8(id)) * layout.piece_size)
  }
}

// Calls visit with each file's name and size.
pub fn DiskSet.each_file<E>(self, visit: fn(drive.Name, Size) fails E) fails E {
  for slot in @catalog.files {
    if slot is some(file) { visit(file.name, file.size) }
  }
}

// Returns none if there's no such file.
pub fn DiskSet.size_of(self, name: Str) -> Size? {
  (_, size) = try @catalog.find_file(try drive.Name.parse(name))
  size
}

// Makes the changes as if in order, but visits each disk once, with the index disk first and last.
// A disk on which two batches in a row were left unfinished takes an extra visit.
// On each disk, it passes over up to 16 blocks that the drive fails to write data to.
// If it fails, none of them was made, unless the reason is `:in_doubt`. Then it's all or none.
// After a rebuild, it's refused if the last batch may not have reached a disk that wasn't listed.
pub fn DiskSet.apply(edit self, changes: [Change]) fails Refusal | DiskError
    uses drive.Drive, drive.Operator {
  // While a disk is unconfirmed, every batch is refused, and no disk is asked for or written to.
  claim if any disk in (old @catalog).disks[..old @catalog.disk_count] { disk.is_unconfirmed } {
    fails Refusal(:unconfirmed_disk(_)) and writing.apply never called
  }

  if @catalog.disks[..@catalog.disk_count].first_where(disk => disk.is_unconfirmed) is some(disk) {
    fail Refusal.unconfirmed_disk(disk.name)
  }

  writing.apply(edit @catalog, changes)
}

// Asks for each disk at most once, starting with the one that's in the drive. Each byte of each
// read is in exactly one part, and the parts come in the order of the disks. A disk that can't be
// had makes its parts `:missing`, and the other reads go on.
pub fn DiskSet.read_batch<E>(self, reads: [Read], deliver: fn(Part) fails E) fails Refusal | E
    uses drive.Drive, drive.Operator {
  _ = reading.read_batch(@catalog, reads, deliver)
}

// Fills the whole buffer from this offset in a file. If it fails, the buffer may be partly filled.
pub fn DiskSet.read(self, name: Str, offset: Size, edit buffer: [u8]) fails Refusal | MissingPiece
    uses drive.Drive, drive.Operator {
  // It fails if any part is missing.
  claim if succeeds { reading.Span.missing never called and copy_part never failed }

  @read_batch([Read { name, offset, size: buffer.size }], part => copy_part(part, edit buffer))
}

// Puts a part in its place among the bytes of its read.
inline fn copy_part(part: Part, edit buffer: [u8]) fails MissingPiece {
  claim fails == (part.content is :missing(_, _))
  claim every at in 0..buffer.size {
    buffer[at] == match part.content {
      :bytes(bytes) if part.at <= at < part.at + bytes.size => bytes[at - part.at]
      :empty(size) if part.at <= at < part.at + size => 0
      else => (old buffer)[at]
    }
  }

  match part.content {
    :bytes(bytes) => buffer[part.at..part.at + bytes.size].copy_from(bytes)
    :empty(size) => buffer[part.at..part.at + size].fill(0)
    :missing(_, piece) => fail piece
  }
}
