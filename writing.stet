// Carries out a batch of changes, in three stages:
//
//   1. The index disk notes which other disks the batch is about to change.
//   2. Each of those is visited once. New blocks and a new directory go beside the old ones,
//      with a record of the batch, from which a lost index disk can be rebuilt.
//   3. The index disk takes its own pieces, and then a catalog that names the new directories.
//
// Nothing has changed until that catalog is saved. Without the first stage, what a power cut left
// on a disk would look just like a finished batch that an old copy of the index disk had missed.
//
// The catalog has room for two notes about each disk. To make room for a third, the disk gets an
// extra visit before the first stage, which erases what the other two batches left.

must only panic explicitly

import xxh { xxh64 }
import ./catalog { Catalog, catalog_size, index_disk }
import ./directory { Directory }
import ./drive { DiskError, Drive, Insertion, Reason, block_size }
import ./header { erase_unfinished }
import ./index
import ./layout { BlockOfPiece, Entry, Overlap, directory_start, is_for_data, is_in_directory }
import ./mount { Mounted }
import ./piece_map { DiskId, max_disks }
import ./plan { Change, PieceWrite }
import ./record
import ./refusal { Refusal }
import ./seal { no_record }
import ./version { BatchId, Version, no_mark }
import ./visit { Repeat }

// The version that a batch left on a disk, and that disk's stay in the drive.
data Written { version: Version, insertion: Insertion }

pub fn apply(edit catalog: Catalog, changes: [Change]) fails Refusal | DiskError {
  // The catalog is saved after the disks, and only if none failed. Until then no file changes.
  claim before commit { write_disk never failed }
  claim before write_disk { commit never called }
  claim if fails {
    identical(catalog.files, old catalog.files) and identical(catalog.pieces, old catalog.pieces)
  }

  // The catalog drops a disk's marks only once what their batches left there has been erased.
  claim before note_mark(noted, needed, _) { was_room_made(noted, needed) }

  // Each new directory that the catalog names is the one that was saved on the visit to its disk.
  claim before commit(_, _, written) {
    every id in 0..max_disks {
      if written[id] is some(on_disk) { write_disk(_, DiskId(id), _, _) returned on_disk }
    }
  }

  // Once the index disk has been visited for its pieces, no other floppy is written to.
  claim before Drive.write(insertion, _, _) {
    every visit.begin(_, id, _, _) returned disk { id != index_disk or disk.insertion == insertion }
  }

  if changes.is_empty() { return }
  is_needed = disks_needed(catalog, changes)
  var mark = no_mark
  if is_needed[1..].has(true) {
    make_room_for_mark(catalog, is_needed)
    mark = note_mark(edit catalog, is_needed, changes)
  }

  // Going backward ends on the index disk.
  var written: [Written?; max_disks] = [none; max_disks]
  for id in reverse 0..catalog.disk_count {
    invariant every visit.begin(_, visited, _, _) returned disk {
      visited != index_disk
        or (id == index_disk and written[index_disk]?.insertion == disk.insertion)
    }

    if not is_needed[id] { continue }
    written[id] = write_disk(catalog, DiskId(id), changes, mark) catch Repeat(repeat) {
      // The refusal is what the caller has to hear of, even if it can't be saved.
      withdraw_mark(edit catalog, DiskId(id), mark) catch _ {}
      fail repeat.error
    }
  }

  commit(edit catalog, changes, written)
}

// This is a rehearsal, so a batch that can't be done is refused before any disk is asked for.
fn disks_needed(catalog: Catalog, changes: [Change]) -> [Bool; max_disks] fails Refusal {
  claim never allocates
  claim terminates

  var draft = copy catalog, is_needed = [false; max_disks]
  plan.run(edit draft, changes, write => { is_needed[write.disk] = true })
  is_needed
}

spec fn was_room_made(catalog: Catalog, is_needed: [Bool; max_disks]) -> Bool {
  every id in 1..catalog.disk_count {
    not is_needed[id]
      or not catalog.disks[id].version.has_two_marks()
      or clear_disk(_, DiskId(id)) returned _
  }
}

fn make_room_for_mark(catalog: Catalog, is_needed: [Bool; max_disks]) fails DiskError {
  claim if succeeds { was_room_made(catalog, is_needed) }
  claim every visit.begin(_, id, _, _) returned _ { id != index_disk }

  var is_index_checked = false
  for id in 1..catalog.disk_count {
    if not (is_needed[id] and catalog.disks[id].version.has_two_marks()) { continue }

    // A batch that was in doubt may have finished, and only the index disk can say so.
    if not is_index_checked { _ = index.obtain(catalog) }
    is_index_checked = true
    clear_disk(catalog, DiskId(id))
  }
}

fn clear_disk(catalog: Catalog, id: DiskId) fails DiskError {
  claim before Drive.write(insertion, block, _) {
    block > 0 and mount.was_identified(insertion, catalog.label_of(id))
  }

  claim before Drive.write(insertion, _, _) { visit.was_current(insertion, catalog, id) }
  claim before Drive.write(_, block, _) {
    is_in_directory(block, catalog.disks[id].version.slot.other())
  }

  claim if succeeds {
    any Drive.write(_, block, sent) returned :done {
      block == directory_start(catalog.disks[id].version.slot.other())
        and every byte in sent { byte == 0 }
    }
  }

  var directory = Directory.new()
  disk = visit.begin_without_mark(catalog, id, edit directory)
  erase_unfinished(disk, catalog.disks[id].version) catch reason {
    fail DiskError { label: catalog.disks[id].name, reason }
  }
}

// Returns the batch's mark. It needs one of its own, since a copy of the index disk may have the
// last batch's.
fn note_mark(edit catalog: Catalog, is_needed: [Bool; max_disks], changes: [Change]) -> u32
    fails DiskError {
  // Each disk gets this batch's own mark, and keeps the last one's if there's room.
  claim if succeeds {
    every id in 1..old catalog.disk_count {
      (was, now) = ((old catalog).disks[id].version, catalog.disks[id].version)
      if is_needed[id] {
        fingerprint returned now.mark
          and now.mark == result
          and (was.has_two_marks() or now.earlier_mark == was.mark)
      } else {
        now == was
      }
    }
  }

  mark = fingerprint(catalog, changes)
  var draft = copy catalog
  for id in 1..draft.disk_count {
    if not is_needed[id] { continue }

    // A disk with two marks has just been cleared of what their batches left.
    edit version = draft.disks[id].version
    if version.has_two_marks() { version.drop_marks() }
    version.push_mark(mark)
  }

  index.replace_catalog(edit catalog, edit draft)
  mark
}

// Takes a repeated batch's mark off the disk that refused it, and those that it had yet to reach.
// Otherwise the next batch would take what's there for this one's remains, and write over it.
fn withdraw_mark(edit catalog: Catalog, refused: DiskId, mark: u32) fails DiskError {
  var draft = copy catalog
  for id in 1..=Int(refused) { draft.disks[id].version.withdraw_mark(mark) }
  index.replace_catalog(edit catalog, edit draft)
}

// A counter wouldn't do as the mark, since an old copy of the index disk would count the same way.
// Nor would a CRC, which is the same for all records of one length that end in their own. The
// door's count usually tells a batch from its repeat as well, but it may start afresh with the
// computer.
fn fingerprint(catalog: Catalog, changes: [Change]) -> u32 {
  var encoded = [u8(0); catalog_size]
  catalog.encode(edit encoded)
  var hash = xxh64(encoded, mount.door_count())
  for change in changes {
    hash = match change {
      :write(name, offset, bytes) =>
        xxh64(bytes, xxh64(u64(offset).le_bytes(), xxh64(name, hash +% 1)))
      :append(name, bytes) => xxh64(bytes, xxh64(name, hash +% 2))
      :remove(name) => xxh64(name, hash +% 3)
      :shorten(name, size) => xxh64(u64(size).le_bytes(), xxh64(name, hash +% 4))
    }
  }

  u32.wrap(hash) | 1  // That keeps it from being no_mark.
}

// Writes the batch's changes to one disk, as a version that the catalog doesn't name yet.
fn write_disk(catalog: Catalog, id: DiskId, changes: [Change], mark: u32) -> Written
    fails Refusal | DiskError | Repeat {
  claim before Drive.write(insertion, block, _) {
    block > 0 and mount.was_identified(insertion, catalog.label_of(id))
  }

  claim before Drive.write(insertion, _, _) { visit.was_current(insertion, catalog, id) }

  claim before Drive.write(insertion, _, _) {
    every visit.begin returned disk { disk.insertion == insertion }
  }

  claim if succeeds {
    every visit.begin(_, visited, _, _) returned disk {
      visited == id and disk.insertion == result.insertion
    }
  }

  claim if succeeds { Directory.save returned result.version }

  // A directory is saved only after its record, and data only once an unfinished one is erased.
  claim before Directory.save(record: listed) {
    id == index_disk or record.write_blocks returned listed
  }

  claim before Drive.write(_, block, _) {
    version = catalog.disks[id].version
    version.earlier_mark == no_mark
      or is_in_directory(block, version.slot.other())
      or erase_unfinished returned _
  }

  // Nothing that the current version needs is written over.
  claim before Drive.write(_, block, _) {
    is_in_directory(block, catalog.disks[id].version.slot.other())
      or (is_for_data(block, catalog.label_of(id))
        and any visit.begin(_, _, loaded, _) returned _ { not loaded.space.is_reserved(block) })
  }

  var directory = Directory.new()
  disk = visit.begin(catalog, id, edit directory, mark)
  version = write_version(disk, edit directory, catalog, id, changes, mark) catch Reason(reason) {
    fail DiskError { label: catalog.disks[id].name, reason }
  }

  Written { version, insertion: disk.insertion }
}

// Does the writing, once the disk is in the drive and its directory is loaded.
//
// write_disk's proof goes by these claims, even the ones that it repeats. Without them it has to
// follow this body too, and can take a longer search than `stet add` allows.
fn write_version(
  disk: Mounted,
  edit directory: Directory,
  catalog: Catalog,
  id: DiskId,
  changes: [Change],
  mark: u32,
) -> Version fails Refusal | Reason {
  claim before Drive.write(insertion, block, _) {
    space = old directory.space
    insertion == disk.insertion
      and (is_in_directory(block, catalog.disks[id].version.slot.other())
        or (space.start <= block < space.end and not space.is_reserved(block)))
  }

  claim if succeeds { Directory.save returned result }
  claim before Directory.save(record: listed) {
    id == index_disk or record.write_blocks returned listed
  }

  claim before Drive.write(_, block, _) {
    version = catalog.disks[id].version
    version.earlier_mark == no_mark
      or is_in_directory(block, version.slot.other())
      or erase_unfinished returned _
  }

  batch = BatchId { stamp: index.next_revision(catalog), mark }

  // One mark is this batch's, and any other is an unfinished one's. A rebuild may count that batch,
  // so its directory has to go before its blocks do.
  current = catalog.disks[id].version
  if current.has_two_marks() { erase_unfinished(disk, current) }

  var draft = copy catalog, needs_index = false
  var writer = Writer { disk, absence: catalog.absence_on(id) }
  plan.run(edit draft, changes, write => {
    invariant writer.holds_within(directory)
    invariant identical(writer.disk, disk)

    if write.disk == index_disk { needs_index = true }
    if write.disk == id { writer.put(edit directory, write) }
  })

  writer.flush(edit directory)
  var record_blocks = no_record
  if id != index_disk {
    if needs_index { record.note_index_pieces(edit draft, mark) }
    record_blocks = record.write(disk, edit directory, draft)
  }

  directory.save(disk, current.slot.other(), batch, record_blocks)
}

fn commit(edit catalog: Catalog, changes: [Change], written: [Written?; max_disks])
    fails Refusal | DiskError {
  claim before Drive.write(insertion, _, _) {
    if written[index_disk] is some(on_disk) { insertion == on_disk.insertion }
  }

  claim before index.replace_catalog(_, next, _) {
    every id in 0..max_disks {
      next.disks[id].version == (written[id]?.version else (old catalog).disks[id].version)
    }
  }

  var draft = copy catalog
  plan.run(edit draft, changes, _ => {})
  for id in 0..max_disks {
    if written[id] is some(on_disk) { draft.disks[id].version = on_disk.version }
  }

  // A backup of the index disk has the same catalog, but lacks the pieces that were just written.
  index.replace_catalog(edit catalog, edit draft, during: written[index_disk]?.insertion)
}

// Holds back a block that's been partly written, so that a run of short appends takes one transfer.
type Writer {
  disk: Mounted,
  absence: Reason,
  held: (Entry, BlockOfPiece)? = none,
  buffer: [u8; block_size] = [0; block_size],
}

spec fn Writer.holds_within(self, directory: Directory) -> Bool {
  if @held is some((entry, _)) { entry < directory.count } else { true }
}

fn Writer.put(edit self, edit directory: Directory, write: PieceWrite) fails Reason {
  proved require @holds_within(directory)
  claim before Drive.write(insertion, block, _) {
    space = old directory.space
    insertion == (old @disk).insertion
      and space.start <= block < space.end
      and not space.is_reserved(block)
  }

  claim @holds_within(directory)

  // It fails if a block that it changes part of is damaged or can't be read.
  claim if succeeds { Directory.read_block never failed }

  entry = if starts_afresh(directory, write, @absence) {
    // The held block may belong to a removed file, whose entry is about to be used again.
    @flush(edit directory)
    directory.start_piece(write.file, write.piece)
  } else {
    directory.find(write.file, write.piece) else fail @absence
  }

  @clear_cut_off(edit directory, entry, write)

  end = write.start + write.bytes.size
  for block in write.start / block_size..end.ceil_div(block_size) {
    part = Overlap.of(write.start, end, block * block_size, block_size)
    bytes = write.bytes[part.before..part.before + part.size]
    if part.size == block_size {
      if @held == (entry, block) { @held = none }
      directory.write_block(@disk, entry, block, bytes)
    } else {
      @hold(edit directory, entry, block)
      @buffer[part.start..part.start + part.size].copy_from(bytes)
    }
  }
}

// Before a write that goes past where its piece was cut off, makes the rest of that piece as if it
// had never been written.
//
// Writer.put's proof goes by these claims, as write_disk's does by write_version's.
fn Writer.clear_cut_off(edit self, edit directory: Directory, entry: Entry, write: PieceWrite)
    fails Reason {
  proved require entry < directory.count
  proved require @holds_within(directory)
  claim before Drive.write(insertion, block, _) {
    space = old directory.space
    insertion == (old @disk).insertion
      and space.start <= block < space.end
      and not space.is_reserved(block)
  }

  claim @holds_within(directory)
  claim if succeeds { Directory.read_block never failed }

  kept = write.clear_from else return
  first_dropped = kept.ceil_div(block_size)
  if @held is some((owner, index)) and owner == entry and index >= first_dropped { @held = none }
  directory.drop_blocks(entry, first_dropped)

  // The block that the cut is in isn't read if the write replaces it, so it may be a damaged one.
  block = kept / block_size
  is_replaced =
    write.start <= block * block_size and write.start + write.bytes.size >= (block + 1) * block_size
  if is_replaced or (@held != (entry, block) and not directory.is_written(entry, block)) { return }
  @hold(edit directory, entry, block)
  @buffer[kept % block_size..].fill(0)
}

fn starts_afresh(directory: Directory, write: PieceWrite, absence: Reason) -> Bool {
  // A piece that was written before starts afresh just if it's lost and all of it is replaced.
  claim result
    == (write.is_new
      or (absence is :lost and write.is_whole and every entry in 0..directory.count {
        directory.file_of(entry) != write.file or directory.piece_of(entry) != write.piece
      }))

  if write.is_new { return true }
  absence is :lost and write.is_whole and directory.find(write.file, write.piece) is none
}

fn Writer.hold(edit self, edit directory: Directory, entry: Entry, block: BlockOfPiece)
    fails Reason {
  proved require entry < directory.count
  proved require @holds_within(directory)
  claim @holds_within(directory)

  // The buffer gets the bytes that the drive read, or zeros only if the block was never written.
  claim if succeeds and old @held != (entry, block) {
    listed = directory.listed(entry, block)
    if listed == 0 {
      every byte in @buffer { byte == 0 }
    } else {
      any Drive.read(_, source, bytes) returned :done { source == listed and bytes == @buffer }
    }
  }

  if @held == (entry, block) { return }
  @flush(edit directory)
  if not directory.read_block(@disk, entry, block, edit @buffer) { @buffer.fill(0) }
  @held = (entry, block)
}

fn Writer.flush(edit self, edit directory: Directory) fails Reason {
  proved require @holds_within(directory)
  claim if succeeds and old @held is some((entry, block)) {
    any Drive.write(_, target, sent) returned :done {
      target == directory.listed(entry, block) and sent == old @buffer
    }
  }

  if @held.take() is some((entry, block)) { directory.write_block(@disk, entry, block, @buffer) }
}
