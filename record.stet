// What a batch leaves on each disk but the index disk, so that its catalog can be rebuilt.

must only panic explicitly

import ./catalog { Catalog, catalog_size, index_disk }
import ./directory { Directory }
import ./drive { Block, Drive, Reason, block_size }
import ./layout { catalog_blocks, unwritten }
import ./mount { Mounted }
import ./name { Name }
import ./piece_map { DiskId }
import ./seal { RecordBlocks, no_record, sealed_checksum, sealed_version }
import ./version { BatchId, Version }

// The catalog has the files and the pieces from after the batch, and the disks' versions from
// before it. The disks that the batch writes to have its mark. The holder is the one that this
// was read from.
pub data Record { catalog: Catalog, batch: BatchId, holder: Name }

// A rebuild has to know which disks a batch wrote to, and the catalog's form has no spare field for
// that. The others have the batch's mark already, so in a record the index disk gets it too.
pub fn note_index_pieces(edit draft: Catalog, mark: u32) {
  draft.disks[index_disk].version.push_mark(mark)
}

// Whether the batch has pieces for this disk of its catalog.
pub fn Record.writes_to(self, id: DiskId) -> Bool {
  @catalog.disks[id].version.has_latest_mark(@batch.mark)
}

// Returns the blocks that the directory's seal has to list.
pub fn write(disk: Mounted, edit directory: Directory, catalog: Catalog) -> RecordBlocks
    fails Reason {
  var bytes = [u8(0); catalog_size]
  catalog.encode(edit bytes)
  write_blocks(disk, edit directory, bytes)
}

fn write_blocks(disk: Mounted, edit directory: Directory, bytes: [u8; catalog_size]) -> RecordBlocks
    fails Reason {
  claim before Drive.write(insertion, target, _) {
    insertion == disk.insertion and (old directory.space).is_free(target)
  }

  claim every block: Block {
    if (old directory.space).is_taken(block) { directory.space.is_taken(block) }
  }

  claim if succeeds {
    every part in 0..catalog_blocks {
      any Drive.write(_, target, sent) returned :done {
        target == result[part] and sent == bytes[part * block_size..][..block_size]
      }
    }
  }

  var blocks = no_record
  for part in 0..catalog_blocks {
    invariant every other: Block {
      if directory.space.is_free(other) { (old directory.space).is_free(other) }
    }

    blocks[part] = directory.write_unlisted(disk, bytes[part * block_size..][..block_size])
  }

  blocks
}

// Reads the record that this batch's seal lists.
pub fn read(disk: Mounted, blocks: RecordBlocks, batch: BatchId) -> Record fails Reason {
  var bytes = [u8(0); catalog_size]
  for part, block in blocks {
    if block == unwritten { fail :damaged }
    disk.read(block, edit bytes[part * block_size..][..block_size])
  }

  catalog = Catalog.decode_record(bytes, disk.label.serial) else fail :damaged

  // Once a directory isn't current, a later batch may put its own record in the same blocks.
  id = catalog.find_disk(disk.label.name) else fail :damaged
  is_own = Int(catalog.revision) + 1 == batch.stamp
    and catalog.disks[id].version.has_latest_mark(batch.mark)
  if not is_own { fail :damaged }
  Record { catalog, batch, holder: disk.label.name }
}

// The version that a disk had before the batch, if it was in the set.
pub fn Record.version_before(self, name: Name) -> Version? {
  @catalog.disks[try @catalog.find_disk(name)].version
}

// Whether two catalogs have the same files and sizes, with each piece on the same disk.
pub spec fn has_same_files(a: Catalog, b: Catalog) -> Bool {
  identical(a.files, b.files) and identical(a.pieces, b.pieces)
}

// Returns the catalog that the batch saved, or would have.
pub fn Record.finished(self) -> Catalog {
  claim has_same_files(result, @catalog) and result.lost_stamp == @catalog.lost_stamp
  claim result.disks[index_disk].version
    == if @writes_to(index_disk) {
      sealed_version(@batch, @catalog.disks[index_disk].version.slot.other())
    } else {
      @catalog.disks[index_disk].version
    }

  var saved = Catalog { ..@catalog, revision: @batch.stamp }
  for id, edit disk in saved.disks {
    if @writes_to(DiskId(id)) {
      disk.version = sealed_version(@batch, disk.version.slot.other())
    }
  }

  saved
}

// What the finished catalog would say was the last write of pieces to the index disk.
pub fn Record.last_index_write(self) -> (u32, u32) {
  claim @batch.stamp == 0 or result == @finished().last_index_write()

  if @writes_to(index_disk) { @own_write() } else { @catalog.last_index_write() }
}

// The stamp and the checksum that the batch leaves on each of its disks.
pub fn Record.own_write(self) -> (u32, u32) { (@batch.stamp, sealed_checksum(@batch.mark)) }
