// The directory of the inserted disk. Each entry lists the blocks of one piece of a file, and a
// block that no entry lists is free.

must only panic explicitly

import crc
import ./bad_blocks { allocate, write_past_bad_blocks }
import ./drive { Block, Drive, Reason, block_size }
import ./free_space { FreeSpace, hash_of }
import ./freshness { was_not_outdated }
import ./header { Header }
import ./layout {
  BlockOfPiece, Entry, EntryCount, Slot, blocks_per_piece, catalog_blocks, data_start,
  directory_size, directory_start, entry_size, entry_start, header_size, pointer_start, unwritten,
}
import ./mount { Mounted, has_read_failed }
import ./piece_map { FileId }
import ./seal { RecordBlocks, no_record }
import ./version { BatchId, Version, no_mark }

// The entries stay in the form that they have on the disk, so that no second buffer is needed.
pub type Directory {
  bytes: [u8; directory_size],
  pub readonly count: EntryCount,
  pub readonly space: FreeSpace,

  // The blocks that the seal listed when the directory was loaded.
  pub readonly record: RecordBlocks = no_record,
}
  // An entry lists only blocks for data, and none that's free.
  claim every entry in 0..@count {
    every index in 0..blocks_per_piece {
      @listed(entry, index) == unwritten or @space.is_taken(@listed(entry, index))
    }
  }
  // No block is listed twice.
  claim every entry in 0..@count {
    every index in 0..blocks_per_piece {
      @listed(entry, index) == unwritten or @is_only_at(@listed(entry, index), entry, index)
    }
  }

spec fn Directory.is_only_at(self, block: Int, entry: Entry, index: BlockOfPiece) -> Bool {
  every e in 0..@count {
    every i in 0..blocks_per_piece { (e == entry and i == index) or @listed(e, i) != block }
  }
}

pub spec fn Directory.listed(self, entry: Entry, index: BlockOfPiece) -> Int {
  @bytes.load_le16(pointer_start(entry, index))
}

pub spec fn Directory.file_of(self, entry: Entry) -> FileId? {
  FileId.of(@bytes[entry_start(entry)])
}

pub spec fn Directory.piece_of(self, entry: Entry) -> u16 {
  @bytes.load_le16(entry_start(entry) + 2)
}

// Whether the first blocks that this entry lists differ from each other, and from all that are in
// the entries that have been kept.
spec fn Directory.shares_no_block(self, entry: Entry, count: Int) -> Bool {
  every index in 0..min(count, blocks_per_piece) {
    block = @listed(entry, index)
    block == unwritten
      or (@is_only_at(block, entry, index) and every i in 0..index { @listed(entry, i) != block })
  }
}

// Whether each block that this entry lists is reserved.
pub spec fn Directory.is_reserved_in(self, entry: Entry, space: FreeSpace) -> Bool {
  every index in 0..blocks_per_piece {
    block = @listed(entry, index)
    block == unwritten or (space.is_taken(block) and space.is_reserved(block))
  }
}

pub fn Directory.new() -> Directory {
  Directory { bytes: [0; directory_size], count: 0, space: FreeSpace.new(1, 1) }
}

// Reads the version that the catalog names, and works out the free space. Entries that aren't live
// are left out, which is how a removed file's blocks are freed without a swap.
//
// On any disk but the index disk, `freshness.look_at_spare` has to come first.
pub fn Directory.load(edit self, disk: Mounted, version: Version, is_live: fn(FileId, u16) -> Bool)
    fails Reason {
  claim if succeeds {
    any Directory.read_version(read, source, _) returned stored {
      source.insertion == disk.insertion and every entry in 0..stored {
        if read.file_of(entry) is some(file) and is_live(file, read.piece_of(entry)) {
          read.is_reserved_in(entry, @space)
        }
      }
    }
  }

  claim if fails reason { reason is :outdated | :newer | :damaged or has_read_failed() }
  claim if succeeds {
    @space.start == data_start(disk.label) and @space.end == disk.label.blocks
  }

  claim if succeeds {
    every block in @record { block == unwritten or @space.is_reserved(block) }
  }

  @count = 0
  @space = FreeSpace.new(data_start(disk.label), disk.label.blocks)
  stored = @read_version(disk, version)
  @record = no_record
  is_sealed = stored > 0 and seal.is_at(@bytes, stored - 1)
  if is_sealed { @reserve_record(stored - 1) }
  @keep_live(if is_sealed { stored - 1 } else { stored }, is_live)
}

// If the next batch fails, a rebuild needs the record of this one.
fn Directory.reserve_record(edit self, entry: Entry) fails Reason {
  proved require @count == 0

  for part in 0..catalog_blocks {
    block = @block_at(entry, part)
    if block != unwritten and not @space.reserve(block) { fail :damaged }
    @record[part] = block
  }
}

// Takes in the live ones among the entries that were read into the buffer.
fn Directory.keep_live(edit self, stored: EntryCount, is_live: fn(FileId, u16) -> Bool)
    fails Reason {
  spec read = old self

  proved require @count == 0
  claim if fails { fails :damaged }
  claim every block: Block {
    if read.space.is_reserved(block) { @space.is_reserved(block) }
  }

  claim if succeeds {
    every entry in 0..stored {
      if read.file_of(entry) is some(file) and is_live(file, read.piece_of(entry)) {
        read.is_reserved_in(entry, @space)
      }
    }
  }

  for entry in 0..stored {
    invariant every at in entry_start(entry)..directory_size { @bytes[at] == read.bytes[at] }

    at = entry_start(entry)
    file = FileId.of(@bytes[at]) else fail :damaged
    if is_live(file, @bytes.load_le16(at + 2)) {
      @reserve_blocks(entry)
      @keep_entry(entry)
    } else {
      @note_former(entry)
    }
  }
}

fn Directory.note_former(edit self, entry: Entry) {
  for index in 0..blocks_per_piece {
    at = pointer_start(entry, index)
    block = Block.of(@bytes.load_le16(at)) else continue
    @space.note_former(block, @bytes.load_le16(at + 2))
  }
}

fn Directory.reserve_blocks(edit self, entry: Entry) fails Reason {
  claim if fails { fails :damaged }
  claim if succeeds {
    @is_reserved_in(entry, @space) and @shares_no_block(entry, blocks_per_piece)
  }

  claim every block: Block {
    if (old @space).is_reserved(block) { @space.is_reserved(block) }
  }

  for index in 0..blocks_per_piece {
    invariant @shares_no_block(entry, index)
    invariant every earlier in 0..index {
      block = @listed(entry, earlier)
      block == unwritten or (@space.is_taken(block) and @space.is_reserved(block))
    }

    block = @block_at(entry, index)
    if block != unwritten and not @space.reserve(block) { fail :damaged }
  }
}

// Moves an entry down, to follow those that have been kept.
fn Directory.keep_entry(edit self, entry: Entry) {
  require @count <= entry
  proved require @is_reserved_in(entry, @space) and @shares_no_block(entry, blocks_per_piece)
  claim every at in entry_start(entry + 1)..directory_size { @bytes[at] == (old @bytes)[at] }

  @bytes.copy_items(entry_start(entry), entry_start(@count), entry_size)
  prove every index in 0..blocks_per_piece {
    @bytes.load_le16(pointer_start(@count, index)) == (old self).listed(entry, index)
  }

  @count += 1
}

// Writes the directory in the spare slot. The version that it was loaded from stays current until
// the catalog names the one that's returned.
pub fn Directory.save(
  edit self,
  disk: Mounted,
  spare: Slot,
  batch: BatchId,
  record: RecordBlocks = no_record,
) -> Version fails Reason {
  claim before Drive.write(insertion, block, _) {
    insertion == disk.insertion and layout.is_in_directory(block, spare)
  }

  // The drive wrote each block that the version's checksum covers, to the version's slot.
  claim if succeeds {
    end = header_size + (@count + Int(batch.mark != no_mark)) * entry_size
    result.checksum == crc.crc32_of(0, @bytes[..end])
      and every index in 0..end.ceil_div(block_size) {
        any Drive.write(insertion, block, sent) returned :done {
          insertion == disk.insertion
            and block == directory_start(result.slot) + index
            and sent == @bytes[index * block_size..(index + 1) * block_size]
        }
      }
  }

  // The entries list the same blocks as before.
  claim every entry in 0..@count {
    every index in 0..blocks_per_piece { @listed(entry, index) == (old self).listed(entry, index) }
  }

  stored = EntryCount.of(@count + Int(batch.mark != no_mark)) else fail :damaged
  @complete(Header { batch, count: stored }, record)

  // The header goes last, so a rebuild that finds it knows that the other blocks were written.
  end = entry_start(stored)
  for index in reverse 0..end.ceil_div(block_size) {
    disk.write(directory_start(spare) + index, @bytes[index * block_size..(index + 1) * block_size])
  }

  Version { stamp: batch.stamp, slot: spare, checksum: crc.crc32(0, @bytes[..end]) }
}

// Adds the header, and the seal if the header counts one.
fn Directory.complete(edit self, header: Header, record: RecordBlocks) {
  claim every entry in 0..@count {
    every index in 0..blocks_per_piece { @listed(entry, index) == (old self).listed(entry, index) }
  }

  header.store(edit @bytes)
  @bytes[entry_start(@count)..].fill(0)
  if header.count > @count { seal.store(edit @bytes, @count, record, header.batch.mark) }

  prove every entry in 0..@count {
    every index in 0..blocks_per_piece {
      @bytes.load_le16(pointer_start(entry, index)) == (old self).listed(entry, index)
    }
  }
}

// Puts bytes in a free block that no entry will list, and returns which.
//
// Without `inline`, `write_version` is just small enough to be inlined itself. Its buffers then
// stay on the stack for the whole batch, which takes 7 KB more.
pub inline fn Directory.write_unlisted(edit self, disk: Mounted, bytes: [u8]) -> Block
    fails Reason {
  require bytes.size == block_size

  first = allocate(edit @space, hash_of(bytes))
  write_past_bad_blocks(disk, edit @space, first, bytes)
}

pub fn Directory.find(self, file: FileId, piece: u16) -> Entry? {
  claim if result is some(entry) {
    entry < @count and @file_of(entry) == file and @piece_of(entry) == piece
  }

  claim every entry in 0..@count {
    if @file_of(entry) == file and @piece_of(entry) == piece { result is not none }
  }

  // Files grow at their ends, so the entry that's wanted is usually a recent one.
  for entry in reverse 0..@count {
    at = entry_start(entry)
    if @bytes[at] == file and @bytes.load_le16(at + 2) == piece { return entry }
  }

  none
}

// Returns an entry with no blocks, which replaces any that this piece had.
pub fn Directory.start_piece(edit self, file: FileId, piece: u16) -> Entry fails Reason {
  claim if succeeds { result < @count }

  // There's room for more entries than a disk has pieces, unless some are listed twice.
  entry = @find(file, piece) else Entry.of(@count) else fail :damaged
  at = entry_start(entry)
  @bytes[at..at + entry_size].fill(0)
  @bytes[at] = file
  @bytes.store_le16(at + 2, piece)
  if entry == @count { @count += 1 }
  entry
}

pub fn Directory.is_written(self, entry: Entry, index: BlockOfPiece) -> Bool {
  @bytes.load_le16(pointer_start(entry, index)) != unwritten
}

// Returns false, and leaves the bytes alone, if that block of the piece was never written.
pub fn Directory.read_block(
  self,
  disk: Mounted,
  entry: Entry,
  index: BlockOfPiece,
  edit bytes: [u8; block_size],
) -> Bool fails Reason {
  claim if succeeds {
    result == (@bytes.load_le16(pointer_start(entry, index)) != 0)
  }

  block = @block_at(entry, index)
  if block == unwritten { return false }
  disk.read(block, edit bytes)
  is_hashed = @bytes[hashed_bits_at(entry)] & (u8(1) << index) != 0
  checksum = if is_hashed { hash_of(bytes) } else { u16.wrap(crc.crc32(0, bytes)) }
  if checksum != @bytes.load_le16(pointer_start(entry, index) + 2) { fail :damaged }
  true
}

// Never writes over a block that the loaded version lists.
pub fn Directory.write_block(
  edit self,
  disk: Mounted,
  entry: Entry,
  index: BlockOfPiece,
  bytes: [u8],
) fails Reason {
  require bytes.size == block_size
  proved require entry < @count
  claim before Drive.write(_, target, _) { (old self).is_only_at(target, entry, index) }
  claim before Drive.write(insertion, target, _) {
    insertion == disk.insertion
      and (old @space).start <= target < (old @space).end
      and not (old @space).is_reserved(target)
  }

  // The entry then lists the block that has these bytes, and all else is listed as it was.
  claim if succeeds {
    any Drive.write(_, target, sent) returned :done {
      target == @listed(entry, index) and sent == bytes
    }
  }

  claim every e: Entry, i: BlockOfPiece {
    (e == entry and i == index) or @listed(e, i) == (old self).listed(e, i)
  }

  hash = hash_of(bytes)
  var block = @block_at(entry, index)
  prove block == @listed(entry, index)
  if block == unwritten or @space.is_reserved(block) {
    block = allocate(edit @space, hash)
  } else if @space.would_mislead(block, hash) {
    @give_back(entry, index, block)
    block = allocate(edit @space, hash)
  }

  prove @space.is_taken(block) and @is_only_at(block, entry, index)
  block = write_past_bad_blocks(disk, edit @space, block, bytes)
  @list_block(entry, index, block, hash)
}

// Makes a piece's blocks, from this one on, ones that were never written.
pub fn Directory.drop_blocks(edit self, entry: Entry, first: Size) fails Reason {
  proved require entry < @count
  claim if succeeds {
    every index in first..blocks_per_piece { @listed(entry, index) == unwritten }
  }

  claim every e: Entry, i: BlockOfPiece {
    (e == entry and i >= first) or @listed(e, i) == (old self).listed(e, i)
  }

  for index in first..blocks_per_piece {
    block = @block_at(entry, index)
    if block != unwritten { @give_back(entry, index, block) }
  }
}

// Takes a block off its entry. That frees it only if it's one that this batch has written to.
fn Directory.give_back(edit self, entry: Entry, index: BlockOfPiece, block: Block) {
  proved require entry < @count and block == @listed(entry, index) and block != unwritten
  claim every e: Entry, i: BlockOfPiece {
    @listed(e, i) == if e == entry and i == index { unwritten } else { (old self).listed(e, i) }
  }

  @bytes.store_le16(pointer_start(entry, index), unwritten)
  @space.give_back(block)
}

fn Directory.list_block(edit self, entry: Entry, index: BlockOfPiece, block: Block, hash: u16) {
  proved require entry < @count and @space.is_taken(block) and @is_only_at(block, entry, index)
  claim every e: Entry, i: BlockOfPiece {
    @listed(e, i) == if e == entry and i == index { block } else { (old self).listed(e, i) }
  }

  @bytes.store_le16(pointer_start(entry, index), u16(block))
  @bytes.store_le16(pointer_start(entry, index) + 2, hash)
  @bytes[hashed_bits_at(entry)] |= u8(1) << index
  prove every e: Entry, i: BlockOfPiece {
    @bytes.load_le16(pointer_start(e, i))
      == if e == entry and i == index { block } else { (old self).listed(e, i) }
  }
}

// Reads a version into the buffer, and returns how many entries it has.
fn Directory.read_version(edit self, disk: Mounted, version: Version) -> EntryCount fails Reason {
  proved require @count == 0
  claim if fails reason { reason is :outdated | :newer | :damaged or has_read_failed() }
  claim if succeeds { was_not_outdated(disk.insertion, version) }

  // A directory that can't be read whole is never taken for a shorter or an empty one.
  claim if succeeds and version.stamp != 0 {
    crc.crc32_of(0, @bytes[..entry_start(result)]) == version.checksum
  }

  count = freshness.check_current(disk, version, edit @bytes[..block_size]) else return 0
  end = entry_start(count)
  for index in 1..end.ceil_div(block_size) {
    disk.read(
      directory_start(version.slot) + index,
      edit @bytes[index * block_size..(index + 1) * block_size],
    )
  }

  if crc.crc32(0, @bytes[..end]) != version.checksum { fail :damaged }
  count
}

fn Directory.block_at(self, entry: Entry, index: BlockOfPiece) -> Block fails Reason {
  Block.of(@bytes.load_le16(pointer_start(entry, index))) else fail :damaged
}

// Each block has a bit here, which is clear if it's from before hashed blocks, and so has a CRC.
fn hashed_bits_at(entry: Entry) -> Size { entry_start(entry) + 1 }
