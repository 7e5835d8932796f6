// Works out what a batch of changes does to the catalog, and what it writes on which disk. It
// touches no disk and stores no steps. It gives the same answers each time, so it's run again for
// each disk.

must only panic explicitly

import ./catalog { Catalog, File, FileSize, index_disk }
import ./drive { block_size }
import ./layout { Offset, Overlap, max_file_size, piece_size, spare_blocks }
import ./name { Name }
import ./piece_map { DiskId, FileId, Kept, max_disks, max_files }
import ./refusal { Refusal, checked_name }

// Each case starts with a file's name, and `write` then has an offset. Writing or appending creates
// the file if there isn't one. `shorten` has the file's new size, which can't be a larger one.
pub type Change = write(Str, Size, [u8]) | append(Str, [u8]) | remove(Str) | shorten(Str, Size)

// The bytes go at `start` within the piece. A piece that's new to its disk starts with no blocks.
// A write that's whole leaves nothing of what the piece had, since it runs from the piece's start
// to its end or the file's. If it goes past where the piece was cut off, `clear_from` is that
// place, and the old bytes from there on have to go first.
pub data PieceWrite {
  disk: DiskId,
  file: FileId,
  piece: u16,
  is_new: Bool,
  is_whole: Bool,
  clear_from: Kept?,
  start: Size,
  bytes: [u8],
} where start + bytes.size <= piece_size and clear_from != piece_size

// Room is only ever used up, since what a batch removes has to stay on the disk until it's
// finished.
type Placement { room: [Int; max_disks], is_needed: [Bool; max_disks] }

// Makes the changes to a draft in order, and passes on each write.
pub fn run<E>(edit draft: Catalog, changes: [Change], emit: fn(PieceWrite) fails E)
    fails Refusal | E {
  var placement = Placement { room: [0; max_disks], is_needed: [false; max_disks] }
  placement.is_needed[index_disk] = true
  for disk in 0..draft.disk_count { placement.room[disk] = draft.room_on(DiskId(disk)) }
  placement.look_ahead(draft, changes)

  for change in changes {
    match change {
      :write(name, offset, bytes) => {
        (file, _) = find_or_create(edit draft, checked_name(name))
        write(edit draft, edit placement, file, offset, bytes, emit)
      }
      :append(name, bytes) => {
        (file, size) = find_or_create(edit draft, checked_name(name))
        write(edit draft, edit placement, file, size, bytes, emit)
      }
      :remove(name) => {
        (file, _) = draft.existing_file(name)
        draft.files[file] = none
        draft.pieces.forget_file(file)
      }
      :shorten(name, size) => shorten(edit draft, checked_name(name), size)
    }
  }
}

fn shorten(edit draft: Catalog, name: Name, size: Size) fails Refusal {
  spec was = old draft

  claim match was.find_file(name) {
    none => fails :no_such_file(_)
    some((_, old_size)) => if size > old_size { fails :past_the_end(_) } else { succeeds }
  }

  // The file has exactly that size, and every other is as it was.
  claim if succeeds and was.find_file(name) is some((file, _)) {
    draft.files[file]?.name == name
      and draft.files[file]?.size == u32.of(size)
      and every other: FileId { other == file or draft.files[other] == was.files[other] }
  }

  // Each byte before the new end, and each of another file, is still kept on the same disk.
  claim every f: FileId, p: u16, at: Size {
    if at < piece_size and (was.files[f]?.name != name or p * piece_size + at < size) {
      draft.pieces.disk_with(f, p, at) == was.pieces.disk_with(f, p, at)
    }
  }

  // No byte past the new end is kept, and no piece that's wholly past it takes up room.
  claim if was.find_file(name) is some((file, old_size)) and size < old_size {
    every p: u16, at: Size {
      (p * piece_size + at < size or draft.pieces.disk_with(file, p, at) is none)
        and (p * piece_size < size or draft.pieces.disk_of(file, p) is none)
    }
  }

  (file, old_size) = draft.find_file(name) else fail :no_such_file(name)
  if size > old_size { fail :past_the_end(name) }
  if size == old_size { return }
  draft.files[file] = File { name, size: u32(size) }
  draft.pieces.shorten(file, size)
}

fn find_or_create(edit draft: Catalog, name: Name) -> (FileId, FileSize) fails Refusal {
  if draft.find_file(name) is some(found) { return found }
  id = draft.files.find_where(slot => slot is none) else fail :too_many_files
  draft.files[id] = File { name, size: 0 }
  (FileId(id), 0)
}

fn write<E>(
  edit draft: Catalog,
  edit placement: Placement,
  file: FileId,
  offset: Size,
  bytes: [u8],
  emit: fn(PieceWrite) fails E,
) fails Refusal | E {
  if bytes.is_empty() { return }
  end = offset + bytes.size
  if end > max_file_size { fail Refusal.file_too_large }
  reaches_end = draft.files[file] is some(before) and end >= before.size
  if edit draft.files[file] is some(record) { record.size = max(record.size, u32(end)) }

  // A full disk's spare blocks can't take a large rewrite. But a piece that's replaced whole needs
  // nothing from its old disk, so it can move to one that has room.
  is_large = end.ceil_div(block_size) - offset / block_size > spare_blocks

  for piece in offset / piece_size..end.ceil_div(piece_size) {
    part = Overlap.of(offset, end, piece * piece_size, piece_size)
    home = draft.pieces.disk_of(file, u16(piece))
    disk = if home is some(same) and not (is_large and part.size == piece_size) {
      same
    } else {
      previous = if piece > 0 { draft.pieces.disk_of(file, u16(piece - 1)) } else { none }
      pieces_left = end.ceil_div(piece_size) - piece
      placement.take_room(home, previous, pieces_left) else home else fail Refusal.set_full
    }

    kept = draft.pieces.kept_of(file, u16(piece))
    passes_cut = part.start + part.size > kept
    if disk != home or passes_cut {
      draft.pieces.place(file, u16(piece), disk) catch _ { fail Refusal.too_scattered }
    }

    placement.is_needed[disk] = true
    emit(PieceWrite {
      disk,
      file,
      piece: u16(piece),
      is_new: disk != home,
      is_whole: part.start == 0 and (part.size == piece_size or reaches_end),
      clear_from: if passes_cut { kept } else { none },
      start: part.start,
      bytes: bytes[part.before..part.before + part.size],
    })
  }
}

// Notes each disk where the batch writes to a piece that's already there, so that a new piece can
// go there even if it comes first. It leaves refusing a bad change to `run`.
fn Placement.look_ahead(edit self, before: Catalog, changes: [Change]) {
  // A disk makes a difference only if it has both pieces and room, so there's often little to do.
  var undecided = 0
  for disk in 1..before.disk_count {
    if @room[disk] > 0 and before.pieces.pieces_on(DiskId(disk)) > 0 { undecided += 1 }
  }

  // A file keeps the pieces that begin before the shortest size that it has had.
  var sizes: [Offset; max_files] = [0; max_files]
  for id, file in before.files { sizes[id] = file?.size else 0 }
  var shortest = copy sizes
  for change in changes {
    if undecided <= 0 { return }
    (:write(name, _, _) | :append(name, _) | :remove(name) | :shorten(name, _)) = change
    (file, _) = before.find_file(Name.parse(name) else return) else continue
    (offset, count) = match change {
      :write(_, offset, bytes) => (offset, bytes.size)
      :append(_, bytes) => (sizes[file], bytes.size)
      :remove(_) | :shorten(_, _) => {
        sizes[file] = if change is :shorten(_, size) { min(size, sizes[file]) } else { 0 }
        shortest[file] = min(shortest[file], sizes[file])
        continue
      }
    }

    if count == 0 { continue }
    end = Offset.of(offset + count) else return
    sizes[file] = max(sizes[file], end)
    for piece in offset / piece_size..min(end, shortest[file]).ceil_div(piece_size) {
      disk = before.pieces.disk_of(file, u16(piece)) else continue
      if @room[disk] > 0 and not @is_needed[disk] { undecided -= 1 }
      @is_needed[disk] = true
    }
  }
}

fn Placement.take_room(edit self, home: DiskId?, previous: DiskId?, pieces_left: Int) -> DiskId? {
  disk = try @choose(home, previous, pieces_left)
  @room[disk] -= 1
  disk
}

// Chooses the disk for a piece, so as to save swaps both now and when the file is read.
fn Placement.choose(self, home: DiskId?, previous: DiskId?, pieces_left: Int) -> DiskId? {
  if home is some(disk) and @room[disk] > 0 { return disk }
  if previous is some(disk) and @room[disk] > 0 { return disk }

  for disk, room in @room {
    if room > 0 and @is_needed[disk] { return DiskId(disk) }
  }

  // This costs a swap, so take the first disk that holds all the rest, or else the one that holds
  // most.
  var best: DiskId? = none, most = 0
  for disk, room in @room {
    if min(room, pieces_left) > most { (best, most) = (DiskId(disk), min(room, pieces_left)) }
  }

  best
}
