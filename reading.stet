// Carries out a batch of reads, one disk at a time. It goes through the batch again for each disk,
// and hands over each block as it arrives, so it needs no queue.

must only panic explicitly

import ./catalog { Catalog }
import ./directory { Directory }
import ./drive { Drive, Operator, Reason, block_size }
import ./layout { BlockOfPiece, Entry, Offset, Overlap, piece_size }
import ./mount { Mounted }
import ./name { Name }
import ./piece_map { DiskId, FileId, Kept, max_disks }
import ./refusal { Refusal, checked_name }
import ./visit

pub data Read { name: Str, offset: Size, size: Size }

// An empty range was never written, or not since it was cut off, and stands for that many zeros. A
// missing one was written, or may have been, and can't be read.
pub type Content = bytes([u8]) | empty(Size) | missing(Size, MissingPiece)

// Part of the answer to the read that has this position in the batch. It begins `at` bytes into the
// range that was asked for.
pub data Part { read: Size, at: Size, content: Content }

pub data MissingPiece { file: Name, piece: u16, disk: Name, reason: Reason }

pub MissingPiece is Shown {
  fn text(self) -> Text {
    "piece {@piece} of {@file}, on disk {@disk}, is missing: {@reason}"
  }
}

// The part of one read that falls in one piece.
data Span { read: Size, name: Name, file: FileId, piece: u16, kept: Kept, in_piece: Overlap }

// For proofs only, the bytes that each part so far has stood for.
pub type Answers = ProofOnly<List<Answer>>

pub spec data Answer { read: Int, at: Int, size: Int }

spec fn times_answered(answers: [Answer], read: Int, at: Int) -> Int {
  answers.count(answer => answer.read == read and answer.at <= at < answer.at + answer.size)
}

spec fn is_wanted(reads: [Read], read: Int, at: Int) -> Bool {
  0 <= read < reads.size and 0 <= at < reads[read].size
}

// Where the catalog puts the byte that's this far into a read.
spec fn disk_with(catalog: Catalog, read: Read, at: Int) -> DiskId? {
  (file, _) = try catalog.find_file(try Name.parse(read.name))
  catalog.pieces.disk_of(file, try u16.of((read.offset + at) / piece_size))
}

spec fn size_of(content: Content) -> Int {
  match content {
    :bytes(bytes) => bytes.size
    :empty(size) | :missing(size, _) => size
  }
}

pub fn read_batch<E>(catalog: Catalog, reads: [Read], deliver: fn(Part) fails E) -> Answers
    fails Refusal | E {
  // Each byte of each read is in exactly one part, and no part has any other bytes.
  claim if succeeds {
    every read: Size, at: Size {
      times_answered(result, read, at) == Int(is_wanted(reads, read, at))
    }
  }

  claim before hand_over(part, _, _) {
    part.read < reads.size and part.at + size_of(part.content) <= reads[part.read].size
  }

  // No disk has a second visit, and the one that was in the drive never has to wait for its visit.
  claim before read_disk(_, id, _, _, _) { read_disk(id: id) never called }
  claim before read_disk(_, id, _, _, _) {
    inserted_disk called and (read_disk never called or inserted_disk never returned some(id))
  }

  // A range is called empty only if the catalog has no such piece, or if the piece's entry was
  // found and lists no such block, or if the catalog says that the range was cut off.
  claim before Span.part(span, skipped, content) {
    if content is :empty(_) {
      catalog.pieces.disk_of(span.file, span.piece) is none
        or span.in_piece.start + skipped >= catalog.pieces.kept_of(span.file, span.piece)
        or (last Directory.find(_, span.file, span.piece) returned some(entry)
          and last Directory.read_block(entry: entry) returned false)
    }
  }

  claim never uses Operator except [read_disk, deliver]
  claim never uses Drive.write except [deliver]

  is_needed = disks_needed(catalog, reads)
  var answers: Answers = proof_only([])
  if is_needed.has(true) {
    first = inserted_disk(catalog)
    if first is some(id) and is_needed[id] { read_disk(catalog, id, reads, edit answers, deliver) }

    // Going backward ends on the index disk, which is where a batch of changes would begin.
    for id in reverse 0..max_disks {
      invariant every read: Size, at: Size {
        times_answered(answers, read, at) == Int(
          is_wanted(reads, read, at)
            and disk_with(catalog, reads[read], at) is some(disk)
            and (disk >= id or first == disk)
        )
      }

      if is_needed[id] and first != DiskId(id) {
        read_disk(catalog, DiskId(id), reads, edit answers, deliver)
      }
    }
  }

  answer_spans(catalog, reads, none, edit answers, (span, edit so_far) => {
    hand_over(span.part(0, :empty(span.in_piece.size)), edit so_far, deliver)
  })

  answers
}

// This also checks every read, before anything is delivered.
fn disks_needed(catalog: Catalog, reads: [Read]) -> [Bool; max_disks] fails Refusal {
  claim if succeeds {
    every read: Size, at: Size {
      if is_wanted(reads, read, at) and disk_with(catalog, reads[read], at) is some(id) {
        result[id]
      }
    }
  }

  var is_needed = [false; max_disks]
  for read in reads { note_disks(catalog, read, edit is_needed) }

  is_needed
}

fn note_disks(catalog: Catalog, read: Read, edit is_needed: [Bool; max_disks]) fails Refusal {
  claim every id in 0..max_disks {
    if (old is_needed)[id] { is_needed[id] }
  }

  claim if succeeds {
    every at in 0..read.size {
      if disk_with(catalog, read, at) is some(id) { is_needed[id] }
    }
  }

  (_, file, end) = locate(catalog, read)
  if read.size == 0 { return }
  for piece in read.offset / piece_size..end.ceil_div(piece_size) {
    invariant every at in 0..read.size {
      if read.offset + at < piece * piece_size and disk_with(catalog, read, at) is some(id) {
        is_needed[id]
      }
    }

    if catalog.pieces.disk_of(file, u16(piece)) is some(id) { is_needed[id] = true }
  }
}

// Returns the name and the number of a read's file, and where in it the read ends.
inline fn locate(catalog: Catalog, read: Read) -> (Name, FileId, Offset) fails Refusal {
  name = checked_name(read.name)
  (file, size) = catalog.find_file(name) else fail Refusal.no_such_file(name)
  end = read.offset + read.size
  if end > size { fail Refusal.past_the_end(name) }
  (name, file, end)
}

// Returns the disk of this set whose label is on the one in the drive. If that can't be read, the
// trouble comes to light when a disk is asked for.
fn inserted_disk(catalog: Catalog) -> DiskId? {
  claim mount.identify called
  claim every mount.identify returned found {
    every id in 0..catalog.disk_count {
      if found.label == catalog.label_of(DiskId(id)) {
        result is some(chosen) and catalog.disks[chosen].name == found.label.name
      }
    }
  }

  label = mount.identify().label catch _ { return none }
  if label.serial == catalog.serial { catalog.find_disk(label.name) } else { none }
}

fn read_disk<E>(
  catalog: Catalog,
  id: DiskId,
  reads: [Read],
  edit answers: Answers,
  deliver: fn(Part) fails E,
) fails Refusal | E {
  claim Operator.ask_for.calls.size <= 1 except [deliver]
  claim before Operator.ask_for(request) { request == :disk(catalog.disks[id].name) } except [
    deliver,
  ]

  // It's asked for only if the drive was looked at, and didn't show its label or couldn't be read.
  claim before Operator.ask_for(_) {
    mount.identify called
      and ((every mount.identify returned found { found.label != catalog.label_of(id) })
        or mount.has_read_failed())
  } except [deliver]

  claim if succeeds {
    every read: Size, at: Size {
      times_answered(answers, read, at)
        == times_answered(old answers, read, at)
          + Int(is_wanted(reads, read, at) and disk_with(catalog, reads[read], at) == id)
    }
  }

  label = catalog.disks[id].name
  var directory = Directory.new()
  disk = visit.begin_without_mark(catalog, id, edit directory) catch error {
    answer_spans(catalog, reads, id, edit answers, (span, edit so_far) => {
      hand_over(
        span.part(0, span.missing(span.in_piece.size, label, error.reason)),
        edit so_far,
        deliver,
      )
    })

    return
  }

  var reader = Reader { disk, absence: catalog.absence_on(id) }
  answer_spans(catalog, reads, id, edit answers, (span, edit so_far) => {
    reader.read(directory, span, edit so_far, deliver)
  })
}

// Passes on each span that's on this disk, or if that's none, each that was never written.
fn answer_spans<E>(
  catalog: Catalog,
  reads: [Read],
  disk: DiskId?,
  edit answers: Answers,
  answer: fn(Span, edit Answers) fails E,
) fails Refusal | E {
  claim if succeeds {
    every read: Size, at: Size {
      times_answered(answers, read, at)
        == times_answered(old answers, read, at)
          + Int(is_wanted(reads, read, at) and disk_with(catalog, reads[read], at) == disk)
    }
  }

  for position, next in reads {
    (name, file, end) = locate(catalog, next)
    if next.size == 0 { continue }
    for number in next.offset / piece_size..end.ceil_div(piece_size) {
      invariant every read: Size, at: Size {
        is_done = read < position or (read == position and next.offset + at < number * piece_size)
        times_answered(answers, read, at)
          == times_answered(old answers, read, at) + Int(
            is_done and is_wanted(reads, read, at) and disk_with(catalog, reads[read], at) == disk
          )
      }

      piece = u16(number)
      if catalog.pieces.disk_of(file, piece) != disk { continue }
      in_piece = Overlap.of(next.offset, end, number * piece_size, piece_size)
      kept = catalog.pieces.kept_of(file, piece)
      answer(Span { read: position, name, file, piece, kept, in_piece }, edit answers)
    }
  }
}

// Every part has to go through here, or the claims won't count it.
fn hand_over<E>(part: Part, edit answers: Answers, deliver: fn(Part) fails E) fails E {
  claim every read: Size, at: Size {
    times_answered(answers, read, at)
      == times_answered(old answers, read, at)
        + Int(read == part.read and part.at <= at < part.at + size_of(part.content))
  }

  answers =
    proof_only(answers + [Answer { read: part.read, at: part.at, size: size_of(part.content) }])
  deliver(part)
}

fn Span.part(self, skipped: Offset, content: Content) -> Part {
  Part { read: @read, at: @in_piece.before + skipped, content }
}

fn Span.missing(self, size: Size, disk: Name, reason: Reason) -> Content {
  :missing(size, MissingPiece { file: @name, piece: @piece, disk, reason })
}

// Keeps the last block, so that a run of short reads takes one transfer.
type Reader {
  disk: Mounted,
  absence: Reason,
  held: (Entry, BlockOfPiece)? = none,
  buffer: [u8; block_size] = [0; block_size],
}

fn Reader.read<E>(
  edit self,
  directory: Directory,
  span: Span,
  edit answers: Answers,
  deliver: fn(Part) fails E,
) fails E {
  claim if succeeds {
    every read: Size, at: Size {
      times_answered(answers, read, at)
        == times_answered(old answers, read, at)
          + Int(read == span.read and 0 <= at - span.in_piece.before < span.in_piece.size)
    }
  }

  label = @disk.label.name

  // The catalog says that this piece was written here, so having no entry doesn't make it empty.
  entry = directory.find(span.file, span.piece) else return hand_over(
    span.part(0, span.missing(span.in_piece.size, label, @absence)),
    edit answers,
    deliver,
  )

  end = span.in_piece.start + span.in_piece.size
  for block in span.in_piece.start / block_size..end.ceil_div(block_size) {
    invariant every read: Size, at: Size {
      done = min(span.in_piece.size, block * block_size - span.in_piece.start)
      times_answered(answers, read, at)
        == times_answered(old answers, read, at)
          + Int(read == span.read and 0 <= at - span.in_piece.before < done)
    }

    in_block = Overlap.of(span.in_piece.start, end, block * block_size, block_size)
    is_written = @hold(directory, entry, block, span.kept) catch reason {
      hand_over(
        span.part(in_block.before, span.missing(in_block.size, label, reason)),
        edit answers,
        deliver,
      )
      continue
    }

    bytes = @buffer[in_block.start..in_block.start + in_block.size]
    hand_over(
      span.part(in_block.before, if is_written { :bytes(bytes) } else { :empty(in_block.size) }),
      edit answers,
      deliver,
    )
  }
}

// Gets a block into the buffer, with zeros for any bytes that were cut off. Returns false if it was
// never written, or was all cut off.
fn Reader.hold(
  edit self,
  directory: Directory,
  entry: Entry,
  block: BlockOfPiece,
  kept: Kept,
) -> Bool fails Reason {
  // No block that's past the cut is read, and one that's read now has only zeros past it.
  claim if succeeds and result { block * block_size < kept }
  claim if succeeds and result and old @held != (entry, block) {
    any Drive.read(_, _, bytes) returned :done {
      every at in 0..block_size {
        @buffer[at] == if block * block_size + at < kept { bytes[at] } else { 0 }
      }
    }
  }

  size = min(kept - block * block_size, block_size)
  if size <= 0 { return false }
  if @held == (entry, block) { return true }
  @held = none
  if not directory.read_block(@disk, entry, block, edit @buffer) { return false }
  @buffer[size..].fill(0)
  @held = (entry, block)
  true
}
