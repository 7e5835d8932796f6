// Carries out a batch of reads, one disk at a time. It goes through the batch again for each disk,
// and hands over each block as it arrives, so it needs no queue.

must only panic explicitly

import ./catalog { Catalog }
import ./directory { BlockOfPiece, Directory, Entry }
import ./drive { Drive, Operator, Reason, block_size }
import ./layout { Cut, Offset, piece_size }
import ./mount { Mounted }
import ./name { Name }
import ./piece_map { DiskId, FileId, max_disks }
import ./refusal { Refusal, checked_name }
import ./visit

pub data Read { name: Str, offset: Size, size: Size }

// An empty range was never written, and stands for that many zeros. A missing one was written, or
// may have been, and can't be read.
pub type Content = bytes([u8]) | empty(Size) | missing(Size, MissingPiece)

// Part of the answer to the read that has this position in the batch. It begins `at` bytes into the
// range that was asked for.
pub data Part { read: Size, at: Size, content: Content }

pub data MissingPiece { file: Name, piece: u16, disk: Name, reason: Reason }

pub MissingPiece is Shown {
  fn text(self) -> Text {
    "piece {@piece} of {@file}, on disk {@disk}, is missing: {@reason}"
  }
}

// The part of one read that falls in one piece. It has no disk if that piece was never written.
data Span { read: Size, name: Name, file: FileId, piece: u16, cut: Cut, disk: DiskId? }

pub fn read_batch<E>(catalog: Catalog, reads: [Read], deliver: fn(Part) fails E) fails Refusal | E {
  // No disk has a second turn, and the one that was in the drive never has to wait for its turn.
  claim before read_disk(_, id, _, _) { read_disk(id: id) never called }
  claim before read_disk(_, id, _, _) {
    inserted_disk called and (read_disk never called or inserted_disk never returned some(id))
  }

  // A range is called empty only if the catalog has no such piece, or if the piece's entry was
  // found and lists no such block.
  claim before Span.part(span, _, content) {
    if content is :empty(_) {
      catalog.pieces.disk_of(span.file, span.piece) is none
        or (last Directory.find(_, span.file, span.piece) returned some(entry)
          and last Directory.read_block(entry: entry) returned false)
    }
  }

  claim never uses Operator except [read_disk, deliver]
  claim never uses Drive.write except [deliver]

  // This also checks every read, before anything is delivered.
  var is_needed = [false; max_disks]
  each_span(catalog, reads, span => if span.disk is some(id) { is_needed[id] = true })

  if is_needed.has(true) {
    first = inserted_disk(catalog)
    if first is some(id) and is_needed[id] { read_disk(catalog, id, reads, deliver) }

    // Going backward ends on the index disk, which is where a batch of changes would begin.
    for id in reverse 0..max_disks {
      if is_needed[id] and first != DiskId(id) { read_disk(catalog, DiskId(id), reads, deliver) }
    }
  }

  each_span(catalog, reads, span => if span.disk is none {
    deliver(span.part(0, :empty(span.cut.size)))
  })
}

// Returns the disk of this set whose label is on the one in the drive. If that can't be read, the
// trouble comes to light when a disk is asked for.
fn inserted_disk(catalog: Catalog) -> DiskId? {
  label = mount.identify().label catch _ { return none }
  if label.serial == catalog.serial { catalog.find_disk(label.name) } else { none }
}

fn read_disk<E>(catalog: Catalog, id: DiskId, reads: [Read], deliver: fn(Part) fails E)
    fails Refusal | E {
  claim Operator.ask_for.calls.size <= 1 except [deliver]
  claim before Operator.ask_for(request) { request == :disk(catalog.disks[id].name) } except [
    deliver,
  ]

  label = catalog.disks[id].name
  var directory = Directory.new()
  disk = visit.begin(catalog, id, edit directory) catch error {
    each_span(catalog, reads, span => if span.disk == id {
      deliver(span.part(0, span.missing(span.cut.size, label, error.reason)))
    })

    return
  }

  var reader = Reader { disk }
  each_span(catalog, reads, span => if span.disk == id { reader.read(directory, span, deliver) })
}

fn each_span<E>(catalog: Catalog, reads: [Read], use_span: fn(Span) fails E) fails Refusal | E {
  for position, read in reads {
    name = checked_name(read.name)
    (file, size) = catalog.find_file(name) else fail Refusal.no_such_file(name)
    end = read.offset + read.size
    if end > size { fail Refusal.past_the_end(name) }
    if read.size == 0 { continue }

    for number in read.offset / piece_size..end.ceil_div(piece_size) {
      piece = u16(number)
      cut = Cut.of(read.offset, end, number * piece_size, piece_size)
      use_span(Span {
        read: position,
        name,
        file,
        piece,
        cut,
        disk: catalog.pieces.disk_of(file, piece),
      })
    }
  }
}

fn Span.part(self, skipped: Offset, content: Content) -> Part {
  Part { read: @read, at: @cut.before + skipped, content }
}

fn Span.missing(self, size: Size, disk: Name, reason: Reason) -> Content {
  :missing(size, MissingPiece { file: @name, piece: @piece, disk, reason })
}

// Keeps the last block, so that a run of short reads takes one transfer.
type Reader {
  disk: Mounted,
  held: (Entry, BlockOfPiece)? = none,
  buffer: [u8; block_size] = [0; block_size],
}

fn Reader.read<E>(edit self, directory: Directory, span: Span, deliver: fn(Part) fails E) fails E {
  label = @disk.label.name

  // The catalog says that this piece was written here, so having no entry doesn't make it empty.
  entry = directory.find(span.file, span.piece)
    else return deliver(span.part(0, span.missing(span.cut.size, label, :no_entry)))

  end = span.cut.start + span.cut.size
  for block in span.cut.start / block_size..end.ceil_div(block_size) {
    cut = Cut.of(span.cut.start, end, block * block_size, block_size)
    is_written = @hold(directory, entry, block) catch reason {
      deliver(span.part(cut.before, span.missing(cut.size, label, reason)))
      continue
    }

    bytes = @buffer[cut.start..cut.start + cut.size]
    deliver(span.part(cut.before, if is_written { :bytes(bytes) } else { :empty(cut.size) }))
  }
}

// Gets a block into the buffer. Returns false if it was never written.
fn Reader.hold(edit self, directory: Directory, entry: Entry, block: BlockOfPiece) -> Bool
    fails Reason {
  if @held == (entry, block) { return true }
  @held = none
  if not directory.read_block(@disk, entry, block, edit @buffer) { return false }
  @held = (entry, block)
  true
}
