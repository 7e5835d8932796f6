// Says which disk holds each piece of each file, and how much of it is kept. A piece that isn't in
// the map was never written, or was cut off.

must not panic

import ./layout { Offset, piece_size }

pub const max_disks = 16
pub const max_files = 64
pub const max_runs = 200

// The catalog has 7 bits for the size of a run that has a cut. No disk holds that many pieces.
pub const max_run_size = 128

pub type DiskId = u8 where it < max_disks
pub type FileId = u8 where it < max_files

// How many of a piece's bytes count. If that's not all of them, the piece has a cut there.
// Shortening a file doesn't visit the disk with its new end, so that disk still has the rest, until
// a write to the piece clears them.
pub type Kept = u16 where 1 <= it <= piece_size

// The pieces of a file from `first` to `last`, which are all on one disk. Large files mostly fill
// one disk after another, so a run stands for many pieces. `kept` is for the last of them, and the
// others are kept whole.
pub data Run { file: FileId, disk: DiskId, first: u16, last: u16, kept: Kept = piece_size }
  where Int(last) - first < max_run_size

pub type PieceMap { slots: [Run; max_runs], count: Size } where count <= max_runs
  // The runs are in order of file and piece, and don't overlap.
  claim every i in 0..@count { @slots[i].first <= @slots[i].last }
  claim every i in 0..@count {
    every j in 0..i { @slots[j].is_before(@slots[i].file, @slots[i].first) }
  }

pub data MapFull {}

pub fn PieceMap.new() -> PieceMap {
  PieceMap { slots: [Run { file: 0, disk: 0, first: 0, last: 0 }; max_runs], count: 0 }
}

pub fn PieceMap.runs(self) -> [Run] { @slots[..@count] }

pub fn PieceMap.disk_of(self, file: FileId, piece: u16) -> DiskId? {
  claim every i in 0..@count {
    if @slots[i].holds(file, piece) { result == @slots[i].disk }
  }

  claim if result is some(disk) {
    any i in 0..@count { @slots[i].holds(file, piece) and @slots[i].disk == disk }
  }

  run = try @runs().get(@position_of(file, piece))
  if run.holds(file, piece) { run.disk } else { none }
}

// Returns a piece's whole size, unless it's in the map and its end was cut off.
pub fn PieceMap.kept_of(self, file: FileId, piece: u16) -> Kept {
  claim every i in 0..@count {
    if @slots[i].file == file and @slots[i].last == piece { result == @slots[i].kept }
  }

  claim result == piece_size
    or any i in 0..@count { @slots[i].file == file and @slots[i].last == piece }

  run = @runs().get(@position_of(file, piece)) else return piece_size
  if run.file == file and run.last == piece { run.kept } else { piece_size }
}

// The disk that has this byte of a file, or none if it was cut off or its piece isn't in the map.
pub spec fn PieceMap.disk_with(self, file: FileId, piece: u16, at: Int) -> DiskId? {
  if at < @kept_of(file, piece) { @disk_of(file, piece) } else { none }
}

pub fn PieceMap.pieces_on(self, disk: DiskId) -> Int {
  @runs().sum(run => if run.disk == disk { Int(run.last) - run.first + 1 } else { 0 })
}

// Records that a piece is on this disk and kept whole, whatever it was before. If that fails, some
// pieces may have been forgotten, so only call it on a draft.
pub fn PieceMap.place(edit self, file: FileId, piece: u16, disk: DiskId) fails MapFull {
  claim if succeeds { @disk_of(file, piece) == disk }
  claim if succeeds {
    every f: FileId, p: u16 {
      (f == file and p == piece) or @disk_of(f, p) == (old self).disk_of(f, p)
    }
  }

  claim if succeeds { @is_whole_at(old self, file, piece) }

  @forget_piece(file, piece)
  @add_piece(file, piece, disk)
}

// Whether this piece is kept whole, and each other as it was before.
spec fn PieceMap.is_whole_at(self, before: PieceMap, file: FileId, piece: u16) -> Bool {
  every f: FileId, p: u16 {
    @kept_of(f, p) == if f == file and p == piece { piece_size } else { before.kept_of(f, p) }
  }
}

pub fn PieceMap.forget_file(edit self, file: FileId) {
  claim every f: FileId, p: u16 {
    @disk_of(f, p) == if f == file { none } else { (old self).disk_of(f, p) }
  }

  claim every f: FileId, p: u16 { f == file or @kept_of(f, p) == (old self).kept_of(f, p) }

  start = @position_of(file, 0)
  @remove(start, start + @runs()[start..].partition_point(run => run.file == file))
}

// Forgets all of a file from this byte on. That never takes another run, so it can't fail.
pub fn PieceMap.shorten(edit self, file: FileId, size: Offset) {
  claim every f: FileId, p: u16 {
    is_past = f == file and p * piece_size >= size
    @disk_of(f, p) == if is_past { none } else { (old self).disk_of(f, p) }
  }

  claim every f: FileId, p: u16 {
    if @disk_of(f, p) is not none {
      was = (old self).kept_of(f, p)
      @kept_of(f, p) == if f == file { min(Int(was), size - p * piece_size) } else { was }
    }
  }

  if size == 0 { return @forget_file(file) }
  piece = u16((size - 1) / piece_size)
  kept = Kept(size - Int(piece) * piece_size)

  var start = @position_of(file, piece)
  if start < @count and @slots[start].holds(file, piece) {
    run = @slots[start]
    @slots[start] = Run { ..run, last: piece, kept: min(kept, @kept_of(file, piece)) }
    start += 1
  }

  @remove(start, start + @runs()[start..].partition_point(run => run.file == file))
}

// Adds a run that was read from a disk. Returns false unless it belongs after all the others.
pub fn PieceMap.restore(edit self, run: Run) -> Bool {
  is_in_order = @runs().last() is not some(previous) or previous.is_before(run.file, run.first)
  if not is_in_order or run.first > run.last or @count == max_runs { return false }
  @slots[@count] = run
  @count += 1
  true
}

fn PieceMap.add_piece(edit self, file: FileId, piece: u16, disk: DiskId) fails MapFull {
  proved require @disk_of(file, piece) is none
  claim if succeeds {
    every f: FileId, p: u16 {
      @disk_of(f, p) == if f == file and p == piece { some(disk) } else { (old self).disk_of(f, p) }
    }
  }

  claim if succeeds { @is_whole_at(old self, file, piece) }

  at = @position_of(file, piece)
  run = Run { file, disk, first: piece, last: piece }
  joins_previous = at > 0 and @slots[at - 1].is_continued_by(run)
  joined = if joins_previous { Run { ..run, first: @slots[at - 1].first } } else { run }
  joins_next = at < @count and joined.is_continued_by(@slots[at])

  if joins_previous and joins_next {
    next = @slots[at]
    @remove(at, at + 1)
    @slots[at - 1] = Run { ..next, first: joined.first }
  } else if joins_previous {
    @slots[at - 1].last = piece
  } else if joins_next {
    @slots[at].first = piece
  } else {
    @insert(at, run)
  }
}

fn PieceMap.forget_piece(edit self, file: FileId, piece: u16) fails MapFull {
  claim if succeeds {
    every f: FileId, p: u16 {
      @disk_of(f, p) == if f == file and p == piece { none } else { (old self).disk_of(f, p) }
    }
  }

  claim if succeeds { @is_whole_at(old self, file, piece) }

  at = @position_of(file, piece)
  if at == @count or not @slots[at].holds(file, piece) { return }
  run = @slots[at]

  if run.first == run.last {
    @remove(at, at + 1)
  } else if piece == run.first {
    @slots[at].first += 1
  } else if piece == run.last {
    @slots[at] = Run { ..run, last: piece - 1, kept: piece_size }
  } else {
    @slots[at] = Run { ..run, last: piece - 1, kept: piece_size }
    @insert(at + 1, Run { ..run, first: piece + 1 })
  }
}

// Returns the position of the run that holds a piece, or where such a run would go.
fn PieceMap.position_of(self, file: FileId, piece: u16) -> Size {
  claim result <= @count
  claim every i in 0..@count { @slots[i].is_before(file, piece) == (i < result) }

  @runs().partition_point(run => run.is_before(file, piece))
}

fn PieceMap.insert(edit self, at: Size, run: Run) fails MapFull {
  require at <= @count
  proved require run.first <= run.last
  proved require at == 0 or @slots[at - 1].is_before(run.file, run.first)
  proved require at == @count or run.is_before(@slots[at].file, @slots[at].first)

  if @count == max_runs { fail MapFull {} }
  @slots.copy_items(at, at + 1, @count - at)
  @slots[at] = run
  @count += 1
}

fn PieceMap.remove(edit self, start: Size, end: Size) {
  require start <= end <= @count

  @slots.copy_items(end, start, @count - end)
  @count -= end - start
}

fn Run.holds(self, file: FileId, piece: u16) -> Bool { @file == file and @first <= piece <= @last }

fn Run.is_before(self, file: FileId, piece: u16) -> Bool {
  @file < file or (@file == file and @last < piece)
}

fn Run.is_continued_by(self, next: Run) -> Bool {
  @file == next.file
    and @disk == next.disk
    and Int(@last) + 1 == next.first
    and @kept == piece_size
    and Int(next.last) - @first < max_run_size
}
