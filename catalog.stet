// All that's kept in memory about a set: its disks, its files, and where their pieces are.

must not panic

import crc
import ./drive { Reason, block_size }
import ./label { BlockCount, Label }
import ./layout { capacity, catalog_blocks, max_file_size, piece_size }
import ./name { Name }
import ./piece_map {
  DiskId, FileId, Kept, PieceMap, Run, max_disks, max_files, max_run_size, max_runs,
}
import ./refusal { Refusal, checked_name }
import ./version { Version }

pub const index_disk: DiskId = 0
pub const catalog_size = catalog_blocks * block_size

const disks_at = 8
const disk_size = 32
const files_at = disks_at + max_disks * disk_size
const file_size = 20
const runs_at = files_at + max_files * file_size
const run_size = 6
const earlier_marks_at = runs_at + max_runs * run_size
const lost_stamp_at = earlier_marks_at + max_disks * 4

// This is added to the file number of a run that has a cut in its last piece.
const cut_flag = 128

// The checksum is written last, so a copy whose writing broke off is never taken for a whole one.
const checksum_at = catalog_size - 4

pub type FileSize = u32 where it <= max_file_size
type DiskCount = Int where 1 <= it <= max_disks

// A retired disk is given no new pieces. One is unconfirmed if a rebuild brought back a batch that
// may never have reached it. Another batch would then leave it outdated for good.
pub data Disk {
  name: Name,
  blocks: BlockCount,
  version: Version = Version {},
  is_retired: Bool = false,
  is_unconfirmed: Bool = false,
}

pub data File { name: Name, size: FileSize }

// The revision goes up each time that the catalog is saved. Only the first `disk_count` disks
// exist.
pub data Catalog {
  serial: u64,
  revision: u32,
  disks: [Disk; max_disks],
  disk_count: DiskCount,
  files: [File?; max_files],
  pieces: PieceMap,

  // The stamp of the index disk's directory when it was last rebuilt on a blank floppy, or else 0.
  lost_stamp: u32 = 0,
}

pub fn Catalog.new(index: Label) -> Catalog {
  Catalog {
    serial: index.serial,
    revision: 0,
    disks: [Disk { name: index.name, blocks: index.blocks }; max_disks],
    disk_count: 1,
    files: [none; max_files],
    pieces: PieceMap.new(),
  }
}

pub fn Catalog.label_of(self, id: DiskId) -> Label {
  disk = @disks[id]
  Label { serial: @serial, name: disk.name, blocks: disk.blocks, is_index: id == index_disk }
}

pub fn Catalog.find_disk(self, name: Name) -> DiskId? {
  DiskId(try @disks[..@disk_count].find_where(disk => disk.name == name))
}

pub fn Catalog.find_file(self, name: Name) -> (FileId, FileSize)? {
  for id, slot in @files {
    if slot is some(file) and file.name == name { return (FileId(id), file.size) }
  }

  none
}

pub fn Catalog.existing_file(self, text: Str) -> (FileId, FileSize) fails Refusal {
  name = checked_name(text)
  @find_file(name) else fail :no_such_file(name)
}

// How many more pieces a disk may be given.
pub fn Catalog.room_on(self, id: DiskId) -> Int {
  if id >= @disk_count or @disks[id].is_retired { return 0 }
  capacity(@label_of(id)) - @pieces.pieces_on(id)
}

// Notes that the index disk starts again with no directory. Its pieces keep their places.
pub fn Catalog.lose_index_pieces(edit self) {
  version = @disks[index_disk].version
  if version.stamp != 0 { @lost_stamp = version.stamp }
  @disks[index_disk].version = Version { checksum: version.checksum }
}

// The stamp and the checksum that the last batch to write pieces to the index disk left there, even
// if those pieces have been lost since.
pub fn Catalog.last_index_write(self) -> (u32, u32) {
  version = @disks[index_disk].version
  (if version.stamp == 0 { @lost_stamp } else { version.stamp }, version.checksum)
}

// The same for any disk. They're zeros if it has never had a piece, or isn't in the set.
pub fn Catalog.last_write_to(self, name: Name) -> (u32, u32) {
  id = @find_disk(name) else return (0, 0)
  if id == index_disk { return @last_index_write() }
  (@disks[id].version.stamp, @disks[id].version.checksum)
}

// Why a piece that's placed on this disk would have no entry there.
pub fn Catalog.absence_on(self, id: DiskId) -> Reason {
  if id == index_disk and @lost_stamp != 0 { :lost } else { :no_entry }
}

// Whether a catalog's bytes list just these runs.
spec fn lists_runs(bytes: [u8; catalog_size], runs: [Run]) -> Bool {
  runs.size <= max_runs
    and bytes.load_le16(6) == runs.size
    and every position, run in runs { lists_run(bytes, position, run) }
}

spec fn lists_run(bytes: [u8; catalog_size], position: Int, run: Run) -> Bool {
  at = runs_at + position * run_size
  0 <= position < max_runs
    and bytes.load_le16(at + 2) == run.first
    and if run.kept == piece_size {
      bytes[at] == run.file and bytes[at + 1] == run.disk and bytes.load_le16(at + 4) == run.last
    } else {
      bytes[at] == 128 + run.file
        and bytes[at + 1] == run.disk + 16 * (run.kept / 512)
        and bytes.load_le16(at + 4) == run.last - run.first + 128 * (run.kept % 512)
    }
}

// Whether a catalog's bytes have this file under this number.
spec fn lists_file(bytes: [u8; catalog_size], id: Int, slot: File?) -> Bool {
  at = files_at + id * file_size
  0 <= id < max_files
    and if slot is some(file) {
      file.name.is_stored(bytes, at) and bytes.load_le32(at + 16) == file.size
    } else {
      bytes[at] == 0
    }
}

pub fn Catalog.encode(self, edit bytes: [u8; catalog_size]) {
  claim lists_runs(bytes, @pieces.runs())
  claim every id, slot in @files { lists_file(bytes, id, slot) }
  claim revision_of(bytes) == @revision

  bytes.fill(0)
  bytes.store_le32(0, @revision)
  bytes.store_le16(4, u16(@disk_count))
  bytes.store_le32(lost_stamp_at, @lost_stamp)
  @encode_disks(edit bytes)
  @encode_files(edit bytes)
  @encode_runs(edit bytes)
  bytes.store_le32(checksum_at, crc.crc32(0, bytes[..checksum_at]))
}

spec fn agree(a: [u8; catalog_size], b: [u8; catalog_size], from: Int, to: Int) -> Bool {
  every at in max(from, 0)..min(to, catalog_size) { a[at] == b[at] }
}

fn Catalog.encode_disks(self, edit bytes: [u8; catalog_size]) {
  claim agree(bytes, old bytes, 0, disks_at) and agree(bytes, old bytes, files_at, runs_at)

  for id, disk in @disks[..@disk_count] {
    at = disks_at + id * disk_size
    disk.name.store(edit bytes, at)
    bytes.store_le16(at + 16, u16(disk.blocks))
    bytes[at + 18] = u8(Int(disk.is_retired) + 2 * Int(disk.is_unconfirmed))
    bytes[at + 19] = u8(Int(disk.version.slot))
    bytes.store_le32(at + 20, disk.version.stamp)
    bytes.store_le32(at + 24, disk.version.checksum)
    bytes.store_le32(at + 28, disk.version.mark)
    bytes.store_le32(earlier_marks_at + 4 * id, disk.version.earlier_mark)
  }
}

fn Catalog.encode_files(self, edit bytes: [u8; catalog_size]) {
  proved require every at in files_at..runs_at { bytes[at] == 0 }
  claim every id, slot in @files { lists_file(bytes, id, slot) }
  claim agree(bytes, old bytes, 0, files_at)

  for id, slot in @files {
    invariant every at in files_at + id * file_size..runs_at { bytes[at] == 0 }

    file = slot else continue
    file.name.store(edit bytes, files_at + id * file_size)
    bytes.store_le32(files_at + id * file_size + 16, file.size)
  }
}

fn Catalog.encode_runs(self, edit bytes: [u8; catalog_size]) {
  claim lists_runs(bytes, @pieces.runs())
  claim agree(bytes, old bytes, 0, 6) and agree(bytes, old bytes, disks_at, runs_at)

  bytes.store_le16(6, u16(@pieces.runs().size))
  for position, run in @pieces.runs() {
    at = runs_at + position * run_size
    bytes.store_le16(at + 2, run.first)
    if run.kept == piece_size {
      bytes[at] = run.file
      bytes[at + 1] = run.disk
      bytes.store_le16(at + 4, run.last)
    } else {
      // The catalog has no bytes to spare, so what's kept goes in the bits that a run doesn't need.
      bytes[at] = cut_flag + run.file
      bytes[at + 1] = run.disk + max_disks * u8(run.kept / 512)
      bytes.store_le16(at + 4, run.last - run.first + max_run_size * (run.kept % 512))
    }
  }
}

// Returns none unless the bytes are a whole catalog.
pub fn revision_of(bytes: [u8; catalog_size]) -> u32? {
  if checksum_of(bytes) == crc.crc32(0, bytes[..checksum_at]) { bytes.load_le32(0) } else { none }
}

pub fn checksum_of(bytes: [u8; catalog_size]) -> u32 { bytes.load_le32(checksum_at) }

// Returns none if the bytes are damaged, make no sense or belong to another index disk.
pub fn Catalog.decode(bytes: [u8; catalog_size], index: Label) -> Catalog? {
  claim if result is some(loaded) { lists_runs(bytes, loaded.pieces.runs()) }
  claim if result is some(loaded) {
    every id in 0..max_files {
      every slot: File? {
        if lists_file(bytes, id, slot) { loaded.files[id] == slot }
      }
    }
  }

  var catalog = Catalog.new(index)
  catalog.revision = try revision_of(bytes)
  catalog.disk_count = try DiskCount.of(bytes.load_le16(4))
  catalog.lost_stamp = bytes.load_le32(lost_stamp_at)
  run_count = bytes.load_le16(6)
  if run_count > max_runs { return none }

  for id in 0..catalog.disk_count { catalog.disks[id] = try decode_disk(bytes, DiskId(id)) }

  for id in 0..max_files {
    at = files_at + id * file_size
    if bytes[at] == 0 { continue }
    size = try FileSize.of(bytes.load_le32(at + 16))
    catalog.files[id] = File { name: try Name.load(bytes, at), size }
  }

  for position in 0..Int(run_count) {
    invariant catalog.pieces.runs().size == position
    invariant every earlier, kept in catalog.pieces.runs() { lists_run(bytes, earlier, kept) }

    run = try decode_run(bytes, position)
    file = try catalog.files[run.file]
    if run.disk >= catalog.disk_count or Int(run.last) * piece_size >= file.size { return none }
    if not catalog.pieces.restore(run) { return none }
  }

  for id in 0..catalog.disk_count {
    if catalog.pieces.pieces_on(DiskId(id)) > capacity(catalog.label_of(DiskId(id))) { return none }
  }

  if catalog.label_of(index_disk) == index { catalog } else { none }
}

// The same, for a catalog that was found on another disk of the set with this serial number.
pub fn Catalog.decode_record(bytes: [u8; catalog_size], serial: u64) -> Catalog? {
  index = try decode_disk(bytes, index_disk)
  Catalog.decode(bytes, Label { serial, name: index.name, blocks: index.blocks, is_index: true })
}

fn decode_run(bytes: [u8; catalog_size], position: Size) -> Run? {
  require position < max_runs
  claim if result is some(run) { lists_run(bytes, position, run) }

  at = runs_at + position * run_size
  (file, disk) = (bytes[at], bytes[at + 1])
  (first, last) = (bytes.load_le16(at + 2), bytes.load_le16(at + 4))
  if file < cut_flag {
    if Int(last) - first >= max_run_size { return none }
    return Run { file: try FileId.of(file), disk: try DiskId.of(disk), first, last }
  }

  Run {
    file: try FileId.of(file - cut_flag),
    disk: disk % max_disks,
    first,
    last: try first.checked_add(last % max_run_size),
    kept: try Kept.of(Int(disk / max_disks) * 512 + last / max_run_size),
  }
}

fn decode_disk(bytes: [u8; catalog_size], id: DiskId) -> Disk? {
  at = disks_at + Int(id) * disk_size
  Disk {
    name: try Name.load(bytes, at),
    blocks: try BlockCount.of(bytes.load_le16(at + 16)),
    is_retired: bytes[at + 18] & 1 != 0,
    is_unconfirmed: bytes[at + 18] & 2 != 0,
    version: Version {
      slot: if bytes[at + 19] == 0 { :first } else { :second },
      stamp: bytes.load_le32(at + 20),
      checksum: bytes.load_le32(at + 24),
      mark: bytes.load_le32(at + 28),
      earlier_mark: bytes.load_le32(earlier_marks_at + 4 * Int(id)),
    },
  }
}
