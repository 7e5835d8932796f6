// Looks at the disks that are listed for a rebuild, and finds the batch that comes back. It never
// writes.

must only panic explicitly

import ./directory { Directory }
import ./drive { DiskError, Drive, Operator, Reason, block_size }
import ./evidence { Choice, Listed, Share, Trace, VisitOrder, max_listed }
import ./freshness
import ./header { Header }
import ./layout { Slot, directory_start }
import ./mount { Mounted, is_blank }
import ./name { Name }
import ./piece_map { DiskId }
import ./record { Record, has_same_files }
import ./seal { RecordBlocks, sealed_version }
import ./version { BatchId }

// What one visit to a disk found.
data Findings { serial: u64, traces: [Trace; 2], newest: Record? }

spec fn was_read(kept: Record?) -> Bool {
  kept is not some(own)
    or any record.read returned found { has_same_files(own.catalog, found.catalog) }
}

pub data Survey {
  // The record of the batch that comes back, unless a copy of the index disk leaves it out.
  chosen: Record,

  // Whether a newer record shows that another batch has finished since that one began.
  shows_later_batch: Bool,
  listed: [Listed; max_listed],
  count: Size,
} where count <= max_listed

pub fn Survey.disks(self) -> [Listed] { @listed[..@count] }

pub fn run(names: [Name], serial: u64?) -> Survey fails DiskError {
  require 1 <= names.size <= max_listed
  claim never uses Drive.write
  claim Operator.ask_for.calls.size <= names.size + 1
  claim if succeeds {
    any record.read returned found { has_same_files(result.chosen.catalog, found.catalog) }
  }

  // There's memory for only one record, and the newest is usually the one that's needed.
  var listed = [Listed { name: names[0], traces: [:blank; 2] }; max_listed]
  var known_serial = serial, kept: Record? = none
  for position, name in names {
    invariant was_read(kept)

    findings = mount.obtain(name, () => inspect(names, name, known_serial))
    known_serial = findings.serial
    listed[position] = Listed { name, traces: findings.traces }
    if findings.newest is some(found) and is_newer(found, kept) { kept = found }
  }

  if kept is some(newest) {
    for edit disk in listed[..names.size] { learn_from(newest, edit disk) }
  }

  disks = listed[..names.size]
  best = evidence.choose(disks)
  if evidence.find_doubt(disks, best?.share.batch.stamp else 0) is some(label) {
    fail DiskError { label, reason: :drive_error }
  }

  choice = best else fail DiskError { label: names[0], reason: :no_batch }
  newest = kept else panic("a batch that counts has a record")
  is_kept = newest.batch == choice.share.batch
  chosen = if is_kept { newest } else { revisit(disks[choice.position], choice, known_serial) }
  Survey { chosen, shows_later_batch: shows_later_batch(newest, chosen), listed, count: names.size }
}

fn shows_later_batch(newest: Record, chosen: Record) -> Bool {
  newest.catalog.disks[..newest.catalog.disk_count].any(disk => {
    written = newest.catalog.last_write_to(disk.name)
    written != chosen.catalog.last_write_to(disk.name) and written != chosen.own_write()
  })
}

fn is_newer(found: Record, kept: Record?) -> Bool {
  kept is not some(rival)
    or evidence.outranks(found.batch.stamp, found.holder, rival.batch.stamp, rival.holder)
}

// Notes what the index disk knew of a disk when the newest batch began.
fn learn_from(newest: Record, edit disk: Listed) {
  known = newest.version_before(disk.name) else return
  disk.expected = known
  for edit trace in disk.traces {
    :share(share) = edit trace else continue
    share.is_abandoned = share.batch.mark != newest.batch.mark and known.has_mark(share.batch.mark)
  }
}

fn inspect(names: [Name], name: Name, serial: u64?) -> Findings fails Reason {
  require names.size <= max_listed
  claim if succeeds { was_read(result.newest) }

  disk = mount.mount_named(name, serial)
  if disk.label.is_index { fail :is_index }

  listed = Listed { name, traces: [read_trace(disk, :first), read_trace(disk, :second)] }
  var findings = Findings { serial: disk.label.serial, traces: listed.traces, newest: none }
  for slot in Slot.all {
    invariant was_read(findings.newest)

    :share(share) = edit findings.traces[Int(slot)] else continue
    {
      blocks = find_record(disk, listed, slot, share.batch)
      share.is_whole = true
      share.visits = read_visits(disk, blocks, share.batch, names, edit findings.newest)
    } catch reason {
      if reason is :swapped | :interrupted { fail reason }
      share.has_read_failed = reason is :drive_error
    }
  }

  findings
}

fn read_trace(disk: Mounted, slot: Slot) -> Trace fails Reason {
  // A torn write can leave this block unreadable, so that mustn't stop a rebuild. But a drive
  // that's failing mustn't hide a batch either, so it has to read the label and then fail here
  // again.
  var bytes = [u8(0); block_size]
  disk.read(directory_start(slot), edit bytes) catch :drive_error {
    disk.read(0, edit bytes)
    disk.read(directory_start(slot), edit bytes) catch :drive_error { return :unreadable }
  }

  if Header.decode(bytes) is some(header) { return :share(Share { batch: header.batch }) }

  if is_blank(bytes) and bytes[0] != 0 { :blank } else { :spoiled }
}

// Returns the blocks of a batch's record, and fails unless its directory in this slot is whole.
fn find_record(disk: Mounted, listed: Listed, slot: Slot, batch: BatchId) -> RecordBlocks
    fails Reason {
  claim before Directory.load { freshness.look_at_spare returned :harmless }

  // This is how a catalog would name the directory, if it knew of whatever is in the other slot.
  var version = sealed_version(batch, slot)
  if listed.share_in(slot.other()) is some(other) { version.add_mark(other.batch.mark) }
  if freshness.look_at_spare(disk, version) is not :harmless { fail :newer }

  var directory = Directory.new()
  directory.load(disk, version, (_, _) => false)
  directory.record
}

// Reads a batch's record for its visits to the listed disks, and keeps it if it's the newest. This
// is a function of its own so that the record is never on the stack beside a directory.
fn read_visits(
  disk: Mounted,
  blocks: RecordBlocks,
  batch: BatchId,
  names: [Name],
  edit newest: Record?,
) -> [VisitOrder; max_listed] fails Reason {
  require names.size <= max_listed

  found = record.read(disk, blocks, batch)
  if is_newer(found, newest) { newest = found }
  visits_of(found, names)
}

// A batch visits its disks from the last in the set to the first.
fn visits_of(found: Record, names: [Name]) -> [VisitOrder; max_listed] {
  require names.size <= max_listed

  var visits = [VisitOrder.unneeded; max_listed], order = VisitOrder.later
  for id, disk in found.catalog.disks[..found.catalog.disk_count] {
    if not found.writes_to(DiskId(id)) { continue }
    if names.find(disk.name) is some(position) { visits[position] = order }
    if disk.name == found.holder { order = :earlier }
  }

  visits
}

// Goes back for a record that wasn't kept.
fn revisit(listed: Listed, choice: Choice, serial: u64?) -> Record fails DiskError {
  mount.obtain(listed.name, () => {
    disk = mount.mount_named(listed.name, serial)
    batch = choice.share.batch
    record.read(disk, find_record(disk, listed, choice.slot, batch), batch)
  })
}
