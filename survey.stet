// Looks at the disks that are listed for a rebuild, and finds the batch that comes back. It never
// writes.

must only panic explicitly

import ./catalog { Catalog, Version }
import ./directory { Directory, Header, sealed_checksum }
import ./drive { DiskError, Reason, block_size }
import ./layout { Slot, directory_start }
import ./mount { Mounted }
import ./name { Name }
import ./record { Record }

// What one visit to a disk found.
data Findings { serial: u64, newest: Record? }

// Returns the catalog from after the last batch that wrote to one of these disks.
pub fn recover(names: [Name], serial: u64?) -> Catalog fails DiskError {
  require not names.is_empty()

  var known_serial = serial, newest: Record? = none
  for name in names {
    findings = mount.obtain(name, () => inspect(name, known_serial))
    known_serial = findings.serial
    if findings.newest is some(found) and found.stamp > (newest?.stamp else 0) { newest = found }
  }

  chosen = newest else fail DiskError { label: names[0], reason: :no_batch }
  chosen.finished()
}

fn inspect(name: Name, serial: u64?) -> Findings fails Reason {
  disk = mount.mount_named(name, serial)
  if disk.label.is_index { fail :is_index }

  headers = [read_header(disk, :first), read_header(disk, :second)]
  var findings = Findings { serial: disk.label.serial, newest: none }, directory = Directory.new()
  for slot in Slot.all {
    header = headers[Int(slot)] else continue
    version = Version {
      stamp: header.stamp,
      slot,
      checksum: sealed_checksum(header.attempt),
      attempt: headers[Int(slot.other())]?.attempt else 0,
    }

    directory.load(disk, version, (_, _) => false) catch :damaged { continue }
    found = record.read(disk, directory, header.stamp, header.attempt) catch :damaged { continue }
    if found.stamp > (findings.newest?.stamp else 0) { findings.newest = found }
  }

  findings
}

fn read_header(disk: Mounted, slot: Slot) -> Header? fails Reason {
  var bytes = [u8(0); block_size]
  disk.read(directory_start(slot), edit bytes)
  Header.decode(bytes)
}
