// Decides which batch a rebuild brings back, from what the listed disks show. It touches no disk.
//
// Only the index disk knew whether a batch was finished. So a batch counts unless a listed disk
// shows that it left something undone.

must not panic

import ./layout { Slot }
import ./name { Name }
import ./piece_map { max_disks }

pub const max_listed = max_disks - 1

// Whether a batch writes to a listed disk, and if so, whether that's before the one with its
// record.
pub type Turn = unneeded | earlier | later

// What one batch left on one disk. It's whole if its directory is. `turns` is from its record, and
// is none if that's damaged or can't be read.
pub data Share {
  stamp: u32,
  mark: u32,
  is_whole: Bool = false,
  has_read_failed: Bool = false,
  turns: [Turn; max_listed]? = none,
}

// What's in one of a disk's two slots. One that's spoiled was erased, torn or damaged.
pub type Trace = blank | spoiled | unreadable | share(Share)

pub data Listed { name: Name, traces: [Trace; 2] }

pub fn Listed.share_in(self, slot: Slot) -> Share? {
  if @traces[Int(slot)] is :share(share) { share } else { none }
}

fn Listed.has(self, wanted: Share) -> Bool {
  @traces.any(trace => {
    trace is :share(own) and own.is_whole and own.stamp == wanted.stamp and own.mark == wanted.mark
  })
}

// A share, and the position in the list of the disk that has it.
pub data Choice { position: Size, slot: Slot, share: Share }

// Returns the latest batch that counts.
pub fn choose(disks: [Listed]) -> Choice? {
  require disks.size <= max_listed

  var best: Choice? = none
  for position, disk in disks {
    for slot in Slot.all {
      share = disk.share_in(slot) else continue
      if counts(disks, share) and share.stamp > (best?.share.stamp else 0) {
        best = Choice { position, slot, share }
      }
    }
  }

  best
}

fn counts(disks: [Listed], share: Share) -> Bool {
  require disks.size <= max_listed

  turns = share.turns else return false
  for position, disk in disks {
    if turns[position] is not :unneeded and not disk.has(share) { return false }
  }

  true
}

// Returns a disk that has a later batch than this stamp, whose record the drive couldn't read.
pub fn find_doubt(disks: [Listed], stamp: u32) -> Name? {
  disk = try disks.first_where(disk => {
    disk.traces.any(
      trace => trace is :share(share) and share.has_read_failed and share.stamp > stamp
    )
  })

  disk.name
}
