// Decides which batch a rebuild brings back, from what the listed disks show. It touches no disk.
//
// Only the index disk knew whether a batch was finished. So a batch counts unless a listed disk
// shows that it left something undone.

must not panic

import ./layout { Slot }
import ./name { Name }
import ./piece_map { max_disks }
import ./version { BatchId, Version }

pub const max_listed = max_disks - 1

// Whether a batch visits a listed disk, and if so, whether that's before the one with its record.
pub type VisitOrder = unneeded | earlier | later

// What one batch left on one disk. It's whole if its directory is. `visits` is from its record, and
// is none if that's damaged or can't be read. It's abandoned if a later record calls it unfinished.
pub data Share {
  batch: BatchId,
  is_whole: Bool = false,
  has_read_failed: Bool = false,
  is_abandoned: Bool = false,
  visits: [VisitOrder; max_listed]? = none,
}

// What's in one of a disk's two slots. One that's spoiled was erased, torn or damaged.
pub type Trace = blank | spoiled | unreadable | share(Share)

// `expected` is the version that the newest record says this disk had reached.
pub data Listed { name: Name, traces: [Trace; 2], expected: Version = Version {} }

pub fn Listed.share_in(self, slot: Slot) -> Share? {
  if @traces[Int(slot)] is :share(share) { share } else { none }
}

pub fn Listed.has(self, batch: BatchId) -> Bool {
  @traces.any(trace => trace is :share(own) and own.is_whole and own.batch == batch)
}

// Whether the disk shows nothing as late as this stamp.
fn Listed.predates(self, stamp: u32) -> Bool {
  stamp > 0 and @traces.all(trace => match trace {
    :blank | :spoiled => true
    :unreadable => false
    :share(share) => share.batch.stamp < stamp
  })
}

// Whether the batch left something undone on this disk. An old copy is no sign of that.
fn Listed.refutes(self, share: Share, order: VisitOrder) -> Bool {
  if order is :unneeded or @has(share.batch) or @predates(@expected.stamp) { return false }

  // The batch got past this disk, so this is an old copy, unless a later batch spoiled the share.
  is_old = order is :earlier and @predates(share.batch.stamp) and not @traces.has(:spoiled)
  not is_old
}

pub spec fn holds(disk: Listed, batch: BatchId) -> Bool {
  any trace in disk.traces {
    trace is :share(own)
      and own.is_whole
      and (own.batch.stamp, own.batch.mark) == (batch.stamp, batch.mark)
  }
}

spec fn shows_nothing_from(disk: Listed, stamp: u32) -> Bool {
  stamp > 0 and every trace in disk.traces {
    trace is :blank | :spoiled or (trace is :share(own) and own.batch.stamp < stamp)
  }
}

spec fn is_complete(disks: [Listed], share: Share) -> Bool {
  not share.is_abandoned
    and share.visits is some(visits)
    and every position in 0..min(disks.size, max_listed) {
      visits[position] is :unneeded or holds(disks[position], share.batch)
    }
}

// Whether the choice is as late as any complete batch in this slot.
spec fn is_covered(disks: [Listed], disk: Listed, slot: Slot, best: Choice?) -> Bool {
  if disk.share_in(slot) is some(share) and is_complete(disks, share) {
    best is some(choice) and choice.share.batch.stamp >= share.batch.stamp
  } else {
    true
  }
}

// A share, and the position in the list of the disk that has it.
pub data Choice { position: Size, slot: Slot, share: Share }

// Returns the latest batch that counts. Two have the same stamp only if they're from two index
// disks, and then it goes by the labels, so that the order of the list makes no difference.
pub fn choose(disks: [Listed]) -> Choice? {
  require disks.size <= max_listed

  // Half a batch never comes back.
  claim if result is some(choice) {
    choice.position < disks.size
      and disks[choice.position].traces[Int(choice.slot)] == :share(choice.share)
      and choice.share.visits is some(visits)
      and every position, disk in disks {
        visits[position] is :unneeded
          or holds(disk, choice.share.batch)
          or shows_nothing_from(disk, disk.expected.stamp)
          or (visits[position] is :earlier and shows_nothing_from(disk, choice.share.batch.stamp))
      }
  }

  // A batch that did all its work on the listed disks never gives way to an earlier one, or to
  // none.
  claim every disk in disks {
    every slot: Slot { is_covered(disks, disk, slot, result) }
  }

  var best: Choice? = none
  for position, disk in disks {
    for tried, slot in Slot.all {
      invariant every done in disks[..position] {
        every other: Slot { is_covered(disks, done, other, best) }
      }

      invariant every other in Slot.all[..tried] { is_covered(disks, disk, other, best) }

      share = disk.share_in(slot) else continue
      if not counts(disks, share) { continue }
      if best is not some(rival)
          or outranks(
            share.batch.stamp,
            disk.name,
            rival.share.batch.stamp,
            disks[rival.position].name,
          ) {
        best = Choice { position, slot, share }
      }
    }
  }

  best
}

pub fn outranks(stamp: u32, holder: Name, rival_stamp: u32, rival_holder: Name) -> Bool {
  stamp > rival_stamp or (stamp == rival_stamp and holder.sorts_before(rival_holder))
}

fn counts(disks: [Listed], share: Share) -> Bool {
  require disks.size <= max_listed
  claim if is_complete(disks, share) { result }

  if share.is_abandoned { return false }
  visits = share.visits else return false
  for position, disk in disks {
    if disk.refutes(share, visits[position]) { return false }
  }

  true
}

// Returns a disk that has a later batch than this stamp, whose record the drive couldn't read.
pub fn find_doubt(disks: [Listed], stamp: u32) -> Name? {
  disk = try disks.first_where(disk => {
    disk.traces.any(
      trace => trace is :share(share) and share.has_read_failed and share.batch.stamp > stamp
    )
  })

  disk.name
}
