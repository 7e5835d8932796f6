// A simulated drive, a box of floppies and an operator who fetches them.

pub module

import ./drive { Block, Drive, Insertion, Operator, Reason, Request, block_size }

// The byte that a freshly formatted floppy is filled with.
const filler: u8 = 0xe5

// The sticker is what the operator goes by. It needn't match what's recorded on the disk.
pub data Floppy {
  sticker: Text,
  bytes: List<u8>,
  is_protected: Bool = false,
  bad_blocks: List<Block> = [],
}

pub fn Floppy.blank(sticker: Str, blocks: Size) -> Floppy {
  Floppy { sticker, bytes: List.filled(blocks * block_size, filler) }
}

fn Floppy.can_transfer(self, block: Block) -> Bool {
  (block + 1) * block_size <= @bytes.size and not @bad_blocks.has(block)
}

// A power cut tears the block that's being written, and leaves the drive dead until a restart. A
// swap puts in the floppy that has that position in the box. A glitch fails one transfer, and
// harms nothing.
pub type Mishap = power_cut | swap(Size) | glitch

// Provides both Drive and Operator. For each request, the operator tries each floppy with the right
// sticker in turn, and then gives up.
//
// Nobody tells the operator that a floppy was accepted, and the next request may begin by rejecting
// it. So a request also counts as over when a floppy's label is read again after its other blocks.
pub type Desk {
  pub floppies: List<Floppy>,
  pub readonly inserted: Size? = none,
  pub readonly requests: List<Text> = [],
  pub readonly rejections: List<Reason> = [],
  pub readonly transfers: Int = 0,
  request: Request? = none,
  tried: List<Size> = [],
  is_past_label: Bool = false,
  door_count: u64 = 0,
  is_dead: Bool = false,
  planned: (Int, Mishap)? = none,
}

pub fn Desk.new(take floppies: List<Floppy>) -> Desk { Desk { floppies } }

// Puts in the floppy that has this position in the box. If there's none, the drive is left empty.
pub fn Desk.insert(edit self, floppy: Size) {
  @tried.clear()
  @put_in(floppy)
}

// Plans a mishap for when this many more blocks have been read or written.
pub fn Desk.plan(edit self, mishap: Mishap, after: Size) { @planned = (@transfers + after, mishap) }

// Brings the power back, and calls off any mishap that's still to come.
pub fn Desk.restart(edit self) {
  @is_dead = false
  @planned = none
  @door_count += 1
}

pub fn Desk.clear_history(edit self) {
  @requests.clear()
  @rejections.clear()
}

pub Desk is Drive {
  fn insertion(self) -> Insertion? { @loaded().map(_ => Insertion(@door_count)) }

  fn read(edit self, insertion: Insertion, block: Block, edit bytes: [u8]) -> Drive.read {
    if not @begin_transfer() { return :failed }
    floppy = @floppies[@inserted_during(insertion) else return :swapped]
    if @is_dead or not floppy.can_transfer(block) { return :failed }
    bytes.copy_from(floppy.bytes[block * block_size..(block + 1) * block_size])
    if block == 0 and @is_past_label { @tried.clear() }
    @is_past_label = block != 0
    :done
  }

  fn write(edit self, insertion: Insertion, block: Block, bytes: [u8]) -> Drive.write {
    if @is_dead { return :failed }
    if not @begin_transfer() { return :failed }
    position = @inserted_during(insertion) else return :swapped
    size = if @is_dead { block_size / 2 } else { block_size }
    edit floppy = @floppies[position]
    if floppy.is_protected { return :protected }
    if not floppy.can_transfer(block) { return :failed }
    floppy.bytes[block * block_size..block * block_size + size].copy_from(bytes[..size])
    if size == block_size { :done } else { :failed }
  }
}

pub Desk is Operator {
  fn ask_for(edit self, request: Request) -> Operator.ask_for {
    @requests.push(request.label().text())
    @tried.clear()
    if @fetch(request) { :inserted } else { :gave_up }
  }

  fn reject(edit self, request: Request, reason: Reason) -> Operator.reject {
    @rejections.push(reason)
    if @request != request { @tried.clear() }
    if @inserted is some(floppy) { @tried.push(floppy) }
    if @fetch(request) { :inserted } else { :gave_up }
  }
}

// Puts in the first floppy with the right sticker that hasn't been tried for this request.
fn Desk.fetch(edit self, request: Request) -> Bool {
  @request = request
  sticker = request.label().text()
  for position, floppy in @floppies {
    if floppy.sticker == sticker and not @tried.has(position) {
      @put_in(position)
      return true
    }
  }

  @tried.clear()
  false
}

fn Desk.put_in(edit self, floppy: Size) {
  @inserted = floppy
  @is_past_label = false
  @door_count += 1
}

fn Desk.loaded(self) -> Size? {
  if @inserted is some(position) and position < @floppies.size { position } else { none }
}

fn Desk.inserted_during(self, insertion: Insertion) -> Size? {
  if insertion == Insertion(@door_count) { @loaded() } else { none }
}

// Returns false if a glitch spoils this one.
fn Desk.begin_transfer(edit self) -> Bool {
  @transfers += 1
  if @planned is some((due, mishap)) and due == @transfers - 1 {
    match mishap {
      :power_cut => @is_dead = true
      :swap(floppy) => @insert(floppy)
      :glitch => return false
    }
  }

  true
}
