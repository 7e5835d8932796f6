import ./drive { Name }

with Drive, Operator = Desk.new([Floppy.blank("A", 2), Floppy.blank("B", 2), Floppy.blank("A", 2)])

const sevens = [u8(7); block_size]

fn disk(label: Str) -> Request { :disk(Name.parse(label) else panic("that's a valid label")) }

fn current_insertion() -> Insertion { Drive.insertion() else panic("a disk is in") }

test "the operator tries each floppy with the right sticker, and then gives up" {
  expect Drive.insertion() is none
  expect Operator.ask_for(disk("A")) == :inserted and Drive.inserted == 0
  expect Operator.reject(disk("A"), :drive_error) == :inserted and Drive.inserted == 2
  expect Operator.reject(disk("A"), :drive_error) == :gave_up
  expect Operator.ask_for(disk("C")) == :gave_up
  expect Drive.requests == ["A", "C"]
}

test "whatever was in the drive, the operator gives up only after trying each such floppy once" {
  Drive.floppies = List.filled_by(4, _ => Floppy.blank(each("A", "B"), 2))
  wanted = [0, 1, 2, 3].filter(position => Drive.floppies[position].sticker == "A")
  Drive.insert(each(0..4))

  // The second round shows that giving up on one request doesn't spoil the next.
  for _ in 0..2 {
    var tried = List<Int>()
    if each(true, false) and Operator.ask_for(disk("A")) == :gave_up {
      expect wanted == []
      continue
    }

    loop {
      position = Drive.inserted else panic("a disk is in")
      if wanted.has(position) { tried.push(position) }
      if Operator.reject(disk("A"), :outdated) == :gave_up { break }
    }

    expect tried.sorted() == wanted
  }
}

test "a floppy that was rejected for one request is tried for another" {
  Drive.insert(0)
  expect Operator.reject(:blank(disk("A").label()), :not_blank) == :inserted and Drive.inserted == 2
  expect Operator.reject(disk("A"), :newer) == :inserted and Drive.inserted == 0
  expect Operator.reject(disk("A"), :newer) == :gave_up
}

test "a block reads back as it was written, if the floppy has it" {
  Drive.insert(0)
  insertion = current_insertion()
  var bytes = [u8(0); block_size]
  expect Drive.write(insertion, 1, sevens) == :done
  expect Drive.read(insertion, 1, edit bytes) == :done and bytes == sevens
  expect Drive.read(insertion, 2, edit bytes) == :failed
}

test "a write that was meant for the last disk is refused" {
  Drive.insert(0)
  insertion = current_insertion()
  Drive.plan(:swap(1), after: 0)
  expect Drive.write(insertion, 0, sevens) == :swapped
  expect Drive.floppies.all(floppy => not floppy.bytes.has(7))
}

test "a power cut tears one block, and nothing more is written" {
  Drive.insert(0)
  insertion = current_insertion()
  Drive.plan(:power_cut, after: 0)
  expect Drive.write(insertion, 0, sevens) == :failed
  expect Drive.write(insertion, 1, sevens) == :failed
  expect Drive.floppies[0].bytes.count(byte => byte == 7) == block_size / 2
}

test "a glitch fails one transfer, and changes nothing" {
  Drive.insert(0)
  insertion = current_insertion()
  var bytes = [u8(0); block_size]
  Drive.plan(:glitch, after: 0)
  expect Drive.write(insertion, 0, sevens) == :failed
  Drive.plan(:glitch, after: 0)
  expect Drive.read(insertion, 0, edit bytes) == :failed
  expect Drive.read(insertion, 0, edit bytes) == :done and not bytes.has(7)
}
