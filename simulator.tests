// The simulated drive. test/operator.tests has the tests of its operator.

with Drive, Operator = Desk.new([Floppy.blank("A", 2), Floppy.blank("B", 2)])

const sevens = [u8(7); block_size]

fn current_insertion() -> Insertion { Drive.insertion() else panic("a disk is in") }

test "a block reads back as it was written, if the floppy has it" {
  Drive.insert(0)
  insertion = current_insertion()
  var bytes = [u8(0); block_size]
  expect Drive.write(insertion, 1, sevens) == :done
  expect Drive.read(insertion, 1, edit bytes) == :done and bytes == sevens
  expect Drive.read(insertion, 2, edit bytes) == :failed
}

test "a write that was meant for the last disk is refused" {
  Drive.insert(0)
  insertion = current_insertion()
  Drive.plan(:swap(1), after: 0)
  expect Drive.write(insertion, 0, sevens) == :swapped
  expect Drive.floppies.all(floppy => not floppy.bytes.has(7))
}

test "a power cut tears one block, and nothing more is written" {
  Drive.insert(0)
  insertion = current_insertion()
  Drive.plan(:power_cut, after: 0)
  expect Drive.write(insertion, 0, sevens) == :failed
  expect Drive.write(insertion, 1, sevens) == :failed
  expect Drive.floppies[0].bytes.count(byte => byte == 7) == block_size / 2
}

test "a glitch fails one transfer, and changes nothing" {
  Drive.insert(0)
  insertion = current_insertion()
  var bytes = [u8(0); block_size]
  Drive.plan(:glitch, after: 0)
  expect Drive.write(insertion, 0, sevens) == :failed
  Drive.plan(:glitch, after: 0)
  expect Drive.read(insertion, 0, edit bytes) == :failed
  expect Drive.read(insertion, 0, edit bytes) == :done and not bytes.has(7)
}
