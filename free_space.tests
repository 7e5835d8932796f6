test "each block that isn't reserved is handed out once" (listed: List<u8>) {
  var space = FreeSpace.new(9, 200), reserved = Set<Int>()
  for block in listed {
    expect space.reserve(block) == (9 <= block < 200 and not reserved.has(block))
    reserved.add(block)
  }

  for block in 9..200 {
    if not reserved.has(block) { expect space.allocate() == block }
  }

  expect space.allocate() is none
}

test "a block that would mislead is kept for other bytes, or used last" {
  var space = FreeSpace.new(9, 13)
  for block in [9, 10, 12] { space.note_former(block, 73) }
  expect space.allocate(73) == 11 and space.allocate(88) == 9 and space.allocate(73) == 10
  space.give_back(9)
  expect space.allocate(88) == 9 and space.allocate(88) == 12 and space.allocate(88) is none
}
