test "each block that isn't reserved is handed out once" (listed: List<u8>) {
  var space = FreeSpace.new(9, 200), reserved = Set<Int>()
  for block in listed {
    expect space.reserve(block) == (9 <= block < 200 and not reserved.has(block))
    reserved.add(block)
  }

  for block in 9..200 {
    if not reserved.has(block) { expect space.allocate() == block }
  }

  expect space.allocate() is none
}
