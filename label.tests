import ./test/helpers { named, small_label }

test "a label reads back as it was written" (serial: u64, blocks: BlockCount, is_index: Bool) {
  label = Label { serial, name: named("LOG-1"), blocks, is_index }
  expect Label.decode(label.encode()) == label
}

test "a label with any byte changed isn't one" {
  for at in 0..checksum_at + 4 {
    var bytes = small_label("A").encode()
    bytes[at] ^= 1
    expect Label.decode(bytes) is none
  }
}
