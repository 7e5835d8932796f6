// The name of a file or the label of a disk, stored without the heap.

must not panic

pub const name_size = 16

// One to 16 printable ASCII characters, padded with zeros. Labels from strange disks are shown to
// the operator, so a name can't hold control characters.
pub type Name { bytes: [u8; name_size] }
  claim @bytes[0] != 0
  claim every at, byte in @bytes {
    ' ' <= byte <= '~' or every later in at..name_size { @bytes[later] == 0 }
  }

pub Name is Equal

pub Name is Shown {
  fn text(self) -> Text { unpadded(@bytes).utf8_lossy() }
}

// Returns none if the text is empty, too long or not printable ASCII.
pub fn Name.parse(text: [u8]) -> Name? {
  if not 1 <= text.size <= name_size or text.any(c => c < ' ' or c > '~') { return none }
  var bytes = [u8(0); name_size]
  bytes[..text.size].copy_from(text)
  Name { bytes }
}

internal fn Name.sorts_before(self, other: Name) -> Bool { @bytes[..] < other.bytes[..] }

internal spec fn Name.is_stored(self, bytes: [u8], at: Int) -> Bool {
  claim if result { bytes[at] != 0 }

  0 <= at <= bytes.size - name_size and every i in 0..name_size { bytes[at + i] == @bytes[i] }
}

internal fn Name.load(bytes: [u8], at: Size) -> Name? {
  require at + name_size <= bytes.size
  claim every name: Name {
    if name.is_stored(bytes, at) { result == name }
  }

  Name.parse(unpadded(bytes[at..at + name_size]))
}

internal fn Name.store(self, edit bytes: [u8], at: Size) {
  require at + name_size <= bytes.size

  bytes[at..at + name_size].copy_from(@bytes)
}

fn unpadded(bytes: [u8]) -> [u8] { bytes[..bytes.find_or_end(0)] }
