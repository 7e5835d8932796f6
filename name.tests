test "a name is 1 to 16 printable ASCII characters" {
  for text in ["A", "PA3XYZ 2027.LOG", "0123456789abcdef"] {
    expect Name.parse(text)?.text() == text
  }

  for text in ["", "0123456789abcdefg", "a\nb", "Zürich"] { expect Name.parse(text) is none }
  expect Name.parse(['a', 0]) is none and Name.parse([127]) is none
}

test "a stored name loads as it was" {
  name = Name.parse(each("A", "0123456789abcdef")) else panic("that's a valid name")
  var bytes = [u8(0xe5); 20]
  name.store(edit bytes, 2)
  expect Name.load(bytes, 2) == name
}
