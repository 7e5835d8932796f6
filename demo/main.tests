import system { FakeLog, FakeStdout }

test "the demo rejects the backup, and reports the lost disk" {
  var stdout = FakeStdout.new()
  code = with Console = edit stdout, Log = FakeLog.new() { main() }
  expect code == 0
  expect stdout.out.utf8_lossy().lines().last_items(7) == [
    "Looking up contacts [18009, 9000, 12]",
    "    00012 PA3MX  14.012 MHz RST 599",
    "  Please insert disk LOG-3.",
    "  That won't do as disk LOG-3: it's an old copy.",
    "    18009 G4RX   14.159 MHz RST 599",
    "  Please insert disk LOG-2.",
    "    9000 can't be read: piece 35 of CONTACTS.LOG, on disk LOG-2, is missing: "
      + "the operator couldn't find it",
  ]
}
