import system { FakeLog, FakeStdout }

test "the demo never shows its password, and ends with it wiped" {
  var stdout = FakeStdout.new()
  code = with Console = edit stdout, Log = FakeLog.new() { main() }
  printed = stdout.out.utf8_lossy()
  expect code == 0 and not printed.contains("hunter") and not printed.contains("68 75 6e")
  expect printed.contains("|????????????????|") and printed.contains("|LOGIN ann:******|")
  expect printed.contains("|LOGIN ann:;lang=|")

  // Those are the password's 7, and the 3 and 4 that the two reads were lent and didn't keep.
  expect printed.ends_with("At the end: 0 chains, 0 views, 1 chunk, 14 bytes wiped\n")
}
