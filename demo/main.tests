import system { FakeLog, FakeStdout }

test "the demo never shows its password, and ends with it wiped" {
  var stdout = FakeStdout.new()
  code = with Console = edit stdout, Log = FakeLog.new() { main() }
  printed = stdout.out.utf8_lossy()
  expect code == 0 and not printed.contains("hunter") and not printed.contains("68 75 6e")
  expect printed.contains("|LOGIN ann:;lang=|")
  expect printed.ends_with("At the end: 0 chains, 0 views, 1 chunk, 7 bytes wiped\n")
}
