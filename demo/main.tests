import system { FakeLog, FakeStdout }

test "the demo saves, edits and reads a parcel, and notices damage" {
  var stdout = FakeStdout.new()
  code = with Console = edit stdout, Log = FakeLog.new() { main() }
  expect code == 0
  lines = stdout.out.utf8_lossy().lines().map(line => Text(line))
  expect lines[..4] == [
    "wrote 8, kept 0, deleted 0",
    "wrote 2, kept 6, deleted 2",
    `/scans/100/depot is "depot 2", from 2 pieces`,
    "the whole record came back: true",
  ]

  expect lines[4].ends_with(" is damaged or from another version")
}
