import system { FakeLog, FakeStdout }

test "the demo draws the county, and reports its island" {
  var stdout = FakeStdout.new()
  code = with Console = edit stdout, Log = FakeLog.new() { main() }
  expect code == 0
  output = stdout.out.utf8_lossy()
  expect output.starts_with("AAAAAAAAAAAAAA~BBBBBBBB**\n")
  expect output.contains("*: an island of 360 households")

  // A and B are alike, and lie side by side, but the river runs between them.
  expect output.contains("A-C: ") and not output.contains("A-B: ")
}
