import system { FakeLog, FakeStdout }

test "the demo gives each of the team a fair territory" {
  var stdout = FakeStdout.new()
  code = with Console = edit stdout, Log = FakeLog.new() { main() }
  expect code == 0
  expect stdout.out.utf8_lossy() == """
    Ana: 2300 households
    Ben: 3200 households
    Cy: 2700 households
    Di: 3000 households
    Ed: 2700 households
    AAABBBCCCCCDDDDD
    AAABEBBCCCCDDDDD
    AAEEEEBBCCCDDDDD
    AAAEEBBCCCCDDDDD
    AAAABBCCCCCDDDDD
    AAAABCCCCCCDDDDD
    5 territories, 0 overweight

    """
}
