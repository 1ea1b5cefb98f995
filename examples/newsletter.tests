import system { FakeLog, FakeStdout }

const expected: [u8] = embed "newsletter.txt"

test "the demo tells its story" {
  var stdout = FakeStdout.new()
  code = with Console = edit stdout, Log = FakeLog.new() { main() }
  expect code == 0
  expect stdout.out.utf8_lossy() == expected.utf8_lossy()
}
