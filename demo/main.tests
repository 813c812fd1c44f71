import system { FakeLog, FakeStdout }

const output: [u8] = embed "output.txt"

test "the demo prints its displays and its evidence" {
  var stdout = FakeStdout.new()
  code = with Console = edit stdout, Log = FakeLog.new() { main() }
  expect code == 0
  expect stdout.out.utf8_lossy() == output.utf8_lossy()
}
