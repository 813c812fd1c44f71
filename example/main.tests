import system { FakeLog, FakeStdout }

const readme: [u8] = embed "../README.md"
const source: [u8] = embed "main.stet"

test "README.md has this program, and just what it prints" {
  as_a_caller_writes_it = source.utf8_lossy().replace("import buzzer", "import studio/buzzer")
  expect readme.contains("```stet\n{as_a_caller_writes_it}```")

  var stdout = FakeStdout.new()
  code = with Console = edit stdout, Log = FakeLog.new() { main() }
  expect code == 0
  expect readme.contains("```text\n{stdout.out.utf8_lossy()}```")
}
