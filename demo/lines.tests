import system { FakeLog, FakeStdout }

test "it prints what README.md shows" {
  var stdout = FakeStdout.new()
  code = with Console = edit stdout, Log = FakeLog.new() { main() }
  expect code == 0
  expect stdout.out == "[0, 16, 40]\ntea, bread and jam, eggs\n"
}
