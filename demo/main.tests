import system { FakeLog, FakeStdout }

test "the demo's walks find every reading" {
  set_time_limit(120s)
  var stdout = FakeStdout.new()
  code = with Console = edit stdout, Log = FakeLog.new() { main() }
  expect code == 0
  expect stdout.out.contains("batch 1: the readings add up to 5647500\n")
  expect stdout.out.contains("batch 5: the readings add up to 7875000\n")
}
