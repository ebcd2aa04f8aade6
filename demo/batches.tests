import system { FakeLog, FakeStdout }

test "it prints what README.md shows" {
  set_time_limit(120s)
  var stdout = FakeStdout.new()
  code = with Console = edit stdout, Log = FakeLog.new() { main() }
  expect code == 0
  expect stdout.out
    == "5600000 bytes in 400,000 records, 836 refills, 0 placed separately, 0.86% wasted "
      + "(6624 bytes abandoned, 76736 stranded)\n"
      + "5600000 bytes in 400,000 records, 200 refills, 0 placed separately, 0.05% wasted "
      + "(0 bytes abandoned, 4800 stranded)\n"
}
