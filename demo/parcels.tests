import system { FakeLog, FakeStdout }

test "the README's example prints what the README says" {
  set_time_limit(120s)
  var stdout = FakeStdout.new()
  code = with Console = edit stdout, Log = FakeLog.new() { main() }
  expect code == 0
  expect stdout.out.utf8_lossy()
    == "2981160 bytes freed, and 0 copied\n0.000 bytes copied per byte freed\n"
}
