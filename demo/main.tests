import system { FakeLog, FakeStdout }

test "the window copies next to nothing, and a disputed parcel keeps its history" {
  set_time_limit(120s)
  var stdout = FakeStdout.new()
  code = with Console = edit stdout, Log = FakeLog.new() { main() }
  expect code == 0

  lines = stdout.out.utf8_lossy().lines().map(line => "{line}")
  expect lines[0].ends_with("1000: picked up, at the depot, on the road, at the hub, delivered")
  expect lines[1] == "Older first: 0.001 bytes copied per byte freed"
  expect lines[3] == "Whole heap: 1.158 bytes copied per byte freed"
}
