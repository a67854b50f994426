import system { FakeLog, FakeStdout }

test "each of the three bad strokes raises one alarm, while it's under way" {
  set_time_limit(120s)
  var stdout = FakeStdout.new()
  code = with Console = edit stdout, Log = FakeLog.new() { main() }
  expect code == 0

  output = stdout.out.utf8_lossy()
  alarms =
    output.lines().filter_map(line => (try line.strip_prefix("Reading ")).cut(' ').0.to_int())
  expect alarms.map(position => position / stroke_length) == [31, 44, 53]
}
