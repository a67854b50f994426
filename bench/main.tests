import system { FakeEnv, FakeLog, FakeStdout }

test "a number of readings that can't be timed gets the usage" {
  env = FakeEnv { arguments: ["2", "4", "{each(-1, 0, Int.max_value())}"], trusts_arguments: true }
  code = with Env = env, Console = FakeStdout.new(), Log = FakeLog.new() { main() }
  expect code == 2
}
