import system { FakeEnv, FakeLog, FakeStdout }

test "a short day reads back" {
  var env = FakeEnv.new(), stdout = FakeStdout.new()
  env.arguments = ["--kilobytes", "200", "--block-size", "4096"]
  code = with Env = env, Stdout, Console = edit stdout, Log = FakeLog.new() { main() }
  expect code == 0
  expect stdout.out.utf8_lossy().count("read back and 0 refused") == 5
}

test "a block size that no drive has is refused" {
  var env = FakeEnv.new()
  env.arguments = ["--block-size", each("6", "2000000000")]
  code = with Env = env, Stdout, Console = FakeStdout.new(), Log = FakeLog.new() { main() }
  expect code == 2
}
