import system { FakeEnv, FakeLog, FakeStdout }

test "a short recording survives a power cut" {
  var env = FakeEnv.new(), stdout = FakeStdout.new()
  env.arguments = ["--megabytes", "2", "--power-cuts", "1"]
  code = with Env = env, Stdout, Console = edit stdout, Log = FakeLog.new() { main() }
  expect code == 0
  expect stdout.out.utf8_lossy().contains("runs: 1\n  1. tunnel run 1: ")
  expect stdout.out.utf8_lossy().ends_with("confirmed readings read back unchanged\n")
}
