import system { FakeEnv, FakeLog, FakeStdout }

test "a short recording survives a power cut" {
  var env = FakeEnv.new(), stdout = FakeStdout.new()
  env.arguments = ["--megabytes", "2", "--power-cuts", "1"]
  code = with Env = env, Stdout, Console = edit stdout, Log = FakeLog.new() { main() }
  expect code == 0
  expect stdout.out.utf8_lossy().contains("runs: 1\n  1. tunnel run 1: ")
  expect stdout.out.utf8_lossy().ends_with("confirmed readings read back unchanged\n")
}

test "the demo's check fails at a reading that's changed or out of turn" {
  var bytes = [u8(0); largest_reading], checker = Checker { next: 7 }
  size = make_reading(7, edit bytes)
  expect checker.check(bytes[..size - 1]) fails Mismatch { reading: 7 }
  expect checker.check(bytes[..size]) succeeds
  expect checker.check(bytes[..size]) fails Mismatch { reading: 8 }
}
