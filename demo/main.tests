import system { FakeLog, FakeStdout }

test "the outbreak is fitted within its budget" {
  set_time_limit(120s)
  var stdout = FakeStdout.new()
  code = with Console = edit stdout, Log = FakeLog.new() { main() }
  output = stdout.out.utf8_lossy()
  expect code == 0 and output.contains("because the target tolerance was reached")
  expect output.contains("contacts per day: 1.") and output.contains("days ill: 2.")
}
