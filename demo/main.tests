import system { FakeLog, FakeStdout }

test "the demo gets its readings back" {
  set_time_limit(120s)
  var stdout = FakeStdout.new()
  code = with Console = edit stdout, Log = FakeLog.new() { main() }
  expect code == 0
  expect stdout.out.ends_with(
    "P1-3 came back exactly: true\nThe whole dam came back exactly: true\n"
  )
}
