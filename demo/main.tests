import system { FakeStdout }

test "the demo unwinds once, and learns the funnel" {
  var stdout = FakeStdout.new()
  with Console = edit stdout { main() }
  printed = stdout.out.utf8_lossy()
  expect printed.count("unwinding") == 1
  expect printed.contains("Learned: 169° to 191°.")
}
