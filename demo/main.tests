import system { FakeLog, FakeStdout }

test "the tour catches the bug in the retry, and sees the hydra die" {
  var stdout = FakeStdout.new()
  code = with Console = edit stdout, Log = FakeLog.new() { main() }
  expect code == 0
  printed = stdout.out.utf8_lossy()
  expect printed.contains("b * a = a * (w^2*2 + w) + 3\n")
  expect printed.contains("step 8: 0\n")
  expect printed.contains("step 2 doesn't decrease: it goes from w*2 to w*2 + 1\n")
  expect printed.contains("after 41 cuts\n  w^w > w^3 > w^2*3 > ")
}
