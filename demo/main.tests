import system { FakeLog, FakeStdout }

test "the tour runs to its end" {
  var stdout = FakeStdout.new()
  code = with Console = edit stdout, Log = FakeLog.new() { main() }
  expect code == 0

  printed = stdout.out.utf8_lossy()
  expect printed.contains("too few points for accuracy 6: these reach only 4\n")
  expect printed.contains(" 4 points a wavelength  0.6366  0.8488  0.9337\n")
  expect printed.ends_with("40 cells  0.000117\n")
}
