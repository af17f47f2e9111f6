import system { FakeLog, FakeStdin, FakeStdout }

test "each link is listed with its offsets" {
  var stdout = FakeStdout.new(), stdin = FakeStdin.new("Ask @ann (example.org/a_(b)).")
  code = with Console = edit stdout, Log = FakeLog.new(), Stdin = edit stdin { main() }
  expect code == 0
  expect stdout.out.utf8_lossy() == "4..8 mention @ann\n10..27 web https://example.org/a_(b)\n"
}
