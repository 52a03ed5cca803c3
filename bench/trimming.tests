import system { FakeLog, FakeStdout }

test "it prints the figures that README.md gives" {
  var stdout = FakeStdout.new()
  code = with Console = edit stdout, Log = FakeLog.new() { main() }
  expect code == 0
  expect stdout.out.utf8_lossy() == """
    1 at once, trimming: 1808 packets, with 0% unused
    1 at once, copying: 1807 packets, with 0% unused
    2 at once, trimming: 449 packets, with 75% unused
    2 at once, copying: 1786 packets, with 2% unused
    8 at once, trimming: 291 packets, with 84% unused
    8 at once, copying: 1786 packets, with 2% unused

    """
}
