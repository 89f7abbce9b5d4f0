import system { FakeLog, FakeStdout }

test "the example prints what README.md shows" {
  var stdout = FakeStdout.new()
  code = with Console = edit stdout, Log = FakeLog.new() { main() }
  expect code == 0
  expect stdout.out.utf8_lossy().trim_end() == """
    . . . . . . .
    . . P . S . .
    . P . T . N E
    . A . . T . .
    A S . E . . .
    . T E . . P .
    S . L . . E .
    """
}
