import system { FakeLog, FakeStdout }

// This also notices any change in which puzzle a seed gives.
test "the example prints what README.md shows" {
  var stdout = FakeStdout.new()
  code = with Console = edit stdout, Log = FakeLog.new() { main() }
  expect code == 0
  expect stdout.out.utf8_lossy().trim_end() == """
    D . B . .
    . . . D .
    C E . . .
    . . . . E
    . . . . A
    One solution, which starts ['D', 'A', 'B', 'E', 'C']
    """
}
