import system { FakeLog, FakeStdout }

// This also notices any change in which square a seed gives, which would upset a saved plan.
test "the demo prints its plans, the clash and the counts" {
  var stdout = FakeStdout.new()
  code = with Console = edit stdout, Log = FakeLog.new() { main() }
  expect code == 0
  expect stdout.out.utf8_lossy().trim_end() == """
    A new plan (approximately uniform):
      taster 0:  Oolong  Assam   Ceylon  Sencha  Keemun
      taster 1:  Assam   Keemun  Sencha  Oolong  Ceylon
      taster 2:  Keemun  Sencha  Assam   Ceylon  Oolong
      taster 3:  Ceylon  Oolong  Keemun  Assam   Sencha
      taster 4:  Sencha  Ceylon  Oolong  Keemun  Assam
    A plan that keeps the first two tasters (not uniform):
      taster 0:  Assam   Ceylon  Keemun  Oolong  Sencha
      taster 1:  Sencha  Keemun  Assam   Ceylon  Oolong
      taster 2:  Ceylon  Oolong  Sencha  Keemun  Assam
      taster 3:  Oolong  Assam   Ceylon  Sencha  Keemun
      taster 4:  Keemun  Sencha  Oolong  Assam   Ceylon
    After a mix-up, these cells clash: row 0, column 2; row 1, column 2
    2 by 2 subsquares at order 31, where about 232 is typical:
      0 in the cyclic square
      247 in a drawn one
    """
}
