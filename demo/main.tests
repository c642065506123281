import system { FakeLog, FakeStdout }

test "the cup goes on the dented carton, with its rim clear of the dent" {
  var stdout = FakeStdout.new()
  code = with Console = edit stdout, Log = FakeLog.new() { main() }
  expect code == 0
  expect stdout.out.utf8_lossy().trim() == """
    The cup seals at 6 points.
    column 1, row 1: 34 of 37
    column 2, row 1: 34 of 37
    column 3, row 1: 34 of 37
    ................................
    .##OOO######....................
    .#O###O#####.....######.######..
    .O###..O####.....######.######..
    .O####.O####.....######.######..
    .O#####O####.....######.######..
    .#O###O#####.....######.######..
    .##OOO######.....######.######..
    .###########.....######.######..
    .###########.....######.######..
    ................................
    """
}
