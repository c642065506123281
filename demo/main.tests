import system { FakeLog, FakeStdout }

test "the cup goes on the dented carton, with its rim clear of the dent" {
  var stdout = FakeStdout.new()
  code = with Console = edit stdout, Log = FakeLog.new() { main() }
  expect code == 0
  expect stdout.out.utf8_lossy().trim() == """
    The cup seals at 2 points.
    column 2, row 1: 34 of 37
    column 3, row 1: 34 of 37
    ................................
    .###OOO#####....................
    .##OO#OO####.....######.######..
    .#OO#..OO###.....######.######..
    .#O###.#O###.....######.######..
    .#OO###OO###.....######.######..
    .##OO#OO####.....######.######..
    .###OOO#####.....######.######..
    .###########.....######.######..
    .###########.....######.######..
    ................................
    """
}
