import system { FakeLog, FakeStdout }

test "the tour prints its answers" {
  var stdout = FakeStdout.new()
  code = with Console = edit stdout, Log = FakeLog.new() { main() }
  expect code == 0
  expect stdout.out.utf8_lossy().trim() == """
    (2, 0, 1) turns to (1.000, 1.732, 1.000)
    x = 2 meets x + y = 5 at 2 x + 3 y + w
    its image in x = 10 is 18 x + 3 y + w
    2 t + x has the inverse 2/3 t + 1/3 x
    t + x has no inverse
    -3 x^y - 6 x^z - 3 y^z is -3 times the outer product of [x - z, y + 2 z]
    1 - x^y is made of the mirrors [x + y, x]
    frame 0: turned 0.0 degrees, corner at (2.000, 1.000, 1.000)
    frame 1: turned 22.5 degrees, corner at (1.465, 1.689, 3.000)
    frame 2: turned 45.0 degrees, corner at (0.707, 2.121, 5.000)
    frame 3: turned 67.5 degrees, corner at (-0.159, 2.230, 7.000)
    frame 4: turned 90.0 degrees, corner at (-1.000, 2.000, 9.000)
    aimed at 3 x + 4 z, the camera's top faces (-0.800, 0.000, 0.600)
    aimed at -2 x, the camera's top faces (0.000, 0.000, 1.000)
    """
}
