import system { FakeLog, FakeStdout }

test "the pyramid is mended" {
  var stdout = FakeStdout.new()
  code = with Console = edit stdout, Log = FakeLog.new() { main() }
  expect code == 0
  expect stdout.out.utf8_lossy().trim_end() == """
    triangle 0: split into faces [0, 1]
    triangle 1: kept as face 2
    triangle 2: kept as face 3
    triangle 3: kept as face 4
    triangle 4: kept as face 5
    triangle 5: kept as face 6
    triangle 6: dropped, since it repeats triangle 1
    triangle 7: dropped, since it collapsed
    triangle 8: kept as face 7
    face 6 was flipped
    6 vertices and 8 faces
    watertight: true
    without triangle 8, a border runs through vertices [3, 4, 5]
    at a limit of 5 it stays, since it's longer than the limit
    at a limit of 10 it gets faces [7]
    """
}
