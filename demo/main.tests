import system { FakeLog, FakeStdout }

test "the demo ranks the melodies, and names the wrong notes" {
  var stdout = FakeStdout.new()
  with Console = edit stdout, Log = FakeLog.new() { _ = main() }
  expect stdout.out.utf8_lossy() == """
    Frère Jacques, as played in C:
      Frère Jacques in F: same intervals from position 0
      A bugle's attempt: same order from position 0
      A singer who drifts: same directions from position 0
      A beginner's attempt: same intervals from position 0, except for the 66 at position 5
      Mahler's minor version: same directions from position 1, except for the 64 at position 3
    Head and shoulders:
      same order from position 0
      same order from position 6, except for the 9.1 at position 6 or the 12 at position 12

    """
}
