import system { FakeLog, FakeStdout }

test "the demo finds that splitting the town four ways is unusual" {
  var stdout = FakeStdout.new()
  code = with Console = edit stdout, Log = FakeLog.new() { main() }
  expect code == 0
  expect stdout.out.ends_with("""
    997 of the 1000 divisions are distinct.
    Today, no area has more than 4 of the town's places.
    0.5% of the divisions split it that evenly.

    """)
}
