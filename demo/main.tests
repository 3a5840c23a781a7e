import system { FakeLog, FakeStdout }

test "the demo finds the refund, its payment and the header that they need" {
  var stdout = FakeStdout.new()
  with Console = edit stdout, Log = FakeLog.new() { main() }
  expect stdout.out.utf8_lossy().lines().last_items(4) == [
    "Finished: 3 of 1000 left after 53 trials (10 unresolved)",
    "  header",
    "  refund 700",
    "  pay 700",
  ]
}
