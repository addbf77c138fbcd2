import system { FakeLog, FakeStdout }

test "the demo gets its pages back, with and without the card" {
  var stdout = FakeStdout.new()
  code = with Console = edit stdout, Log = FakeLog.new() { main() }
  expect code == 0
  expect stdout.out.utf8_lossy().lines() == [
    "Attaching two devices",
    "  after 0.05ms: attached(0)",
    "  after 0.05ms: attached(1)",
    "Revoking 1000 pages in a row",
    "  after 0.05ms: 1000 pages are reusable",
    "  that took 6 commands",
    "Revoking 3 pages, with device 1 silent",
    "  after 5.15ms: timed_out(1)",
    "  after 5.2ms: detached(1)",
    "  after 5.2ms: 3 pages are reusable",
  ]
}
