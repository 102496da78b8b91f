import system { FakeLog, FakeStdout }

test "each closed gallery is freed once nothing outside holds it" {
  var stdout = FakeStdout.new()
  code = with Console = edit stdout, Log = FakeLog.new() { main() }
  expect code == 0
  expect stdout.out.utf8_lossy().lines() == [
    "Three galleries are open.",
    "  16 panels, 7 objects, 3 entries",
    "  silk scarf at photo 1, wool coat at photo 2, ankle boots at photo 3",
    "Two are closed, but neither heap can free them.",
    "  16 panels, 7 objects, 3 entries",
    "  silk scarf at photo 1, wool coat at photo 2, ankle boots at photo 3",
    "A collection frees the scarf. An animation still holds the coat.",
    "  11 panels, 5 objects, 2 entries",
    "  wool coat at photo 2, ankle boots at photo 3",
    "The animation ends, and the next collection frees the coat.",
    "  6 panels, 3 objects, 1 entry",
    "  ankle boots at photo 3",
  ]
}
