import system { FakeLog, FakeStdout }

test "each closed gallery is freed once nothing outside holds it" {
  var stdout = FakeStdout.new()
  code = with Console = edit stdout, Log = FakeLog.new() { main() }
  expect code == 0
  expect stdout.out.utf8_lossy().lines() == [
    "Three galleries are open.",
    "  16 panels, 6 objects: silk scarf, wool coat, ankle boots",
    "Two are closed, but neither heap can free them.",
    "  16 panels, 6 objects: silk scarf, wool coat, ankle boots",
    "A collection frees the scarf. An animation still holds the coat.",
    "  11 panels, 4 objects: wool coat, ankle boots",
    "The animation ends, and the next collection frees the coat.",
    "  6 panels, 2 objects: ankle boots",
  ]
}
