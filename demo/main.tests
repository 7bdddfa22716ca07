import system { FakeLog, FakeStdout }

test "the same batches are there after the cuts, closer together" {
  var stdout = FakeStdout.new()
  code = with Console = edit stdout, Log = FakeLog.new() { main() }
  expect code == 0
  expect stdout.out.utf8_lossy().lines() == [
    "Before:",
    "  at word 29: batch 104, 275 kg, 845 C for 45 min",
    "  at word 24: batch 103, 310 kg, 205 C for 120 min",
    "  at word 16: batch 102, 310 kg, 845 C for 45 min",
    "  0 words are free",
    "After 6 power cuts:",
    "  at word 21: batch 104, 275 kg, 845 C for 45 min",
    "  at word 16: batch 103, 310 kg, 205 C for 120 min",
    "  at word 8: batch 102, 310 kg, 845 C for 45 min",
    "  8 words are free",
  ]
}
