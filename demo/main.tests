import system { FakeLog, FakeStdout }

test "the demo rates the teams and tracks the cart" {
  var stdout = FakeStdout.new()
  code = with Console = edit stdout, Log = FakeLog.new() { main() }
  expect code == 0
  expect stdout.out.utf8_lossy().lines() == [
    "Games alone: owls undetermined, and their lead over the hares is 1.33 ± 2.45",
    "With the foxes near 100: owls 101.67 ± 2.65, and their lead over the hares is 1.33 ± 2.45",
    "With the upset struck out: owls 104.00 ± 3.16, and their lead over the hares is 6.00 ± 4.24",
    "With it struck out twice: improper",
    "After reading 0.9, the speed is undetermined",
    "After reading 3.1, the speed is 2.20 ± 0.30",
    "After reading 5, the speed is 2.04 ± 0.18",
    "After reading 7.2, the speed is 2.08 ± 0.15",
    "If it's at exactly 7, the speed is 2.00 ± 0.13",
  ]
}
