import system { FakeLog, FakeStdout }

test "the demo prints its tour" {
  var stdout = FakeStdout.new()
  with Console = edit stdout, Log = FakeLog.new() { expect main() == 0 }
  expect stdout.out.utf8_lossy().lines() == [
    `Order:    ["tea", 12, "room", "007"] in 18 bytes`,
    `Scaled:   ["tea", 1200, "room", "007"] in 20 bytes`,
    `Spliced:  ["tea", 1200, "milk", 3] in 17 bytes, leaving ["room", "007"] in 11 bytes`,
    "Backward: 3 milk 1200 tea",
    "Grown:    100 entries, in blocks of [16, 16, 16, 16, 16, 16, 4]",
    "Thinned:  20 entries, in blocks of [10, 10]",
    "Entry 7:  35",
    "Tight:    20 entries, in blocks of [16, 4]",
    "Loaded:   20 entries, in blocks of [16, 4], from 48 bytes",
  ]
}
