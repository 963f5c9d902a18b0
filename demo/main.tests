import system { FakeLog, FakeStdout }

test "each name is printed once and whole, and no edge passes for a peak" {
  var stdout = FakeStdout.new()
  code = with Console = edit stdout, Log = FakeLog.new() { main() }
  expect code == 0
  expect stdout.out.utf8_lossy().lines().last_items(8) == [
    "the window at 12 found: Charles Babbage",
    "name at 2: Ada King Lovelace",
    "name at 7: Bank Of England",
    "name at 12: Charles Babbage",
    "peak at 1",
    "disputed at 5, settled as false",
    "peak at 6",
    "disputed at 8, settled as false",
  ]
}
