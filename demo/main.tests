import system { FakeStdout }

test "the demo refuses one change, and shows the other's collars" {
  var stdout = FakeStdout.new()
  with Console = edit stdout { main() }
  expect stdout.out.utf8_lossy().lines() == [
    "Longer auctions: refused",
    "  ticks: there's a gap before bands[1]",
    "  ticks: bands[1] has a tick that isn't positive",
    "  collar.above: 50 is outside its range (0.1 to 20)",
    "  extensions.most: 4 is outside its range (0 to 3)",
    "  extensions.length: 900s is outside its range (30s to 600s)",
    "Tighter collar: approved",
    "  around 999: 998 to 1000",
    "  around 9995: 9980 to 10000",
    "  around 10025: no valid tick fits inside the collar",
    "  around 50010: 49950 to 50100",
  ]
}
