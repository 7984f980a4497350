import system { FakeStdout }

test "the demo refuses two changes, and shows the third's collars" {
  var stdout = FakeStdout.new()
  with Console = edit stdout { main() }
  expect stdout.out.utf8_lossy().lines() == [
    "Longer auctions: refused",
    "  ticks: there's a gap before bands[1]",
    "  ticks: bands[1] has a tick that isn't positive",
    "  collar.above: 50 is outside its range (0.1 to 20)",
    "  extensions.most: 4 is outside its range (0 to 3)",
    "  extensions.length: 900s is outside its range (30s to 600s)",
    "  auction: the tick table isn't well formed: there's a gap before bands[1], and bands[1] has a tick that isn't positive",
    "Tighter collar: refused",
    "  auction.below: too little room at references 1005 to 2495 (ticks needed: 1, least percentage: 0.4976)",
    "  auction.below: too little room at references 10050 to 24950 (ticks needed: 1, least percentage: 0.4976)",
    "  auction.above: too little room at references 1000 to 2495 (ticks needed: 1, least percentage: 0.5)",
    "  auction.above: too little room at references 10000 to 24950 (ticks needed: 1, least percentage: 0.5)",
    "Tightest collar with room: approved",
    "  around 999: 995 to 1000",
    "  around 9995: 9950 to 10000",
    "  around 10025: 9980 to 10050",
    "  around 50010: 49800 to 50250",
  ]
}
