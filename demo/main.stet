// A program that uses the package. It reviews three changes to a venue's settings, and shows the
// collars that the sound one would give.
import auctionsheet { Band, Checked, Collar, Need, Percent, Range, StatedNeed, TickTable }

data Extensions { most: Int, length: Duration }

Extensions is Checked {
  most as Range.between(0, 3)
  length as Range.between(30s, 10m)
}

data Settings { name: Text, ticks: TickTable, collar: Collar, extensions: Extensions }

Settings is Checked {
  collar as Range.between(Percent(0.1), Percent(20))

  fn needs(self) -> List<StatedNeed>? {
    need = Need { first: 500, last: 50_000, ticks: 1 }
    [StatedNeed { name: "auction", collar: @collar, table: @ticks, need }]
  }
}

// Prices are in cents.
const too_tight = Settings {
  name: "Tighter collar",
  ticks: TickTable {
    bands: [
      Band { from: 0, to: 1_000, tick: 1 },
      Band { from: 1_000, to: 10_000, tick: 5 },
      Band { from: 10_000, tick: 50 },
    ],
  },
  collar: Collar { below: 0.2, above: 0.2 },
  extensions: Extensions { most: 2, length: 2m },
}

// These are the least percentages that the report on too_tight gives.
const sound = Settings {
  ..too_tight,
  name: "Tightest collar with room",
  collar: Collar { below: 0.4976, above: 0.5 },
}

const hasty = Settings {
  name: "Longer auctions",
  ticks: TickTable { bands: [Band { from: 0, to: 1_000, tick: 1 }, Band { from: 1_005, tick: 0 }] },
  collar: Collar { below: 5, above: 50 },
  extensions: Extensions { most: 4, length: 15m },
}

fn review(settings: Settings) {
  problems = auctionsheet.check(settings)
  if not problems.is_empty() {
    Console.print("{settings.name}: refused")
    for problem in problems { Console.print("  {problem}") }
    return
  }

  Console.print("{settings.name}: approved")
  for reference in [999, 9_995, 10_025, 50_010] {
    prices = settings.collar.prices(settings.ticks, reference) catch e {
      Console.print("  around {reference}: {e}")
      continue
    }

    Console.print("  around {reference}: {prices.lower} to {prices.upper}")
  }
}

fn main() {
  review(hasty)
  review(too_tight)
  review(sound)
}
