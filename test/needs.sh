#!/bin/sh
# States needs from a venue's own project, and surveys a table of 100,000 bands in the built program.
. test/venue_project.sh

# Each band is 10^12 wide, and the ticks are 1 and 2 by turns. Each count here is reached partway
# through a band, which makes the most legs. The larger one is 200 bands and 7 ticks away, so a 1%
# collar first has room 700 into band 20,000.
cat >src/main.stet <<'END'
import venue/auctionsheet { Band, Checked, Collar, Need, Range, StatedNeed, TickTable }

const width = 1_000_000_000_000

data Settings { ticks: TickTable, collar: Collar, count: Int }

Settings is Checked {
  collar as Range.at_most(20)
  count as Range.unlimited()

  fn needs(self) -> List<StatedNeed>? {
    need = Need { first: 1_000 * width, last: 99_000 * width, ticks: @count }
    [StatedNeed { name: "wide", collar: @collar, table: @ticks, need }]
  }
}

fn main() {
  bands = List.filled_by(100_000, at => {
    Band { from: at * width, to: (at + 1) * width, tick: 1 + at % 2 }
  })

  var settings = Settings { ticks: TickTable { bands }, collar: Collar { below: 1, above: 1 }, count: 0 }
  for count in [7, 150 * width + 7] {
    settings.count = count

    // The best of a few runs counts, since other tests share the machine.
    var problems = List<auctionsheet.Problem>(), best = 1h
    for _ in 0..3 {
      start = Clock.monotonic()
      problems = auctionsheet.check(settings)
      best = min(best, Clock.monotonic() - start)
    }

    Console.print("{count} ticks: {if best < 1s { "in time" } else { "{best}" }}")
    for problem in problems { Console.print("{problem}") }
  }
}
END
expect_output <<END
7 ticks: in time
150000000000007 ticks: in time
wide.below: too little room at references 1000000000000000 to 20000000000000699 (ticks needed: 150000000000007, least percentage: 20.0001)
wide.above: too little room at references 1000000000000000 to 20000000000000699 (ticks needed: 150000000000007, least percentage: 20.0001)
END
