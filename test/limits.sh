#!/bin/sh
# Prices within the day's limits from a venue's own project, on a million bands in the built program.
. test/venue_project.sh

cat >src/main.stet <<'END'
import venue/auctionsheet { Band, Collar, DayLimits, TickTable }

const collar = Collar { below: 100, above: 100 }

// A venue's match over the failures of `prices` needs no arm for the limits.
fn unlimited(ticks: TickTable) -> Text {
  prices = collar.prices(ticks, 5_000_000) catch e {
    return match e {
      :bad_table(_) | :negative_percent | :negative_reference | :too_large => "bad input"
      :no_valid_tick => "no prices"
    }
  }

  "{prices.lower} to {prices.upper}"
}

fn limited(ticks: TickTable, limits: DayLimits) -> Text {
  prices = collar.limited_prices(ticks, 5_000_000, limits) catch e { return "{e}" }
  "{prices.lower} to {prices.upper}"
}

fn main() {
  bands = List.filled_by(1_000_000, at => Band { from: at * 10, to: (at + 1) * 10, tick: 5 })
  ticks = TickTable { bands }
  Console.print(unlimited(ticks))
  Console.print(limited(ticks, DayLimits {}))
  Console.print(limited(ticks, DayLimits { floor: 1, ceiling: 9_999_994 }))
  Console.print(limited(ticks, DayLimits { floor: 9_999_996 }))
  Console.print(limited(ticks, DayLimits { floor: 2, ceiling: 1 }))
}
END
expect_output <<END
0 to 9999995
0 to 9999995
5 to 9999990
none of the collar's valid prices is within the day's limits
the day's limits are negative or backwards
END
