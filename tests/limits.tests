// A collar's prices within the day's limits.
import auctionsheet { Band, Collar, DayLimits, Percent, Prices, TickTable }
import ./helpers { DrawnTable, around, every_unit, stepped }

// With no limits, this is 9,510 to 10,500.
fn around_10_010(limits: DayLimits) -> Prices { around(5).limited_prices(stepped, 10_010, limits) }

// With no limits, this is 900 to 1,100.
fn around_1_000(limits: DayLimits) -> Prices { around(10).limited_prices(stepped, 1_000, limits) }

fn answer(collar: Collar, table: TickTable, reference: Int, limits: DayLimits) -> Text {
  prices = collar.limited_prices(table, reference, limits) catch e { return "{e}" }
  "{prices.lower} to {prices.upper}"
}

test "both limits cut the collar" {
  expect around_10_010(DayLimits { floor: 9_800, ceiling: 10_200 })
    == Prices { lower: 9_800, upper: 10_200 }
}

test "a limit alone cuts just its own side" {
  expect around_10_010(DayLimits { floor: 9_995 }) == Prices { lower: 9_995, upper: 10_500 }
  expect around_10_010(DayLimits { ceiling: 10_050 }) == Prices { lower: 9_510, upper: 10_050 }
}

test "limits that cut nothing off change nothing" {
  limits = each(
    DayLimits {},
    DayLimits { floor: 9_000, ceiling: 11_000 },
    DayLimits { floor: 9_510, ceiling: 10_500 },
  )

  expect around_10_010(limits) == Prices { lower: 9_510, upper: 10_500 }
}

test "the limits may be in two bands, or equal, or leave out the reference" {
  expect around_1_000(DayLimits { floor: 997, ceiling: 1_005 })
    == Prices { lower: 997, upper: 1_005 }
  expect around_1_000(DayLimits { floor: 1_000, ceiling: 1_000 })
    == Prices { lower: 1_000, upper: 1_000 }
  expect around_1_000(DayLimits { floor: 1_050 }) == Prices { lower: 1_050, upper: 1_100 }
  expect around_1_000(DayLimits { ceiling: 950 }) == Prices { lower: 900, upper: 950 }
}

test "zero is a limit like any other" {
  expect answer(around(100), stepped, 40, DayLimits { floor: 0 }) == "0 to 80"
  expect answer(around(100), stepped, 40, DayLimits { floor: 1 }) == "1 to 80"
  expect answer(around(100), stepped, 40, DayLimits { ceiling: 0 }) == "0 to 0"
}

test "a collar between two ticks fails as it does with no limits" {
  limits = each(DayLimits { floor: 9_000, ceiling: 11_000 }, DayLimits { floor: 11_000 })
  expect answer(around(0.2), stepped, 10_025, limits) == "no valid tick fits inside the collar"
}

test "a limit that's off a tick is rounded inward, by its own band" {
  expect around_10_010(DayLimits { floor: 9_801, ceiling: 10_249 })
    == Prices { lower: 9_805, upper: 10_200 }
  expect around_10_010(DayLimits { floor: 9_996, ceiling: 10_049 })
    == Prices { lower: 10_000, upper: 10_000 }
}

test "a limit at the collar's far end leaves one price" {
  expect around_10_010(DayLimits { floor: 10_500 }) == Prices { lower: 10_500, upper: 10_500 }
  expect around_10_010(DayLimits { ceiling: 9_510 }) == Prices { lower: 9_510, upper: 9_510 }
}

test "limits that leave the collar no valid price get the blame, and never give crossed prices" {
  limits = each(
    DayLimits { floor: each(10_501, 11_000, Int.max_value()) },
    DayLimits { ceiling: each(9_509, 9_000, 0) },
    DayLimits { floor: 10_010, ceiling: 10_040 },
  )

  expect around_10_010(limits) fails :none_within_limits
  expect answer(around(5), stepped, 10_010, limits)
    == "none of the collar's valid prices is within the day's limits"
}

test "where a table ends, the limits get the blame only if the collar has a valid price" {
  ending = TickTable { bands: [Band { from: 0, to: 10_000, tick: 5 }] }
  expect answer(around(5), ending, 10_400, DayLimits {}) == "9880 to 9995"
  expect answer(around(5), ending, 10_400, DayLimits { floor: 10_000 })
    == "none of the collar's valid prices is within the day's limits"
  expect answer(around(5), ending, 11_000, DayLimits { floor: 10_000 })
    == "no valid tick fits inside the collar"
}

test "limits that are negative or backwards are refused" {
  limits = each(
    DayLimits { floor: 10_200, ceiling: 9_800 },
    DayLimits { floor: -1 },
    DayLimits { ceiling: -1 },
  )

  expect around_10_010(limits) fails :bad_limits
  expect answer(around(5), stepped, 10_010, limits) == "the day's limits are negative or backwards"
}

test "bad limits are refused after a negative reference, and before a collar that's too large" {
  top = Int.max_value()
  bad = DayLimits { floor: -1 }
  expect around(-1).limited_prices(TickTable { bands: [] }, -1, bad) fails :bad_table([:no_bands])
  expect around(-1).limited_prices(stepped, -1, bad) fails :negative_percent
  expect around(5).limited_prices(stepped, -1, bad) fails :negative_reference
  expect around(5).limited_prices(stepped, top, bad) fails :bad_limits
  expect around(5).limited_prices(stepped, top, DayLimits { floor: 0 }) fails :too_large
}

test "a ceiling doesn't excuse a collar that's too large" {
  expect around(5)
    .limited_prices(stepped, Int.max_value(), DayLimits { ceiling: 100 }) fails :too_large
}

test "the largest Int may be a limit and a price" {
  top = Int.max_value()
  limits = DayLimits { floor: top, ceiling: each(none, some(top)) }
  expect Collar { below: 50, above: 0 }.limited_prices(every_unit, top, limits)
    == Prices { lower: top, upper: top }
}

type Reference = Int where -2 <= it <= 300
type Tenths = Int where -2 <= it <= 1_500
type Limit = Int where -2 <= it <= 400

// This takes what `prices` gives, and moves each end in by one price at a time until it can trade.
fn model(collar: Collar, table: TickTable, reference: Int, limits: DayLimits) -> Text {
  is_bad = (limits.floor is some(floor) and floor < 0)
    or (limits.ceiling is some(ceiling) and ceiling < 0)
    or (limits.floor is some(floor) and limits.ceiling is some(ceiling) and floor > ceiling)
  bad_limits = "the day's limits are negative or backwards"
  prices = collar.prices(table, reference) catch e {
    return if is_bad and e is :too_large | :no_valid_tick { bad_limits } else { "{e}" }
  }

  if is_bad { return bad_limits }
  var lower = prices.lower, upper = prices.upper
  while lower <= upper and not can_trade(table, limits, lower) { lower += 1 }
  while lower <= upper and not can_trade(table, limits, upper) { upper -= 1 }
  if lower > upper {
    return "none of the collar's valid prices is within the day's limits"
  }

  "{lower} to {upper}"
}

fn can_trade(table: TickTable, limits: DayLimits, price: Int) -> Bool {
  if limits.floor is some(floor) and price < floor { return false }
  if limits.ceiling is some(ceiling) and price > ceiling { return false }
  band = table.bands.first_where(band => band.to is not some(end) or price < end) else return false
  price % band.tick == 0
}

test "it agrees with stepping in from the prices that no limit cuts" (
  drawn: DrawnTable,
  reference: Reference,
  below: Tenths,
  above: Tenths,
  floor: Limit,
  ceiling: Limit,
) {
  table = drawn.table(has_end: each(false, true))
  collar = Collar { below: Percent.units(below * 1_000), above: Percent.units(above * 1_000) }
  limits = DayLimits { floor: each(none, some(floor)), ceiling: each(none, some(ceiling)) }
  expect answer(collar, table, reference, limits) == model(collar, table, reference, limits)
}
