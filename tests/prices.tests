// A collar's prices around a reference, with no day's limits.
import auctionsheet { Collar, CollarError, Percent, Prices, TickTable }
import ./helpers { DrawnTable, around, every_unit, stepped }

test "both ends are rounded inward, each by its own band" {
  // The unrounded collar is from 9,509.5 to 10,510.5.
  expect around(5).prices(stepped, 10_010) == Prices { lower: 9_510, upper: 10_500 }
}

test "an end that's exactly on a tick is kept, and one that just misses it isn't" {
  expect around(5).prices(stepped, 20_000) == Prices { lower: 19_000, upper: 21_000 }
  expect around(4.9999).prices(stepped, 20_000) == Prices { lower: 19_050, upper: 20_950 }
}

test "the two sides may differ" {
  expect Collar { below: 10, above: 2.5 }.prices(stepped, 400) == Prices { lower: 360, upper: 410 }
}

test "a collar between two ticks is reported, where rounding would cross its prices" {
  expect around(each<Percent>(0, 0.1)).prices(stepped, 10_025) fails :no_valid_tick
}

test "a collar may hold just one price" {
  expect around(0).prices(stepped, 10_050) == Prices { lower: 10_050, upper: 10_050 }
  expect around(0.1).prices(stepped, 10_045) == Prices { lower: 10_050, upper: 10_050 }
  expect around(5).prices(stepped, 0) == Prices { lower: 0, upper: 0 }
}

test "a collar that reaches under zero stops there" {
  collar = Collar { below: each<Percent>(100, 250, Percent.units(Int.max_value())), above: 0 }
  expect collar.prices(stepped, 20_000) == Prices { lower: 0, upper: 20_000 }
}

test "bad input is refused by name" {
  expect around(5).prices(TickTable { bands: [] }, 100) fails :bad_table([:no_bands])
  expect Collar { below: -0.0001, above: 5 }.prices(stepped, 100) fails :negative_percent
  expect Collar { below: 5, above: -0.0001 }.prices(stepped, 100) fails :negative_percent
  expect around(5).prices(stepped, -1) fails :negative_reference
}

test "the largest prices are exact, or are refused" {
  top = Int.max_value()
  expect Collar { below: 50, above: 0 }.prices(every_unit, top)
    == Prices { lower: 1 << 62, upper: top }
  expect around(0.0001).prices(every_unit, top) fails :too_large
}

test "a bad table's message has each of its faults" {
  expect "{CollarError.bad_table([:not_from_zero, :gap(1)])}"
    == "the tick table isn't well formed: bands[0] doesn't start at zero, and there's a gap before bands[1]"
}

test "each other refusal has its own message" {
  expect "{CollarError.negative_reference}" == "a reference price can't be negative"
  expect "{CollarError.too_large}" == "the top of the collar is too large for an Int"
}

type Reference = Int where 0 <= it <= 300
type Tenths = Int where 0 <= it <= 1_500

test "it agrees with trying every price" (
  drawn: DrawnTable,
  reference: Reference,
  below: Tenths,
  above: Tenths,
) {
  bands = drawn.table(has_end: each(false, true)).bands
  var valid = List<Int>()
  for price in 0..=3 * reference {
    band = bands.first_where(band => band.to is not some(end) or price < end) else continue
    is_inside = (reference - price) * 1_000 <= reference * below
      and (price - reference) * 1_000 <= reference * above
    if is_inside and price % band.tick == 0 { valid.push(price) }
  }

  collar = Collar { below: Percent.units(below * 1_000), above: Percent.units(above * 1_000) }
  if valid.min() is some(lower) and valid.max() is some(upper) {
    expect collar.prices(TickTable { bands }, reference) == Prices { lower, upper }
  } else {
    expect collar.prices(TickTable { bands }, reference) fails :no_valid_tick
  }
}
