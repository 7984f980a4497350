// Keeps a collar's prices within the day's price limits.

part of collar

// Trading at a limit is allowed. One that's absent means no limit on that side.
pub data DayLimits { floor: Int? = none, ceiling: Int? = none }

// This isn't a case of CollarError, since a caller of `prices` would then have to handle it.
pub type LimitsError = bad_limits

LimitsError is Shown {
  fn text(self) -> Text { "the day's limits are negative or backwards" }
}

// Returns the lowest and the highest valid price that's inside both the collar and the limits. A
// limit needn't be on a tick, and the reference price needn't be within the limits.
pub fn Collar.limited_prices(self, table: TickTable, reference: Int, limits: DayLimits) -> Prices
    fails CollarError | LimitsError {
  @check_input(table, reference)

  floor = limits.floor else 0
  ceiling = limits.ceiling else Int.max_value()
  if floor < 0 or ceiling < floor { fail LimitsError.bad_limits }

  low = lowest_whole_price(reference, @below)
  high = highest_whole_price(reference, @above) else fail CollarError.too_large

  // The limits apply before the rounding, so that one that's off a tick is never reported.
  table.round_inward(max(low, floor), min(high, ceiling)) else fail CollarError.no_valid_tick
}
