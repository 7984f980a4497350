// Keeps a collar's prices within the day's price limits.

part of collar

// Trading at a limit is allowed. One that's absent means no limit on that side.
pub data DayLimits { floor: Int? = none, ceiling: Int? = none }

// These aren't cases of CollarError, since a caller of `prices` would then have to handle them.
pub type LimitsError = bad_limits | none_within_limits

LimitsError is Shown {
  fn text(self) -> Text {
    match self {
      :bad_limits => "the day's limits are negative or backwards"
      :none_within_limits => "none of the collar's valid prices is within the day's limits"
    }
  }
}

// Returns the lowest and the highest valid price that's inside both the collar and the limits. A
// limit needn't be on a tick, and the reference price needn't be within the limits.
pub fn Collar.limited_prices(self, table: TickTable, reference: Int, limits: DayLimits) -> Prices
    fails CollarError | LimitsError {
  claim if succeeds { limits.allow(result.lower) and limits.allow(result.upper) }

  // The limits cost a price none of what `prices` promises.
  claim if succeeds { table.allows(result.lower) and table.allows(result.upper) }
  claim if succeeds {
    @contains(reference, result.lower) and @contains(reference, result.upper)
  }

  claim if succeeds { result.lower <= result.upper }

  // No price that could trade is shut out.
  claim if succeeds {
    every price: Int {
      if table.allows(price) and @contains(reference, price) and limits.allow(price) {
        result.lower <= price <= result.upper
      }
    }
  }

  claim if not table.is_well_formed() {
    fails :bad_table(_)
  } else if @below < 0 or @above < 0 {
    fails :negative_percent
  } else if reference < 0 {
    fails :negative_reference
  } else if not limits.are_sound() {
    fails :bad_limits
  } else if @contains(reference, Int.max_value() + 1) {
    fails :too_large
  } else if any price: Int {
    table.allows(price) and @contains(reference, price) and limits.allow(price)
  } {
    succeeds
  } else if any price: Int { table.allows(price) and @contains(reference, price) } {
    fails :none_within_limits
  } else {
    fails :no_valid_tick
  }

  @check_input(table, reference)

  floor = limits.floor else 0
  ceiling = limits.ceiling else Int.max_value()
  if floor < 0 or ceiling < floor { fail LimitsError.bad_limits }

  low = lowest_whole_price(reference, @below)
  high = highest_whole_price(reference, @above) else fail CollarError.too_large

  // The limits apply before the rounding, so that one that's off a tick is never reported.
  table.round_inward(max(low, floor), min(high, ceiling)) else {
    if table.round_inward(low, high) is none { fail CollarError.no_valid_tick }
    fail LimitsError.none_within_limits
  }
}

// The price is neither under the floor nor over the ceiling.
pub spec fn DayLimits.allow(self, price: Int) -> Bool {
  (if @floor is some(floor) { floor <= price })
    and (if @ceiling is some(ceiling) { price <= ceiling })
}

// Neither limit is negative, and the floor isn't above the ceiling.
pub spec fn DayLimits.are_sound(self) -> Bool {
  (if @floor is some(floor) { floor >= 0 })
    and (if @ceiling is some(ceiling) { ceiling >= 0 })
    and (if @floor is some(floor) and @ceiling is some(ceiling) { floor <= ceiling })
}
