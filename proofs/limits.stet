// How the prices within the day's limits compare with those that `prices` gives.

part of proved

pub proof fn limits_that_cut_nothing_change_nothing(
  collar: Collar,
  table: TickTable,
  reference: Int,
  limits: DayLimits,
) {
  require limits.are_sound()
  claim if collar.prices(table, reference) returns prices
      and limits.allow(prices.lower)
      and limits.allow(prices.upper) {
    collar.limited_prices(table, reference, limits) returns limited and limited == prices
  }
}

pub proof fn sound_limits_change_no_failure(
  collar: Collar,
  table: TickTable,
  reference: Int,
  limits: DayLimits,
) {
  require limits.are_sound()
  claim if collar.prices(table, reference) fails :bad_table(_) {
    collar.limited_prices(table, reference, limits) fails :bad_table(_)
  }

  claim if collar.prices(table, reference) fails :negative_percent {
    collar.limited_prices(table, reference, limits) fails :negative_percent
  }

  claim if collar.prices(table, reference) fails :negative_reference {
    collar.limited_prices(table, reference, limits) fails :negative_reference
  }

  claim if collar.prices(table, reference) fails :too_large {
    collar.limited_prices(table, reference, limits) fails :too_large
  }

  claim if collar.prices(table, reference) fails :no_valid_tick {
    collar.limited_prices(table, reference, limits) fails :no_valid_tick
  }
}

// This is the harm: staff are sent to mend a collar that has nothing wrong with it.
pub proof fn a_collar_that_gives_prices_is_never_blamed(
  collar: Collar,
  table: TickTable,
  reference: Int,
  limits: DayLimits,
) {
  claim if collar.prices(table, reference) succeeds {
    not (collar.limited_prices(table, reference, limits) fails CollarError(_))
  }
}

// A price that's past its limit moves to that limit, if it's a valid price. One that isn't past its
// limit stays, whatever happens on the other side.
pub proof fn a_price_moves_just_to_its_limit(
  collar: Collar,
  table: TickTable,
  reference: Int,
  limits: DayLimits,
) {
  claim if collar.prices(table, reference) returns prices
      and collar.limited_prices(table, reference, limits) returns limited {
    if limits.floor is some(floor) and prices.lower < floor {
      if table.allows(floor) { limited.lower == floor }
    } else {
      limited.lower == prices.lower
    }
  }

  claim if collar.prices(table, reference) returns prices
      and collar.limited_prices(table, reference, limits) returns limited {
    if limits.ceiling is some(ceiling) and prices.upper > ceiling {
      if table.allows(ceiling) { limited.upper == ceiling }
    } else {
      limited.upper == prices.upper
    }
  }
}
