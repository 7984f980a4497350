// Why arithmetic on a band's tick counts the same prices as trying each one does.

part of ranks

internal proof fn rank_grows(table: TickTable, low: Int, high: Int) {
  require low <= high
  claim rank_of(table, low) <= rank_of(table, high)
  claim if 0 <= low < high and table.allows(low) { rank_of(table, low) < rank_of(table, high) }
  decreases high - low

  if low < high { rank_grows(table, low, high - 1) }
}

proof fn bands_are_in_order(table: TickTable, i: Int, j: Int) {
  require table.is_well_formed(), 0 <= i <= j < table.bands.size
  claim table.bands[i].from <= table.bands[j].from
  claim if i < j {
    table.bands[i].to is some(end) and end <= table.bands[j].from
  }

  if i < j { bands_are_in_order(table, i, j - 1) }
}

proof fn only_its_band_allows_a_price(table: TickTable, at: Int, price: Int) {
  require table.is_well_formed(), 0 <= at < table.bands.size, table.bands[at].contains(price)
  claim table.allows(price) == (price % table.bands[at].tick == 0)

  prove every i in 0..table.bands.size { i == at or not table.bands[i].contains(price) } by {
    bands_are_in_order(table, min(i, at), max(i, at))
  }
}

// The number of multiples of the tick from zero up to the price, but not the price itself.
spec fn multiples_under(price: Int, tick: Int) -> Int {
  require price >= 0, tick > 0
  claim (result - 1) * tick < price <= result * tick

  (price + tick - 1) / tick
}

proof fn one_more_multiple(price: Int, tick: Int) {
  require price >= 0, tick > 0
  claim multiples_under(price + 1, tick) == multiples_under(price, tick) + Int(price % tick == 0)
}

proof fn rank_in_band(table: TickTable, at: Int, price: Int) {
  require table.is_well_formed(), 0 <= at < table.bands.size

  spec band = table.bands[at]

  require band.from <= price, if band.to is some(end) { price <= end }

  claim band.from >= 0
  claim rank_of(table, price) - rank_of(table, band.from)
    == multiples_under(price, band.tick) - multiples_under(band.from, band.tick)

  decreases price - band.from

  bands_are_in_order(table, 0, at)
  if price > band.from {
    rank_in_band(table, at, price - 1)
    only_its_band_allows_a_price(table, at, price - 1)
    one_more_multiple(price - 1, band.tick)
  }
}

proof fn rank_of_multiple(table: TickTable, at: Int, multiple: Int) {
  require table.is_well_formed(), 0 <= at < table.bands.size

  spec band = table.bands[at]

  require band.from >= 0, band.contains(multiple * band.tick)

  claim has_rank(
    table,
    multiple * band.tick,
    rank_of(table, band.from) + multiple - multiples_under(band.from, band.tick),
  )

  rank_in_band(table, at, multiple * band.tick)
  only_its_band_allows_a_price(table, at, multiple * band.tick)
  prove multiples_under(multiple * band.tick, band.tick) == multiple
}

proof fn rank_past_the_end(table: TickTable, end: Int, price: Int) {
  require table.is_well_formed(),
    table.bands[table.bands.size - 1].to is some(last) and last == end,
    end <= price
  claim rank_of(table, price) == rank_of(table, end)
  decreases price - end

  if price > end {
    rank_past_the_end(table, end, price - 1)
    prove every i in 0..table.bands.size { not table.bands[i].contains(price - 1) } by {
      bands_are_in_order(table, i, table.bands.size - 1)
    }
  }
}
