// Why arithmetic on a band's tick counts the same prices as trying each one does.

part of ranks

internal proof fn rank_grows(table: TickTable, low: Int, high: Int) {
  require low <= high
  claim rank_of(table, low) <= rank_of(table, high)
  claim if 0 <= low < high and table.allows(low) { rank_of(table, low) < rank_of(table, high) }
  decreases high - low

  if low < high { rank_grows(table, low, high - 1) }
}

proof fn only_its_band_allows_a_price(table: TickTable, at: Int, price: Int) {
  require table.is_well_formed(), 0 <= at < table.bands.size, table.bands[at].contains(price)
  claim table.allows(price) == (price % table.bands[at].tick == 0)

  prove every i in 0..table.bands.size { i == at or not table.bands[i].contains(price) }
}

// The number of multiples of the tick from zero up to the price, but not the price itself.
spec fn multiples_under(price: Int, tick: Int) -> Int {
  require price >= 0, tick > 0
  claim (result - 1) * tick < price <= result * tick

  (price + tick - 1) / tick
}

proof fn rank_in_band(table: TickTable, at: Int, price: Int) {
  require table.is_well_formed(), 0 <= at < table.bands.size

  spec band = table.bands[at]

  require band.from <= price, if band.to is some(end) { price <= end }

  claim band.from >= 0
  claim rank_of(table, price) - rank_of(table, band.from)
    == multiples_under(price, band.tick) - multiples_under(band.from, band.tick)

  decreases price - band.from

  if price > band.from {
    rank_in_band(table, at, price - 1)
    only_its_band_allows_a_price(table, at, price - 1)
  }
}

proof fn rank_of_multiple(table: TickTable, at: Int, multiple: Int) {
  require table.is_well_formed(), 0 <= at < table.bands.size

  spec band = table.bands[at]

  require band.from >= 0, band.contains(multiple * band.tick)

  claim has_rank(
    table,
    multiple * band.tick,
    rank_of(table, band.from) + multiple - multiples_under(band.from, band.tick),
  )

  rank_in_band(table, at, multiple * band.tick)
}

proof fn rank_past_the_end(table: TickTable, end: Int, price: Int) {
  require table.is_well_formed(),
    table.bands[table.bands.size - 1].to is some(last) and last == end,
    end <= price
  claim rank_of(table, price) == rank_of(table, end)
  decreases price - end

  if price > end { rank_past_the_end(table, end, price - 1) }
}
