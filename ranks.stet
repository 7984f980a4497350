// A table's valid prices, numbered from the lowest, so that counting ticks across bands is just
// subtraction. A price's rank is the number of valid prices under it.

import ./ticks { Band, TickTable }

// Evenly spaced prices. There are `steps` more after the first.
internal data Run { first: Int, tick: Int, steps: Int }

internal fn Run.at(self, step: Int) -> Int { @first + step * @tick }

internal fn Run.last(self) -> Int { @at(@steps) }

internal fn Run.cut_to(self, most_steps: Int) -> Run {
  Run { ..self, steps: min(@steps, most_steps) }
}

internal type Ranks { table: TickTable, under_band: List<Int> }

internal fn Ranks.new(table: TickTable) -> Ranks {
  proved require table.is_well_formed()

  var under_band = List<Int>(), count = 0
  for band in table.bands {
    under_band.push(count)
    if band.to is some(end) { count += count_in(band, end) }
  }

  Ranks { table, under_band }
}

// Counts the valid prices that are strictly under this one, which needn't be valid itself.
internal fn Ranks.count_under(self, price: Int) -> Int {
  proved require price >= 0

  at = @table.bands.partition_point(band => band.from <= price) - 1
  band = @table.bands[at]
  @under_band[at] + count_in(band, min(price, band.to else price))
}

// Returns the valid price that has this rank, and the rest of its band. There's none if the table,
// or an Int, runs out first.
internal fn Ranks.run_from(self, rank: Int) -> Run? {
  proved require rank >= 0

  // Of the bands that start at one rank, all but the last have no valid price.
  at = @under_band.partition_point(count => count <= rank) - 1
  band = @table.bands[at]
  highest = if band.to is some(end) { end - 1 } else { Int.max_value() }
  multiple = try band.from.ceil_div(band.tick).checked_add(rank - @under_band[at])
  steps = highest / band.tick - multiple
  if steps < 0 { return none }
  Run { first: multiple * band.tick, tick: band.tick, steps }
}

// Counts the multiples of the band's tick from its start up to `end`, but not `end` itself.
fn count_in(band: Band, end: Int) -> Int { end.ceil_div(band.tick) - band.from.ceil_div(band.tick) }
