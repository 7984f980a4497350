// A table's valid prices, numbered from the lowest, so that counting ticks across bands is just
// subtraction. A price's rank is the number of valid prices under it.

part proofs/ranks

import ./ticks { Band, TickTable }

// Evenly spaced prices. There are `steps` more after the first.
internal type Run {
  internal readonly first: Int,
  internal readonly tick: Int,
  internal readonly steps: Int,
}
  claim @first >= 0 and @tick > 0 and @steps >= 0 and @first + @steps * @tick <= Int.max_value()

internal fn Run.single(price: Int) -> Run {
  proved require price >= 0

  Run { first: price, tick: 1, steps: 0 }
}

internal fn Run.at(self, step: Int) -> Int {
  proved require 0 <= step <= @steps

  @first + step * @tick
}

internal fn Run.last(self) -> Int { @at(@steps) }

internal fn Run.cut_to(self, most_steps: Int) -> Run {
  proved require most_steps >= 0

  Run { ..self, steps: min(@steps, most_steps) }
}

internal type Ranks { internal readonly table: TickTable, under_band: List<Int> }
  claim @table.is_well_formed() and @under_band.size == @table.bands.size
  claim every at, band in @table.bands { @under_band[at] == rank_of(@table, band.from) }

internal fn Ranks.new(table: TickTable) -> Ranks {
  proved require table.is_well_formed()
  claim result.table == table

  var under_band = List<Int>(), count = 0
  for at, band in table.bands {
    invariant if at < table.bands.size { count == rank_of(table, table.bands[at].from) }

    proof rank_in_band(table, at, band.to else band.from)
    under_band.push(count)
    if band.to is some(end) { count += count_in(band, end) }
  }

  Ranks { table, under_band }
}

// Counts the valid prices that are strictly under this one, which needn't be valid itself.
internal fn Ranks.count_under(self, price: Int) -> Int {
  proved require price >= 0
  claim result == rank_of(@table, price)

  at = @table.bands.partition_point(band => band.from <= price) - 1
  band = @table.bands[at]
  proof rank_in_band(@table, at, min(price, band.to else price))
  proof if band.to is some(end) and end <= price { rank_past_the_end(@table, end, price) }
  @under_band[at] + count_in(band, min(price, band.to else price))
}

// Returns the valid price that has this rank, and the rest of its band. There's none if the table,
// or an Int, runs out first.
internal fn Ranks.run_from(self, rank: Int) -> Run? {
  proved require rank >= 0
  claim if result is some(run) {
    run.is_ranked_from(@table, rank)
  } else {
    rank_of(@table, Int.max_value() + 1) <= rank
  }

  // Of the bands that start at one rank, all but the last have no valid price.
  at = @under_band.partition_point(count => count <= rank) - 1
  band = @table.bands[at]
  highest = if band.to is some(end) { end - 1 } else { Int.max_value() }
  proof rank_in_band(@table, at, highest + 1)
  proof if at == @table.bands.size - 1 and band.to is some(end) {
    rank_past_the_end(@table, end, Int.max_value() + 1)
  }

  multiple = try band.from.ceil_div(band.tick).checked_add(rank - @under_band[at])
  steps = highest / band.tick - multiple
  if steps < 0 { return none }
  run = Run { first: multiple * band.tick, tick: band.tick, steps }
  prove every step in 0..=steps { has_rank(@table, run.price(step), rank + step) } by {
    rank_of_multiple(@table, at, multiple + step)
  }

  run
}

// Counts the multiples of the band's tick from its start up to `end`, but not `end` itself.
fn count_in(band: Band, end: Int) -> Int {
  proved require band.tick > 0, 0 <= band.from <= end

  end.ceil_div(band.tick) - band.from.ceil_div(band.tick)
}

// The number of valid prices under this one, counted one by one.
internal spec fn rank_of(table: TickTable, price: Int) -> Int {
  claim 0 <= result <= max(price, 0)

  if price <= 0 { 0 } else { rank_of(table, price - 1) + Int(table.allows(price - 1)) }
}

internal spec fn has_rank(table: TickTable, price: Int, rank: Int) -> Bool {
  table.allows(price) and rank_of(table, price) == rank
}

internal spec fn Run.price(self, step: Int) -> Int { @first + step * @tick }

internal spec fn Run.has(self, price: Int) -> Bool {
  any step in 0..=@steps { @price(step) == price }
}

// The run's prices are valid, and it misses none between them.
internal spec fn Run.is_ranked_from(self, table: TickTable, rank: Int) -> Bool {
  every step in 0..=@steps { has_rank(table, @price(step), rank + step) }
}
