// Tick tables: what makes one well formed, and which prices it allows. Prices are whole numbers of
// the venue's smallest unit.

// The prices from `from` up to `to`, but not `to` itself. With no `to`, the band never ends.
pub data Band { from: Int, to: Int? = none, tick: Int }

// A table as someone proposed it, which needn't be well formed.
pub data TickTable { bands: List<Band> }

// Without this line, another package couldn't print a table, or a record that holds one.
TickTable is Shown {
  fn text(self) -> Text { "TickTable \{ bands: {@bands} }" }
}

// Both of these prices are included.
pub data Prices { lower: Int, upper: Int }

// A number here is a position in the table's bands. A gap or an overlap lies between that band and
// the one before it.
pub type TableFault =
  | no_bands
  | not_from_zero
  | not_rising(Int)
  | gap(Int)
  | overlap(Int)
  | tick_not_positive(Int)

TableFault is Shown {
  fn text(self) -> Text {
    match self {
      :no_bands => "the table has no bands"
      :not_from_zero => "bands[0] doesn't start at zero"
      :not_rising(at) => "bands[{at}] doesn't end above its start"
      :gap(at) => "there's a gap before bands[{at}]"
      :overlap(at) => "bands[{at}] starts before the previous band has ended"
      :tick_not_positive(at) => "bands[{at}] has a tick that isn't positive"
    }
  }
}

// Lists all that's wrong with the table, in the order of its bands.
pub fn TickTable.faults(self) -> List<TableFault> {
  claim result.is_empty() == @is_well_formed()

  first = @bands.first() else return [:no_bands]
  var faults = List<TableFault>()
  if first.from != 0 { faults.push(:not_from_zero) }
  for at, band in @bands {
    if at > 0 and fault_between(@bands[at - 1], band, at) is some(fault) { faults.push(fault) }
    if band.to is some(end) and end <= band.from { faults.push(:not_rising(at)) }
    if band.tick <= 0 { faults.push(:tick_not_positive(at)) }
  }

  faults
}

fn fault_between(previous: Band, band: Band, at: Int) -> TableFault? {
  end = previous.to else return :overlap(at)
  if band.from > end { :gap(at) } else if band.from < end { :overlap(at) } else { none }
}

// Returns the lowest and the highest valid price from low to high, or none if there isn't one.
internal fn TickTable.round_inward(self, low: Int, high: Int) -> Prices? {
  proved require @is_well_formed()
  claim if result is some(prices) {
    low <= prices.lower <= prices.upper <= high and @allows(prices.lower) and @allows(prices.upper)
  }

  claim every price: Int {
    if low <= price <= high and @allows(price) {
      result is some(prices) and prices.lower <= price <= prices.upper
    }
  }

  var found: Prices? = none
  for at, band in @bands {
    invariant if found is some(prices) {
      low <= prices.lower <= prices.upper <= high
        and @allows(prices.lower)
        and @allows(prices.upper)
        and (at == @bands.size or prices.upper < @bands[at].from)
    }

    // What's found so far spans each price from low to high that an earlier band allows.
    invariant every price: Int {
      every i in 0..at {
        if low <= price <= high and @bands[i].allows(price) {
          found is some(prices) and prices.lower <= price <= prices.upper
        }
      }
    }

    in_band = band.round_inward(low, high) else continue
    found = Prices { lower: found?.lower else in_band.lower, upper: in_band.upper }
  }

  found
}

fn Band.round_inward(self, low: Int, high: Int) -> Prices? {
  proved require @tick > 0, @from >= 0, if @to is some(end) { @from < end }
  claim if result is some(prices) {
    low <= prices.lower <= prices.upper <= high and @allows(prices.lower) and @allows(prices.upper)
  }

  claim every price: Int {
    if low <= price <= high and @allows(price) {
      result is some(prices) and prices.lower <= price <= prices.upper
    }
  }

  first = max(low, @from)
  last = if @to is some(end) { min(high, end - 1) } else { high }
  if last < first { return none }

  // Rounding down comes first, since rounding up could overflow if there were no tick to reach.
  upper = last - last % @tick
  if upper < first { return none }
  Prices { lower: first.round_up(@tick), upper }
}

// The bands start at zero, rise strictly, leave no gaps and have positive ticks.
pub spec fn TickTable.is_well_formed(self) -> Bool {
  @bands.size > 0
    and @bands[0].from == 0
    and (every band in @bands {
      if band.to is some(end) { band.from < end }
    })
    and (every i in 1..@bands.size { @bands[i - 1].to is some(end) and end == @bands[i].from })
    and (every band in @bands { band.tick > 0 })
}

pub spec fn Band.contains(self, price: Int) -> Bool {
  @from <= price and if @to is some(end) { price < end }
}

// Ticks count from zero, and not from the start of the band.
pub spec fn Band.allows(self, price: Int) -> Bool {
  @contains(price) and @tick > 0 and price % @tick == 0
}

// The price is on a tick of the band that contains it.
pub spec fn TickTable.allows(self, price: Int) -> Bool {
  any band in @bands { band.allows(price) }
}

// A table that passes leaves no doubt about a price's tick: no price is in two of its bands.
pub proof fn no_price_has_two_bands(ticks: TickTable, price: Int, i: Int, j: Int) {
  require ticks.is_well_formed(), 0 <= i < j < ticks.bands.size
  claim not (ticks.bands[i].contains(price) and ticks.bands[j].contains(price))
}

// Nor does it leave a price without a tick, from zero to the end of its last band.
pub proof fn every_price_has_a_band(ticks: TickTable, price: Int, last: Int) {
  require ticks.is_well_formed(), 0 <= last < ticks.bands.size
  require price >= 0, if ticks.bands[last].to is some(end) { price < end }
  claim any band in ticks.bands { band.contains(price) }

  if price < ticks.bands[last].from { every_price_has_a_band(ticks, price, last - 1) }
}
