// Collars around a reference price, rounded inward to a table's valid ticks.

part limits, survey, legs, proofs/room, proofs/legs, proofs/survey, proofs/between

import ./ranks { Ranks, Run, has_rank, rank_grows, rank_of }
import ./ticks { Prices, TableFault, TickTable }

// 2.5 means 2.5%.
pub type Percent = Decimal(4)

const hundred_percent: Percent = 100

// How far an auction's price may lie below and above its reference price.
pub data Collar { below: Percent, above: Percent }

pub type CollarError =
  | bad_table(List<TableFault>)
  | negative_percent
  | negative_reference
  | too_large
  | no_valid_tick

CollarError is Shown {
  fn text(self) -> Text {
    match self {
      :bad_table(faults) => {
        "the tick table isn't well formed: {faults.map(fault => "{fault}").join(", and ")}"
      }
      :negative_percent => "a collar's percentage can't be negative"
      :negative_reference => "a reference price can't be negative"
      :too_large => "the top of the collar is too large for an Int"
      :no_valid_tick => "no valid tick fits inside the collar"
    }
  }
}

// Returns the lowest and the highest valid price inside the collar. The reference price needn't be
// on a tick itself.
pub fn Collar.prices(self, table: TickTable, reference: Int) -> Prices fails CollarError {
  claim if succeeds { table.allows(result.lower) and table.allows(result.upper) }
  claim if succeeds {
    @contains(reference, result.lower) and @contains(reference, result.upper)
  }

  claim if succeeds { result.lower <= result.upper }

  // Rounding shuts out no valid price, so neither end could be any further out.
  claim if succeeds {
    every price: Int {
      if table.allows(price) and @contains(reference, price) {
        result.lower <= price <= result.upper
      }
    }
  }

  claim if not table.is_well_formed() {
    fails :bad_table(_)
  } else if @below < 0 or @above < 0 {
    fails :negative_percent
  } else if reference < 0 {
    fails :negative_reference
  } else if @contains(reference, Int.max_value() + 1) {
    fails :too_large
  } else if any price: Int { table.allows(price) and @contains(reference, price) } {
    succeeds
  } else {
    fails :no_valid_tick
  }

  @check_input(table, reference)

  low = lowest_whole_price(reference, @below)
  high = highest_whole_price(reference, @above) else fail :too_large
  table.round_inward(low, high) else fail :no_valid_tick
}

fn Collar.check_input(self, table: TickTable, reference: Int) fails CollarError {
  faults = table.faults()
  if not faults.is_empty() { fail :bad_table(faults) }
  if @below < 0 or @above < 0 { fail :negative_percent }
  if reference < 0 { fail :negative_reference }
}

fn lowest_whole_price(reference: Int, below: Percent) -> Int {
  proved require reference >= 0, below >= 0

  // No table has a price under zero, however far down the collar reaches.
  if below >= hundred_percent { return 0 }
  reference - (share(reference, below) else never)
}

fn highest_whole_price(reference: Int, above: Percent) -> Int? {
  reference.checked_add(try share(reference, above))
}

// This rounds down, which moves either end of a collar toward its reference price.
fn share(reference: Int, percent: Percent) -> Int? {
  reference.mul_div(percent.units, hundred_percent.units, :floor)
}

// The price is inside the unrounded collar. A Percent's unit is a millionth of the reference price,
// and this arithmetic is exact.
pub spec fn Collar.contains(self, reference: Int, price: Int) -> Bool {
  reference * (1_000_000 - @below.units)
    <= price * 1_000_000
    <= reference * (1_000_000 + @above.units)
}
