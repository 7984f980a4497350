// When `check` passes a tick table, whichever way a venue keeps it.

part of proved

pub proof fn a_table_passes_just_when_it_is_well_formed(ticks: TickTable) {
  claim check(ticks).is_empty() == ticks.is_well_formed()
}

pub data Bare { bands: List<Band> }

Bare is Checked { bands as Range.unlimited() }

pub proof fn a_bare_list_of_bands_passes_just_when_it_is_well_formed(bare: Bare) {
  claim check(bare).is_empty() == TickTable { bands: bare.bands }.is_well_formed()
}

pub data Bounded { bands: List<Band> }

Bounded is Checked { bands as Range.at_most(100) }

pub proof fn a_range_on_a_bare_list_covers_all_of_each_band(bounded: Bounded, at: Int) {
  require check(bounded).is_empty(), 0 <= at < bounded.bands.size

  spec band = bounded.bands[at]

  claim band.from <= 100 and band.tick <= 100
  claim if band.to is some(end) { end <= 100 }
}

pub data TwoTiers { edge: Int, low_tick: Int, high_tick: Int }

TwoTiers is Checked {
  edge as Range.at_most(1_000)
  low_tick as Range.unlimited()
  high_tick as Range.unlimited()

  fn tick_table(self) -> TickTable? {
    low = Band { from: 0, to: @edge, tick: @low_tick }
    TickTable { bands: [low, Band { from: @edge, tick: @high_tick }] }
  }
}

pub proof fn a_venues_own_table_passes_just_when_it_is_well_formed_and_in_range(tiers: TwoTiers) {
  claim check(tiers).is_empty()
    == (0 < tiers.edge <= 1_000 and tiers.low_tick > 0 and tiers.high_tick > 0)
}

// Each kind of type that a venue can declare may stand for a table. These have one flat tick.
pub data RecordTick { tick: Int }
pub type VariantTick = flat(Int)
pub type DistinctTick = distinct Int
pub type RefinedTick = Int where it <= 50
pub type DecimalTick = Decimal(2)

fn flat_table(tick: Int) -> TickTable { TickTable { bands: [Band { from: 0, tick }] } }

RecordTick is Checked {
  fn tick_table(self) -> TickTable? { flat_table(@tick) }
}

VariantTick is Checked {
  fn tick_table(self) -> TickTable? {
    :flat(tick) = self
    flat_table(tick)
  }
}

DistinctTick is Checked {
  fn tick_table(self) -> TickTable? { flat_table(Int(self)) }
}

RefinedTick is Checked {
  fn tick_table(self) -> TickTable? { flat_table(self) }
}

DecimalTick is Checked {
  fn tick_table(self) -> TickTable? { flat_table(@units) }
}

pub proof fn any_kind_of_type_is_checked_as_its_table(tick: Int, refined: RefinedTick) {
  claim passes_unlimited(RecordTick { tick }) == (tick > 0)
  claim passes_unlimited(VariantTick.flat(tick)) == (tick > 0)
  claim passes_unlimited(DistinctTick(tick)) == (tick > 0)
  claim passes_unlimited<RefinedTick>(refined) == (refined > 0)
  claim passes_unlimited(DecimalTick.units(tick)) == (tick > 0)
}
