// When `check` passes a Band that's kept outside a bare list.

part of proved

pub proof fn a_band_with_no_table_does_not_pass(band: Band) { claim not passes_one_to_five(band) }

// This gives whatever table it's told to, which may have nothing to do with the Band that it keeps.
pub data Arbitrary { gives: TickTable?, band: Band }

Arbitrary is Checked {
  skip gives
  band as Range.unlimited()

  fn tick_table(self) -> TickTable? { @gives }
}

pub proof fn a_band_passes_only_as_part_of_a_well_formed_table(holder: Arbitrary) {
  spec band = holder.band

  claim check(holder).is_empty()
    == (holder.gives is some(ticks) and ticks.is_well_formed() and ticks.bands.has(band))

  claim if check(holder).is_empty() {
    band.tick > 0 and if band.to is some(end) { band.from < end }
  }

  if holder.gives is some(ticks) {
    prove ticks.bands.has(band) == (ticks.bands.count(given => given == band) > 0)
  }
}

pub data Twofold { gives: TickTable, first: Band, second: Band }

Twofold is Checked {
  skip gives
  first as Range.unlimited()
  second as Range.unlimited()

  fn tick_table(self) -> TickTable? { @gives }
}

// This is the harm: a Band passes for part of a table, on the strength of another that's in it.
pub proof fn no_band_of_a_table_accounts_for_two(holder: Twofold) {
  claim check(holder).is_empty()
    == (holder.gives.is_well_formed()
      and holder.gives.bands.has(holder.first)
      and holder.gives.bands.has(holder.second)
      and holder.first != holder.second)

  spec bands = holder.gives.bands
  prove bands.has(holder.first) == (bands.count(given => given == holder.first) > 0)
  prove bands.has(holder.second) == (bands.count(given => given == holder.second) > 0)
  if holder.gives.is_well_formed() {
    no_band_is_repeated(holder.gives, holder.first, holder.gives.bands.size)
  }
}

proof fn no_band_is_repeated(ticks: TickTable, band: Band, end: Int) {
  require ticks.is_well_formed(), 0 <= end <= ticks.bands.size
  claim ticks.bands[..end].count(given => given == band) <= 1

  if end > 0 { no_band_is_repeated(ticks, band, end - 1) }
}
