// One law for each kind of field that the sample venue doesn't have.

part of proved

data Ranged<T> { value: T }

Ranged<T: Checked> is Checked { value as Range.between(1, 5) }

fn passes_with_no_range<T: Checked>(value: T) -> Bool { check(value).is_empty() }

fn passes_one_to_five<T: Checked + Copy>(value: T) -> Bool { check(Ranged { value }).is_empty() }

pub proof fn signed_integers_are_checked(a: i8, b: i16, c: i32) {
  claim passes_one_to_five((a, b, c)) == (1 <= a <= 5 and 1 <= b <= 5 and 1 <= c <= 5)
}

pub proof fn unsigned_integers_are_checked(a: u8, b: u16, c: u32, d: u64, size: Size) {
  claim passes_one_to_five((a, b, c)) == (1 <= a <= 5 and 1 <= b <= 5 and 1 <= c <= 5)
  claim passes_one_to_five(d) == (1 <= d <= 5)
  claim passes_one_to_five<Size>(size) == (1 <= size <= 5)
}

pub type Whole = Decimal(0)
pub type Finest = Decimal(18)

pub proof fn decimals_are_checked(whole: Whole, finest: Finest) {
  claim passes_one_to_five(whole) == (1 <= whole <= 5)
  claim passes_one_to_five(finest) == (1 <= finest <= 5)
}

pub proof fn arrays_and_boxes_are_checked(pair: [Int; 2], boxed: Box<Int>, frozen: Frozen<Int>) {
  claim passes_one_to_five(pair) == (1 <= pair[0] <= 5 and 1 <= pair[1] <= 5)
  claim passes_one_to_five(boxed) == (1 <= boxed.value <= 5)
  claim passes_one_to_five(frozen) == (1 <= frozen.value <= 5)
}

pub type Digit = Int where 0 <= it <= 9

pub proof fn a_number_needs_a_range(number: Int, size: Size, length: Duration, digit: Digit) {
  claim not passes_with_no_range(number) and not passes_with_no_range<Size>(size)
  claim not passes_with_no_range(length)
  claim passes_with_no_range<Digit>(digit)
  claim passes_one_to_five<Digit>(digit) == (1 <= digit <= 5)
}

pub type Style = call | continuous

fn is_label<T: Checked + Copy>(value: T) -> Bool {
  passes_with_no_range(value) and not passes_one_to_five(value)
}

pub proof fn a_name_takes_no_limit(name: Text, code: Char, flag: Bool, style: Style) {
  claim is_label(name) and is_label(code) and is_label(flag) and is_label(style)
}

pub proof fn a_time_takes_no_limit(at: Moment, day: Date, month: YearMonth, opens: TimeOfDay) {
  claim is_label(at) and is_label(day) and is_label(month) and is_label(opens)
}

pub proof fn a_duration_takes_no_number(length: Duration) { claim not passes_one_to_five(length) }

pub proof fn a_table_passes_just_when_it_is_well_formed(ticks: TickTable) {
  claim check(ticks).is_empty() == ticks.is_well_formed()
}

pub data Bare { bands: List<Band> }

Bare is Checked { bands as Range.unlimited() }

pub proof fn so_does_a_bare_list_of_bands(bare: Bare, band: Band) {
  claim check(bare).is_empty() == TickTable { bands: bare.bands }.is_well_formed()
  claim not passes_one_to_five(band)
}

pub data Bounded { bands: List<Band> }

Bounded is Checked { bands as Range.at_most(100) }

pub proof fn a_range_on_a_bare_list_covers_all_of_each_band(bounded: Bounded, at: Int) {
  require check(bounded).is_empty(), 0 <= at < bounded.bands.size

  spec band = bounded.bands[at]

  claim band.from <= 100 and band.tick <= 100
  claim if band.to is some(end) { end <= 100 }
}

pub data TwoTiers { edge: Int, low_tick: Int, high_tick: Int }

TwoTiers is Checked {
  edge as Range.at_most(1_000)
  low_tick as Range.unlimited()
  high_tick as Range.unlimited()

  fn tick_table(self) -> TickTable? {
    low = Band { from: 0, to: @edge, tick: @low_tick }
    TickTable { bands: [low, Band { from: @edge, tick: @high_tick }] }
  }
}

pub proof fn so_does_a_table_of_a_venues_own_design(tiers: TwoTiers) {
  claim check(tiers).is_empty()
    == (0 < tiers.edge <= 1_000 and tiers.low_tick > 0 and tiers.high_tick > 0)
}

// Each kind of type that a venue can declare may stand for a table. These have one flat tick.
pub data RecordTick { tick: Int }
pub type VariantTick = flat(Int)
pub type DistinctTick = distinct Int
pub type RefinedTick = Int where it <= 50
pub type DecimalTick = Decimal(2)

fn flat_table(tick: Int) -> TickTable { TickTable { bands: [Band { from: 0, tick }] } }

RecordTick is Checked {
  fn tick_table(self) -> TickTable? { flat_table(@tick) }
}

VariantTick is Checked {
  fn tick_table(self) -> TickTable? {
    :flat(tick) = self
    flat_table(tick)
  }
}

DistinctTick is Checked {
  fn tick_table(self) -> TickTable? { flat_table(Int(self)) }
}

RefinedTick is Checked {
  fn tick_table(self) -> TickTable? { flat_table(self) }
}

DecimalTick is Checked {
  fn tick_table(self) -> TickTable? { flat_table(@units) }
}

data Unlimited<T> { value: T }

Unlimited<T: Checked> is Checked { value as Range.unlimited() }

fn passes_unlimited<T: Checked + Copy>(value: T) -> Bool { check(Unlimited { value }).is_empty() }

pub proof fn any_kind_of_type_is_checked_as_its_table(tick: Int, refined: RefinedTick) {
  claim passes_unlimited(RecordTick { tick }) == (tick > 0)
  claim passes_unlimited(VariantTick.flat(tick)) == (tick > 0)
  claim passes_unlimited(DistinctTick(tick)) == (tick > 0)
  claim passes_unlimited<RefinedTick>(refined) == (refined > 0)
  claim passes_unlimited(DecimalTick.units(tick)) == (tick > 0)
}

// This gives whatever table it's told to, which may have nothing to do with the Band that it keeps.
pub data Arbitrary { gives: TickTable?, band: Band }

Arbitrary is Checked {
  skip gives
  band as Range.unlimited()

  fn tick_table(self) -> TickTable? { @gives }
}

pub proof fn a_band_passes_only_as_part_of_a_sound_table(holder: Arbitrary) {
  spec band = holder.band

  claim check(holder).is_empty()
    == (holder.gives is some(ticks) and ticks.is_well_formed() and ticks.bands.has(band))

  claim if check(holder).is_empty() {
    band.tick > 0 and if band.to is some(end) { band.from < end }
  }

  if holder.gives is some(ticks) {
    prove ticks.bands.has(band) == (ticks.bands.count(given => given == band) > 0)
  }
}

pub data Twofold { gives: TickTable, first: Band, second: Band }

Twofold is Checked {
  skip gives
  first as Range.unlimited()
  second as Range.unlimited()

  fn tick_table(self) -> TickTable? { @gives }
}

// This is the harm: a Band passes for part of a table, on the strength of another that's in it.
pub proof fn no_band_of_a_table_accounts_for_two(holder: Twofold) {
  claim check(holder).is_empty()
    == (holder.gives.is_well_formed()
      and holder.gives.bands.has(holder.first)
      and holder.gives.bands.has(holder.second)
      and holder.first != holder.second)

  spec bands = holder.gives.bands
  prove bands.has(holder.first) == (bands.count(given => given == holder.first) > 0)
  prove bands.has(holder.second) == (bands.count(given => given == holder.second) > 0)
  if holder.gives.is_well_formed() {
    no_band_is_repeated(holder.gives, holder.first, holder.gives.bands.size)
  }
}

proof fn no_band_is_repeated(ticks: TickTable, band: Band, end: Int) {
  require ticks.is_well_formed(), 0 <= end <= ticks.bands.size
  claim ticks.bands[..end].count(given => given == band) <= 1

  if end > 0 { no_band_is_repeated(ticks, band, end - 1) }
}

pub data Tier { level: Int }

Tier is Checked { level as Range.between(1, 3) }

pub proof fn a_declared_range_holds_in_every_collection(
  list: List<Tier>,
  slice: [Tier],
  array: [Tier; 5],
  set: Set<Tier>,
  map: Map<Tier, Tier>,
) {
  claim passes_with_no_range(list) == every tier in list { 1 <= tier.level <= 3 }
  claim passes_with_no_range(slice) == every tier in slice { 1 <= tier.level <= 3 }
  claim passes_with_no_range(array) == every tier in array { 1 <= tier.level <= 3 }
  claim passes_with_no_range(set) == every tier in set { 1 <= tier.level <= 3 }
  claim passes_with_no_range(map)
    == every key, tier in map { 1 <= key.level <= 3 and 1 <= tier.level <= 3 }
}

pub proof fn a_range_on_a_map_covers_just_its_values(map: Map<Int, Int>) {
  claim passes_one_to_five(map) == every _, number in map { 1 <= number <= 5 }
}
