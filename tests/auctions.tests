// How `check` treats collars and tick tables, including those of a venue's own design.
import auctionsheet { Band, Checked, Collar, Prices, Range, TickTable }
import ./helpers { Ladder, Row, high, low, report }

const sound = TickTable { bands: [low, high] }
const gapped = TickTable { bands: [Band { from: 0, to: 90, tick: 0 }, Band { from: 100, tick: 5 }] }

data Segment { ticks: TickTable = sound, collar: Collar = Collar { below: 5, above: 5 } }

Segment is Checked { collar as Range.at_most(20) }

data Venue { segments: List<Segment> }

expect report(Venue { segments: [Segment {}] }) == []

test "a tick table is checked wherever it is in the record" {
  expect report(Venue { segments: [Segment {}, Segment { ticks: gapped }] }) == [
    "segments[1].ticks: bands[0] has a tick that isn't positive",
    "segments[1].ticks: there's a gap before bands[1]",
  ]
}

expect report(TickTable { bands: [] }) == ["the table has no bands"]

data Fine { ticks: TickTable }

Fine is Checked { ticks as Range.between(1, 2) }

test "a range on a table limits its ticks, and not its prices" {
  expect report(Fine { ticks: sound }) == ["ticks.bands[1].tick: 5 is outside its range (1 to 2)"]
}

test "a range on a table reaches every band, from the first to the last" {
  sizes = [each(1..=3), each(1..=3), each(1..=3)]
  bands = List.filled_by(3, at => Band { from: at * 10, to: at * 10 + 10, tick: sizes[at] })
  too_coarse = [0, 1, 2].filter(at => sizes[at] == 3)
  expect report(Fine { ticks: TickTable { bands } })
    == too_coarse.map(at => "ticks.bands[{at}].tick: 3 is outside its range (1 to 2)")
}

test "a table that has a range is still checked for its form" {
  expect report(Fine { ticks: TickTable { bands: [] } }) == ["ticks: the table has no bands"]
  expect report(Fine { ticks: gapped }) == [
    "ticks: bands[0] has a tick that isn't positive",
    "ticks: there's a gap before bands[1]",
    "ticks.bands[0].tick: 0 is outside its range (1 to 2)",
    "ticks.bands[1].tick: 5 is outside its range (1 to 2)",
  ]
}

test "each side of a collar has to be in range, and can't be negative" {
  expect report(Segment { collar: Collar { below: 20.0001, above: -1 } }) == [
    "collar.below: 20.0001 is outside its range (20 or less)",
    "collar.above: a collar's percentage can't be negative",
  ]
}

test "a negative side is reported along with what else is wrong with it" {
  expect report(Collar { below: -1, above: 0 }) == [
    "below: a collar's percentage can't be negative",
    "below: no range is declared",
    "above: no range is declared",
  ]
}

test "a collar needs a range" {
  expect report(Collar { below: 5, above: 5 })
    == ["below: no range is declared", "above: no range is declared"]
}

test "a sheet passes just when its table is sound and its collar is in range" (
  ticks: TickTable,
  collar: Collar,
) {
  segment = Segment { ticks: each(ticks, sound), collar }
  is_in_range = 0 <= collar.below <= 20 and 0 <= collar.above <= 20
  expect report(segment).is_empty() == (segment.ticks.faults().is_empty() and is_in_range)
}

test "settings that pass give prices, or say that no tick fits" {
  segment = Segment { collar: Collar { below: 1, above: 1 } }
  expect report(segment) == []
  expect segment.collar.prices(segment.ticks, 1_002) == Prices { lower: 995, upper: 1_010 }
  expect segment.collar.prices(segment.ticks, 102) fails :no_valid_tick
}

test "a table of the venue's own design is checked as a table, and so are its fields" {
  first = Row { start: 0, end: 100, step: 1 }
  expect report(Ladder { rows: [first, Row { start: 100, end: 1_000, step: 5 }] }) == []
  expect report(Ladder { rows: [first, Row { start: 101, end: 1_000, step: 5, lot: 0 }] })
    == ["there's a gap before bands[1]", "rows[1].lot: 0 is outside its range (1 to 100)"]
}

type Regime = continuous | flat(Int)

Regime is Checked {
  flat as Range.at_most(50)

  fn tick_table(self) -> TickTable? {
    :flat(tick) = self else return none
    TickTable { bands: [Band { from: 0, tick }] }
  }
}

type FlatTick = distinct Int where it <= 50

FlatTick is Checked {
  fn tick_table(self) -> TickTable? { TickTable { bands: [Band { from: 0, tick: Int(self) }] } }
}

test "a variant or a distinct type may stand for a table too" {
  expect report(Regime.continuous) == []
  expect report(Regime.flat(0)) == ["bands[0] has a tick that isn't positive"]
  expect report(FlatTick(0)) == ["bands[0] has a tick that isn't positive"]
}

type CentTick = Decimal(2)

CentTick is Checked {
  fn tick_table(self) -> TickTable? { TickTable { bands: [Band { from: 0, tick: @units }] } }
}

test "so may a Decimal" {
  expect report(Bare { ticks: CentTick(0.05) }) == []
  expect report(Bare { ticks: CentTick(0) }) == ["ticks: bands[0] has a tick that isn't positive"]
}

data Bare<T> { ticks: T }

Bare<T: Checked> is Checked { ticks as Range.at_least(0) }

test "a bare list, slice or array of Bands is checked as a table" {
  faults: List<Text> = [
    "ticks: bands[0] has a tick that isn't positive",
    "ticks: there's a gap before bands[1]",
  ]

  expect report(Bare { ticks: gapped.bands }) == faults
  expect report(Bare { ticks: gapped.bands[..] }) == faults
  expect report(Bare { ticks: [gapped.bands[0], gapped.bands[1]] }) == faults
  expect report(Bare { ticks: List<Band>() }) == ["ticks: the table has no bands"]

  expect report(Bare { ticks: sound.bands }) == []
  expect report(Bare { ticks: sound.bands[..] }) == []
  expect report(Bare { ticks: [sound.bands[0], sound.bands[1]] }) == []
}

test "a range on a bare list of Bands covers its prices too, and it needs one" {
  expect report(Bare { ticks: [Band { from: -1, to: -1, tick: -1 }] }).last_items(3) == [
    "ticks[0].from: -1 is outside its range (0 or more)",
    "ticks[0].to: -1 is outside its range (0 or more)",
    "ticks[0].tick: -1 is outside its range (0 or more)",
  ]

  expect report([Band { from: 0, tick: 1 }])
    == ["[0].from: no range is declared", "[0].tick: no range is declared"]
}

test "a Band that's in no table doesn't pass, since its form can't be checked" {
  band = Band { from: 0, tick: each(0, 1) }
  expect report(Bare { ticks: band }) == ["ticks: this band isn't in a tick table"]
  expect report(Bare { ticks: Map.of_pairs([(0, band)]) })
    == ["ticks[0]: this band isn't in a tick table"]
  expect report(Bare { ticks: [some(band)] }) == ["ticks[0]: this band isn't in a tick table"]
}

data ByName { bands: Map<Text, Band>, is_table: Bool = true }

ByName is Checked {
  bands as Range.at_least(0)

  fn tick_table(self) -> TickTable? {
    if @is_table { TickTable { bands: @bands.values() } } else { none }
  }
}

test "a table of the venue's own design may keep its Bands in any way" {
  bands = Map.of_pairs<Text, Band>([("low", sound.bands[0]), ("high", sound.bands[1])])
  expect report(ByName { bands }) == []
  expect report(ByName { bands, is_table: false }).size == 2
}

// This venue's tick_table gives one of its two tables.
data Sessions { opening: Map<Text, Band>, closing: Map<Text, Band> }

Sessions is Checked {
  fn tick_table(self) -> TickTable? { TickTable { bands: @opening.values() } }
}

test "a Band that the venue's table leaves out doesn't pass" {
  opening = Map.of_pairs<Text, Band>([("all", Band { from: 0, tick: 1 })])
  closing = Map.of_pairs<Text, Band>([("all", Band { from: 7, to: 3, tick: 0 })])
  expect report(Bare { ticks: Sessions { opening, closing } })
    == ["ticks.closing[all]: this band isn't in a tick table"]
}

data Outer { first: Band, inner: Sessions }

Outer is Checked {
  fn tick_table(self) -> TickTable? { TickTable { bands: [@first] + @inner.closing.values() } }
}

test "a Band may belong to any of the tables around it" {
  opening = Map.of_pairs<Text, Band>([("all", Band { from: 0, tick: 2 })])
  closing = Map.of_pairs<Text, Band>([("high", sound.bands[1])])
  outer = Outer { first: sound.bands[0], inner: Sessions { opening, closing } }
  expect report(Bare { ticks: outer }) == []
}

data Tier { band: Band }
type Tiers = single(Tier) | double(Band, Band)

Tiers is Checked {
  fn tick_table(self) -> TickTable? {
    match self {
      :single(tier) => TickTable { bands: [tier.band] }
      :double(first, second) => TickTable { bands: [first, second] }
    }
  }
}

type OnlyBand = distinct Band

OnlyBand is Checked {
  fn tick_table(self) -> TickTable? { TickTable { bands: [@value] } }
}

test "so may a variant or a distinct type, however deep it keeps them" {
  band = Band { from: 0, tick: 1 }
  expect report(Bare { ticks: Tiers.single(Tier { band }) }) == []
  expect report(Bare { ticks: Tiers.double(sound.bands[0], sound.bands[1]) }) == []
  expect report(Bare { ticks: OnlyBand(band) }) == []
}

data Split { low: List<Band>, high: List<Band> }

Split is Checked {
  fn tick_table(self) -> TickTable? { TickTable { bands: @low + @high } }
}

test "a list of Bands has to be a table by itself, even inside a venue's own table" {
  expect report(Bare { ticks: Split { low: [sound.bands[0]], high: [sound.bands[1]] } })
    == ["ticks.high: bands[0] doesn't start at zero"]
}
