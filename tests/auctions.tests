// How `check` treats collars and tick tables, including those of a venue's own design.
import auctionsheet { Band, Checked, Collar, Prices, Range, TickTable }
import ./helpers { Ladder, NotNegative, Row, high, low, report }

const sound = TickTable { bands: [low, high] }
const gapped = TickTable { bands: [Band { from: 0, to: 90, tick: 0 }, Band { from: 100, tick: 5 }] }

data Segment { ticks: TickTable = sound, collar: Collar = Collar { below: 5, above: 5 } }

Segment is Checked { collar as Range.at_most(20) }

data Venue { segments: List<Segment> }

expect report(Venue { segments: [Segment {}] }) == []

test "a tick table is checked wherever it is in the record" {
  expect report(Venue { segments: [Segment {}, Segment { ticks: gapped }] }) == [
    "segments[1].ticks: bands[0] has a tick that isn't positive",
    "segments[1].ticks: there's a gap before bands[1]",
  ]
}

expect report(TickTable { bands: [] }) == ["the table has no bands"]

data Fine { ticks: TickTable }

Fine is Checked { ticks as Range.between(1, 2) }

test "a range on a table limits its ticks, and not its prices" {
  expect report(Fine { ticks: sound }) == ["ticks.bands[1].tick: 5 is outside its range (1 to 2)"]
}

test "a range on a table reaches every band, from the first to the last" {
  sizes = [each(1..=3), each(1..=3), each(1..=3)]
  bands = List.filled_by(3, at => Band { from: at * 10, to: at * 10 + 10, tick: sizes[at] })
  too_coarse = [0, 1, 2].filter(at => sizes[at] == 3)
  expect report(Fine { ticks: TickTable { bands } })
    == too_coarse.map(at => "ticks.bands[{at}].tick: 3 is outside its range (1 to 2)")
}

test "a table that has a range is still checked for its form" {
  expect report(Fine { ticks: TickTable { bands: [] } }) == ["ticks: the table has no bands"]
  expect report(Fine { ticks: gapped }) == [
    "ticks: bands[0] has a tick that isn't positive",
    "ticks: there's a gap before bands[1]",
    "ticks.bands[0].tick: 0 is outside its range (1 to 2)",
    "ticks.bands[1].tick: 5 is outside its range (1 to 2)",
  ]
}

test "each side of a collar has to be in range, and can't be negative" {
  expect report(Segment { collar: Collar { below: 20.0001, above: -1 } }) == [
    "collar.below: 20.0001 is outside its range (20 or less)",
    "collar.above: a collar's percentage can't be negative",
  ]
}

test "a negative side is reported along with what else is wrong with it" {
  expect report(Collar { below: -1, above: 0 }) == [
    "below: a collar's percentage can't be negative",
    "below: no range is declared",
    "above: no range is declared",
  ]
}

test "a collar needs a range" {
  expect report(Collar { below: 5, above: 5 })
    == ["below: no range is declared", "above: no range is declared"]
}

test "a sheet passes just when its table is sound and its collar is in range" (
  ticks: TickTable,
  collar: Collar,
) {
  segment = Segment { ticks: each(ticks, sound), collar }
  is_in_range = 0 <= collar.below <= 20 and 0 <= collar.above <= 20
  expect report(segment).is_empty() == (segment.ticks.faults().is_empty() and is_in_range)
}

test "settings that pass give prices, or say that no tick fits" {
  segment = Segment { collar: Collar { below: 1, above: 1 } }
  expect report(segment) == []
  expect segment.collar.prices(segment.ticks, 1_002) == Prices { lower: 995, upper: 1_010 }
  expect segment.collar.prices(segment.ticks, 102) fails :no_valid_tick
}

test "a table of the venue's own design is checked as a table, and so are its fields" {
  first = Row { start: 0, end: 100, step: 1 }
  expect report(Ladder { rows: [first, Row { start: 100, end: 1_000, step: 5 }] }) == []
  expect report(Ladder { rows: [first, Row { start: 101, end: 1_000, step: 5, lot: 0 }] })
    == ["there's a gap before bands[1]", "rows[1].lot: 0 is outside its range (1 to 100)"]
}

type Regime = continuous | flat(Int)

Regime is Checked {
  flat as Range.at_most(50)

  fn tick_table(self) -> TickTable? {
    :flat(tick) = self else return none
    TickTable { bands: [Band { from: 0, tick }] }
  }
}

type FlatTick = distinct Int where it <= 50

FlatTick is Checked {
  fn tick_table(self) -> TickTable? { TickTable { bands: [Band { from: 0, tick: Int(self) }] } }
}

test "a variant or a distinct type may stand for a table too" {
  expect report(Regime.continuous) == []
  expect report(Regime.flat(0)) == ["bands[0] has a tick that isn't positive"]
  expect report(FlatTick(0)) == ["bands[0] has a tick that isn't positive"]
}

type CentTick = Decimal(2)

CentTick is Checked {
  fn tick_table(self) -> TickTable? { TickTable { bands: [Band { from: 0, tick: @units }] } }
}

test "so may a Decimal" {
  expect report(NotNegative { ticks: CentTick(0.05) }) == []
  expect report(NotNegative { ticks: CentTick(0) })
    == ["ticks: bands[0] has a tick that isn't positive"]
}

test "a bare list, slice or array of Bands is checked as a table" {
  faults: List<Text> = [
    "ticks: bands[0] has a tick that isn't positive",
    "ticks: there's a gap before bands[1]",
  ]

  expect report(NotNegative { ticks: gapped.bands }) == faults
  expect report(NotNegative { ticks: gapped.bands[..] }) == faults
  expect report(NotNegative { ticks: [gapped.bands[0], gapped.bands[1]] }) == faults
  expect report(NotNegative { ticks: List<Band>() }) == ["ticks: the table has no bands"]

  expect report(NotNegative { ticks: sound.bands }) == []
  expect report(NotNegative { ticks: sound.bands[..] }) == []
  expect report(NotNegative { ticks: [sound.bands[0], sound.bands[1]] }) == []
}

test "a range on a bare list of Bands covers its prices too, and it needs one" {
  expect report(NotNegative { ticks: [Band { from: -1, to: -1, tick: -1 }] }).last_items(3) == [
    "ticks[0].from: -1 is outside its range (0 or more)",
    "ticks[0].to: -1 is outside its range (0 or more)",
    "ticks[0].tick: -1 is outside its range (0 or more)",
  ]

  expect report([Band { from: 0, tick: 1 }])
    == ["[0].from: no range is declared", "[0].tick: no range is declared"]
}
