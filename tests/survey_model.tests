// Compares a survey with one that lists every valid price, and tries every reference.
import auctionsheet { Collar, Need, Percent, SideSurvey, Stretch, TickTable }
import ./helpers { DrawnTable }

type Reference = Int where 0 <= it <= 150
type Count = Int where 1 <= it <= 8
type Tenths = Int where 0 <= it <= 1_500

// The model stops here, which is past every collar that's surveyed.
const horizon = 1_000

// `direction` is -1 for the side below, and 1 for the side above.
data Model { valid: List<Int>, need: Need, direction: Int }

fn valid_prices(table: TickTable) -> List<Int> {
  List.filled_by(horizon, price => price).filter(price => {
    table.bands.any(band => band.from <= price < (band.to else horizon) and price % band.tick == 0)
  })
}

fn Model.references(self) -> List<Int> {
  between = @valid.filter(price => @need.first < price < @need.last)
  var references = [@need.first] + between + [@need.last]
  references.dedup()
  references
}

fn Model.has_room(self, percent: Percent, reference: Int) -> Bool {
  room = @valid.count(price => {
    0 < (price - reference) * @direction * 1_000_000 <= reference * percent.units
  })

  room >= @need.ticks
}

fn Model.stretches(self, percent: Percent) -> List<Stretch> {
  references = @references()
  var stretches = List<Stretch>()
  for lacking in references.split_where(reference => @has_room(percent, reference)) {
    if lacking.first() is some(first) and lacking.last() is some(last) {
      stretches.push(Stretch { first, last })
    }
  }

  stretches
}

// Any reference but zero reaches the horizon with this.
const widest: Percent = 100_000

fn Model.expect_of(self, found: SideSurvey, percent: Percent) {
  expect found.stretches == @stretches(percent)
  if found.least_percent is some(least) {
    expect @stretches(least) == [] and @stretches(least - 0.0001) != []
  } else {
    expect @stretches(widest) != []
  }
}

test "a survey agrees with trying every reference" (
  drawn: DrawnTable,
  has_end: Bool,
  one_end: Reference,
  other_end: Reference,
  ticks: Count,
  below: Tenths,
  above: Tenths,
) {
  table = drawn.table(has_end)
  need = Need { first: min(one_end, other_end), last: max(one_end, other_end), ticks }
  scale = each(100, 1_000)
  collar = Collar { below: Percent.units(below * scale), above: Percent.units(above * scale) }
  survey = collar.survey(table, need)

  valid = valid_prices(table)
  Model { valid, need, direction: -1 }.expect_of(survey.below, collar.below)
  Model { valid, need, direction: 1 }.expect_of(survey.above, collar.above)
}
