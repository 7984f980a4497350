// A Band that's kept outside a bare list has to be accounted for by a table around it. Each band of
// that table accounts for one kept Band, and no more.
import auctionsheet { Band, Checked, Range, TickTable }
import ./helpers { NotNegative, high, low, report }

const both = Map.of_pairs<Text, Band>([("low", low), ("high", high)])
const just_high = Map.of_pairs<Text, Band>([("high", high)])

test "a Band that's in no table doesn't pass, since its form can't be checked" {
  band = Band { from: 0, tick: each(0, 1) }
  expect report(NotNegative { ticks: band }) == ["ticks: this band isn't in a tick table"]
  expect report(NotNegative { ticks: Map.of_pairs([(0, band)]) })
    == ["ticks[0]: this band isn't in a tick table"]
  expect report(NotNegative { ticks: [some(band)] })
    == ["ticks[0]: this band isn't in a tick table"]
}

data ByName { bands: Map<Text, Band>, is_table: Bool = true }

ByName is Checked {
  bands as Range.at_least(0)

  fn tick_table(self) -> TickTable? {
    if @is_table { TickTable { bands: @bands.values() } } else { none }
  }
}

test "a table of the venue's own design may keep its Bands in any way" {
  expect report(ByName { bands: both }) == []
  expect report(ByName { bands: both, is_table: false }).size == 2
}

// This venue's tick_table gives one of its two tables.
data Sessions { opening: Map<Text, Band>, closing: Map<Text, Band> }

Sessions is Checked {
  opening as Range.at_least(0)
  closing as Range.at_least(0)

  fn tick_table(self) -> TickTable? { TickTable { bands: @opening.values() } }
}

test "a Band that the venue's table leaves out doesn't pass" {
  opening = Map.of_pairs<Text, Band>([("all", Band { from: 0, tick: 1 })])
  closing = Map.of_pairs<Text, Band>([("all", Band { from: 7, to: 3, tick: 0 })])
  expect report(NotNegative { ticks: Sessions { opening, closing } })
    == ["ticks.closing[all]: this band isn't in a tick table"]
}

test "a second table can't borrow the bands of the first" {
  expect report(Sessions { opening: both, closing: just_high })
    == ["closing[high]: this band isn't in a tick table"]
  expect report(Sessions { opening: both, closing: both }) == [
    "closing[low]: this band isn't in a tick table",
    "closing[high]: this band isn't in a tick table",
  ]
}

data Session { bands: Map<Text, Band> }

Session is Checked {
  bands as Range.at_least(0)

  fn tick_table(self) -> TickTable? { TickTable { bands: @bands.values() } }
}

data Day { opening: Session, closing: Session }

test "two tables are both checked if each is in a record that gives it" {
  opening = Session { bands: both }
  expect report(Day { opening, closing: opening }) == []
  expect report(Day { opening, closing: Session { bands: just_high } })
    == ["closing: bands[0] doesn't start at zero"]
}

data Lists { opening: List<Band>, closing: List<Band> }

Lists is Checked {
  opening as Range.at_least(0)
  closing as Range.at_least(0)

  fn tick_table(self) -> TickTable? { TickTable { bands: @opening } }
}

test "a bare list accounts for its own Bands" {
  expect report(Lists { opening: [low, high], closing: [low, high] }) == []
}

data Mixed { opening: List<Band>, closing: Map<Text, Band> }

Mixed is Checked {
  opening as Range.at_least(0)
  closing as Range.at_least(0)

  fn tick_table(self) -> TickTable? { TickTable { bands: @opening } }
}

test "README.md warns that these second tables can't be noticed" {
  expect report(Sessions { opening: both, closing: Map() }) == []
  expect report(Mixed { opening: [low, high], closing: just_high }) == []
}

data Outer { first: Band, inner: Sessions }

Outer is Checked {
  fn tick_table(self) -> TickTable? { TickTable { bands: [@first] + @inner.closing.values() } }
}

test "a Band may belong to any of the tables around it" {
  opening = Map.of_pairs<Text, Band>([("all", Band { from: 0, tick: 2 })])
  outer = Outer { first: low, inner: Sessions { opening, closing: just_high } }
  expect report(NotNegative { ticks: outer }) == []
}

data Tier { band: Band }
type Tiers = single(Tier) | double(Band, Band)

Tiers is Checked {
  fn tick_table(self) -> TickTable? {
    match self {
      :single(tier) => TickTable { bands: [tier.band] }
      :double(first, second) => TickTable { bands: [first, second] }
    }
  }
}

type OnlyBand = distinct Band

OnlyBand is Checked {
  fn tick_table(self) -> TickTable? { TickTable { bands: [@value] } }
}

test "so may a variant or a distinct type, however deep it keeps them" {
  band = Band { from: 0, tick: 1 }
  expect report(NotNegative { ticks: Tiers.single(Tier { band }) }) == []
  expect report(NotNegative { ticks: Tiers.double(low, high) }) == []
  expect report(NotNegative { ticks: OnlyBand(band) }) == []
}

data Split { lower: List<Band>, upper: List<Band> }

Split is Checked {
  fn tick_table(self) -> TickTable? { TickTable { bands: @lower + @upper } }
}

test "a list of Bands has to be a table by itself, even inside a venue's own table" {
  expect report(NotNegative { ticks: Split { lower: [low], upper: [high] } })
    == ["ticks.upper: bands[0] doesn't start at zero"]
}

data Keyed { names: Map<Band, Text>, gives_table: Bool }

Keyed is Checked {
  fn tick_table(self) -> TickTable? {
    if @gives_table { TickTable { bands: @names.keys() } } else { none }
  }
}

test "a Band that's a Map's key is kept too" {
  names = Map.of_pairs<Band, Text>([(low, "low"), (high, "high")])
  expect report(Keyed { names, gives_table: true }) == []
  expect report(Keyed { names, gives_table: false }) == [
    `names.keys[Band { from: 0, to: some(100), tick: 1 }]: this band isn't in a tick table`,
    `names.keys[Band { from: 100, to: none, tick: 5 }]: this band isn't in a tick table`,
  ]
}

data WithSpare { bands: Set<Band>, spare: Band? }

WithSpare is Checked {
  bands as Range.at_least(0)
  spare as Range.at_least(0).or_left_out()

  fn tick_table(self) -> TickTable? { TickTable { bands: @bands.keys() } }
}

test "a Set's Bands use up the table, so an equal Band after them is reported" {
  bands = Set.of([low, high])
  expect report(WithSpare { bands, spare: none }) == []
  expect report(WithSpare { bands, spare: high }) == ["spare: this band isn't in a tick table"]
}

// This keeps Bands before, in and after the records inside it, and gives any table at all.
data Nest {
  gives: TickTable?,
  before: Map<Int, Band>,
  listed: List<List<Band>>,
  inner: List<Nest>,
  after: List<Band?>,
}

Nest is Checked {
  skip gives

  fn tick_table(self) -> TickTable? { @gives }
}

data Sheet { nest: Nest }

Sheet is Checked { nest as Range.at_least(0) }

// Bands are drawn from just two, so that many are equal.
data Plan {
  gives: List<Bool>?,
  before: List<Bool>,
  listed: List<List<Bool>>,
  inner: List<Plan>,
  after: List<Bool>,
}

fn bands_of(picks: [Bool]) -> List<Band> {
  picks.map(is_low => if is_low { low } else { high })
}

fn nest_of(plan: Plan) -> Nest {
  var before = Map<Int, Band>()
  for at, band in bands_of(plan.before) { before[at] = band }
  Nest {
    gives: plan.gives.map(picks => TickTable { bands: bands_of(picks) }),
    before,
    listed: plan.listed.map(picks => bands_of(picks)),
    inner: plan.inner.map(inner => nest_of(inner)),
    after: bands_of(plan.after).map(band => some(band)),
  }
}

// Goes through the Bands in order, and crosses each off the nearest table that still has it.
type Model { tables: List<List<Band>> = [], strays: List<Text> = [] }

fn Model.walk(edit self, nest: Nest, path: Str) {
  @tables.push(nest.gives?.bands else [])
  for at, band in nest.before { @cross_off(band, "{path}.before[{at}]") }
  for at, inner in nest.inner { @walk(inner, "{path}.inner[{at}]") }
  for at, band in nest.after {
    @cross_off(band else panic("none is left out"), "{path}.after[{at}]")
  }

  _ = @tables.pop()
}

fn Model.cross_off(edit self, band: Band, path: Str) {
  nearest = @tables.find_last_where(bands => bands.has(band)) else return @strays.push(path)
  edit bands = @tables[nearest]
  _ = bands.remove(bands.find(band) else panic("this table has it"))
}

test "the Bands that are reported are just those that no table has left" (plan: Plan) {
  nest = nest_of(Plan { ..plan, gives: each(plan.gives, [true, false]) })
  var model = Model {}
  model.walk(nest, "nest")
  strays =
    auctionsheet.check(Sheet { nest }).filter(problem => problem.fault is :band_outside_table)
  expect strays.map(problem => problem.path) == model.strays
}
