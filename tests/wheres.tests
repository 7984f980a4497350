// Which conditions in a `where` count as a declared range.
import auctionsheet { Checked, Collar, Percent, Range }
import ./helpers { report }

type Trigger = Percent where Percent(0.5) <= it <= Percent(20)
type PlainTrigger = Percent where 0.5 <= it <= 20
type NotSeven = Int where it != 7

data Settings<T> { setting: T }
data Noted { setting: Trigger }

Noted is Checked { setting as Range.between(Percent(0.5), Percent(20)) }

test "a range counts whichever way its fractions are written" {
  expect report(Settings<Trigger> { setting: 5 }) == []
  expect report(Settings<PlainTrigger> { setting: 5 }) == []
  expect report(Noted { setting: 5 }) == []
}

test "a condition that's no range doesn't count" {
  expect report(Settings<NotSeven> { setting: 2 }) == ["setting: no range is declared"]
}

fn report_on<T: Checked>(setting: T) -> List<Text> { report(setting) }

const top = Percent(20)
const longest = 2 * 5m
const most = 9

type Topped = Percent where it <= top
type Downward = Percent where top >= it > Percent(-0.5)
type Joined = Percent where Percent.units(5_000) <= it and it < auctionsheet.Percent(most)
type Pause = Duration where 30s <= it <= longest
type Counted = Int where 0 <= it <= Int.max_value()
type Matched = Int where it is 1..=5
type MatchedBelow = Int where it is -1..6
type Share = F64 where 1e-3 <= it < F64.infinity()
type Pinned = Int where it == 2
type Summed = Int where (it) <= most + 1

data Fields { trigger: Percent, pause: Duration, count: Int }
  where Percent(0.5) <= trigger <= top, @pause <= longest, count is 1..=5

test "each spelling that README.md lists counts" {
  expect report_on<Topped>(5) == []
  expect report_on<Downward>(5) == []
  expect report_on<Joined>(5) == []
  expect report_on<Pause>(1m) == []
  expect report_on<Counted>(2) == []
  expect report_on<Matched>(2) == []
  expect report_on<MatchedBelow>(2) == []
  expect report_on<Share>(0.5) == []
  expect report_on<Pinned>(2) == []
  expect report_on<Summed>(2) == []
  expect report(Fields { trigger: 5, pause: 1m, count: 2 }) == []
}

// Each condition here looks like a range, and none is.
data Lookalikes {
  unequal: Percent = 5,
  either: Percent = 5,
  negated: Percent = 5,
  joined: Percent = 5,
  listed: Int = 1,
  itself: Int = 1,
  remainder: Int = 1,
  under_field: Int = 1,
  under_own: Int = 1,
  under_self: Int = 1,
  under_call: Percent = 1,
  under_part: Int = 1,
  under_skipped: Int = 1,
  counts: List<Int> = [1],
  other: Int = 1,
  skipped: Int = 1,
}
  where unequal != Percent(7),
    either <= top or either > Percent(30),
    not (Percent(6) <= negated <= top),
    joined <= top and joined != Percent(7),
    listed is 1..=5 | 9,
    itself <= itself,
    remainder % 2 <= Int.max_value(),
    under_field <= other,
    under_own <= @other,
    under_self <= @other,
    under_call <= Percent(other),
    under_part <= counts.size,
    under_skipped <= skipped,
    counts.size <= Int.max_value()

Lookalikes is Checked { skip skipped }

test "nor does one that looks like a range, or whose end is another setting" {
  paths = "unequal either negated joined listed itself remainder under_field under_own under_self "
    + "under_call under_part under_skipped counts[0] other"
  expect report(Lookalikes {}) == paths.words().map(path => "{path}: no range is declared")
}

data Extensions { count: Int }
type Few = Extensions where 0 <= it.count <= 3
data Span { low: Int, high: Int } where 0 <= low <= high <= 9
data Sided { collar: Collar } where 0 <= collar.below <= 20
type Doubled = Duration where it <= 2 * 5m

data Spelled { low: Int, high: Int } where 0 <= low <= 9, 0 <= high <= 9, low <= high

test "the spellings that README.md rules out stay refused" {
  expect report_on<Few>(Extensions { count: 1 }) == ["count: no range is declared"]
  expect report(Sided { collar: Collar { below: 1, above: 1 } }).size == 2
  expect report_on<Doubled>(1m) == ["no range is declared"]
  expect report(Span { low: 1, high: 2 })
    == ["low: no range is declared", "high: no range is declared"]
  expect report(Spelled { low: 1, high: 2 }) == []
}

type Digit = Int where 0 <= it <= Int(9)

data Digits { one: Digit, maybe: Digit?, list: List<Digit>, map: Map<Text, Digit>, plain: Int }

test "a type's range counts wherever that type is kept, and nowhere else" {
  map = Map.of_pairs<Text, Digit>([("open", 4)])
  expect report(Digits { one: 1, maybe: 2, list: [3], map, plain: 5 })
    == ["plain: no range is declared"]
}

const last_list: List<Int> = [5]
const last_pair = (5, 5)

data Wholes { list: List<Int>, pair: (Int, Int) } where list <= last_list, pair <= last_pair

test "a range on a whole list or tuple doesn't count for its parts, which it doesn't limit" {
  paths: List<Text> = ["list[0]", "list[1]", "pair.0", "pair.1"]
  expect report(Wholes { list: [1, 99], pair: (1, 99) })
    == paths.map(path => "{path}: no range is declared")
}
