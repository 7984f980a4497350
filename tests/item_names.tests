// How a path names a Set's item or a Map's key. Only a type that can be named may be one.
import auctionsheet { Band, Checked, Collar, Named, Need, Range, StatedNeed, TickTable }
import type_parts { Optional }
import ./helpers { held_paths, high, low, report }

// The collection has as many problems as a list of its items, and no two have the same path.
fn expect_each_is_named<S: Checked, L: Checked>(take collection: S, take list: L) {
  named = held_paths(collection)
  expect Set.of(named).size == Set.of(held_paths(list)).size
}

data Segment { name: Text, ticks: TickTable, collar: Collar, most: Int? }
type Maybe = distinct Int?

test "a Set's items are checked as a list's are, each under its own path" (
  segments: Set<Segment>,
  tables: Set<TickTable>,
  counts: Set<Optional<Int?>>,
  names: Set<Text?>,
  wrapped: Set<Box<Maybe>>,
) {
  expect_each_is_named(segments, segments.keys())
  expect_each_is_named(tables, tables.keys())
  expect_each_is_named(counts, counts.keys())
  expect_each_is_named(names, names.keys())
  expect_each_is_named(wrapped, wrapped.keys())
}

test "each of a Map's keys gives its value a path of its own" (
  names: Set<Text?>,
  tables: Set<TickTable?>,
) {
  expect Set.of(held_paths(Map.of(names.keys(), name => (name, 6)))).size == names.size

  of_values =
    held_paths(Map.of(tables.keys(), table => (table, 6))).filter(path => path.starts_with("held["))
  expect Set.of(of_values).size == tables.size
}

test "an optional is named by its case" {
  expect held_paths(Set.of<Int?>([none, 3, 6])) == ["held[none]", "held[some(6)]"]
  expect held_paths(Map.of_pairs<Text?, Int>([(none, 6), ("none", 6)]))
    == ["held[none]", "held[some(none)]"]
}

test "a table that's an item or a key is checked" {
  table = TickTable { bands: [Band { from: 1, tick: 1 }] }
  name = `TickTable { bands: [Band { from: 1, to: none, tick: 1 }] }`
  expect report(Set.of([table])) == ["[{name}]: bands[0] doesn't start at zero"]
  expect report(Map.of_pairs([(table, true)])) == ["keys[{name}]: bands[0] doesn't start at zero"]
}

type Code = distinct Text
type Lot = distinct Int
type SmallLot = Lot where it <= 9
type Side = bid(Text?) | ask
data Noted { name: Text, memo: Text, side: Side }

Lot is Shown {
  fn text(self) -> Text { "lot {Int(self)}" }
}

Noted is Checked { skip memo }

fn expect_named_as_printed<K: Checked + Key + Copy + Named + Shown>(key: K) {
  expect held_paths(Map.of_pairs([(key, 6)])) == ["held[{key}]"]
}

test "a key that can be printed is named as it prints" (
  text: Text,
  lot: SmallLot,
  noted: Noted,
  pair: (Int?, List<Text>),
) {
  expect_named_as_printed(text)
  expect_named_as_printed(Box.of(text))
  expect_named_as_printed(Frozen.of(text))
  expect_named_as_printed(Code(text))
  expect_named_as_printed(Lot(lot))
  expect_named_as_printed<SmallLot>(lot)
  expect_named_as_printed(noted)
  expect_named_as_printed(noted.side)
  expect_named_as_printed(pair)
  expect_named_as_printed(90s)
}

data Market { name: Text, ticks: TickTable, collar: Collar }
data Venue { segments: Set<Market> }

Market is Shown {
  fn text(self) -> Text { @name }
}

Market is Checked {
  collar as Range.at_most(20)

  fn needs(self) -> List<StatedNeed>? {
    need = Need { first: 100, last: 1_000, ticks: 1 }
    [StatedNeed { name: "auction", collar: @collar, table: @ticks, need }]
  }
}

test "an item with a line for Shown is named by it, in the paths of its fields and its needs" {
  ticks = TickTable { bands: [low, high] }
  segments = Set.of([
    Market { name: "main", ticks, collar: Collar { below: 5, above: 5 } },
    Market { name: "small", ticks, collar: Collar { below: 4, above: 25 } },
  ])

  expect report(Venue { segments }) == [
    "segments[small].collar.above: 25 is outside its range (20 or less)",
    "segments[small].auction.below: too little room at references 105 to 120 (ticks needed: 1, least percentage: 4.762)",
  ]
}

data Tier { level: Int }
data Limits<T> { limits: T }

Tier is Checked { level as Range.between(1, 3) }
Limits<T: Checked> is Checked { limits as Range.between(0, 3) }

test "a path names each key on the way through nested Maps" {
  by_tier = Map.of_pairs<Tier, List<Int>>([(Tier { level: 4 }, [3, 4])])
  limits = Map.of_pairs<Text, Map<Tier, List<Int>>>([("open", by_tier)])
  expect report(Limits { limits }) == [
    `limits[open].keys[Tier { level: 4 }].level: 4 is outside its range (1 to 3)`,
    `limits[open][Tier { level: 4 }][1]: 4 is outside its range (0 to 3)`,
  ]
}

test "a key goes into a path as it is, even if it's empty or has a bracket or a line break" {
  limits = Map.of_pairs<Text, Int>([("", 4), ("a]", 5), ("a\nb", 6)])
  expect report(Limits { limits }) == [
    "limits[]: 4 is outside its range (0 to 3)",
    "limits[a]]: 5 is outside its range (0 to 3)",
    "limits[a\nb]: 6 is outside its range (0 to 3)",
  ]
}
