// Whatever a list can hold, a Set can have as its items and a Map as its keys, and a path says
// which one it means.
import auctionsheet { Band, Checked, Collar, Named, Range, TickTable }
import type_parts { Optional }
import ./helpers { report }

data Holder<T> { held: T }

Holder<T: Checked> is Checked { held as Range.between(1, 5) }

fn paths<T: Checked>(take held: T) -> List<Text> {
  auctionsheet.check(Holder { held }).map(problem => problem.path)
}

// The collection has as many problems as a list of its items, and no two have the same path.
fn expect_each_is_named<S: Checked, L: Checked>(take collection: S, take list: L) {
  named = paths(collection)
  expect Set.of(named).size == Set.of(paths(list)).size
}

data Segment { name: Text, ticks: TickTable, collar: Collar, most: Int? }
type Maybe = distinct Int?

test "a Set's items are checked as a list's are, each under its own path" (
  segments: Set<Segment>,
  tables: Set<TickTable>,
  counts: Set<Optional<Int?>>,
  names: Set<Text?>,
  wrapped: Set<Box<Maybe>>,
) {
  expect_each_is_named(segments, segments.keys())
  expect_each_is_named(tables, tables.keys())
  expect_each_is_named(counts, counts.keys())
  expect_each_is_named(names, names.keys())
  expect_each_is_named(wrapped, wrapped.keys())
}

test "each of a Map's keys gives its value a path of its own" (
  names: Set<Text?>,
  tables: Set<TickTable?>,
) {
  expect Set.of(paths(Map.of(names.keys(), name => (name, 6)))).size == names.size

  of_values =
    paths(Map.of(tables.keys(), table => (table, 6))).filter(path => path.starts_with("held["))
  expect Set.of(of_values).size == tables.size
}

test "an optional is named by its case" {
  expect paths(Set.of<Int?>([none, 3, 6])) == ["held[none]", "held[some(6)]"]
  expect paths(Map.of_pairs<Text?, Int>([(none, 6), ("none", 6)]))
    == ["held[none]", "held[some(none)]"]
}

test "a table that's an item or a key is checked" {
  table = TickTable { bands: [Band { from: 1, tick: 1 }] }
  name = `TickTable { bands: [Band { from: 1, to: none, tick: 1 }] }`
  expect report(Set.of([table])) == ["[{name}]: bands[0] doesn't start at zero"]
  expect report(Map.of_pairs([(table, true)])) == ["keys[{name}]: bands[0] doesn't start at zero"]
}

type Code = distinct Text
type Lot = distinct Int
type SmallLot = Lot where it <= 9
type Side = bid(Text?) | ask
data Noted { name: Text, memo: Text, side: Side }

Lot is Shown {
  fn text(self) -> Text { "lot {Int(self)}" }
}

Noted is Checked { skip memo }

fn expect_named_as_printed<K: Checked + Key + Copy + Named + Shown>(key: K) {
  expect paths(Map.of_pairs([(key, 6)])) == ["held[{key}]"]
}

test "a key that can be printed is named as it prints" (
  text: Text,
  lot: SmallLot,
  noted: Noted,
  pair: (Int?, List<Text>),
) {
  expect_named_as_printed(text)
  expect_named_as_printed(Box.of(text))
  expect_named_as_printed(Frozen.of(text))
  expect_named_as_printed(Code(text))
  expect_named_as_printed(Lot(lot))
  expect_named_as_printed<SmallLot>(lot)
  expect_named_as_printed(noted)
  expect_named_as_printed(noted.side)
  expect_named_as_printed(pair)
  expect_named_as_printed(90s)
}
