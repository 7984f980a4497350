// A case whose values hold nothing to check is left out, as a case that holds nothing is.
import auctionsheet { Band, Checked, Range, TickTable }
import ./helpers { report }

data Blank {}

type Cap = capped(Int) | waived(reasons: List<Text>) | lifted(Blank) | stepped(List<Int>)

data Strict<T> { cap: T }
data Waivable<T> { cap: T }

Strict<T: Checked> is Checked { cap as Range.between(0, 3) }
Waivable<T: Checked> is Checked { cap as Range.between(0, 3).or_left_out() }

fn left_out(path: Str) -> Text {
  "{path}: it's left out, which its range (0 to 3) doesn't allow"
}

test "a case that holds something empty doesn't switch a limit off" {
  expect report(Strict { cap: Cap.waived([]) })
    == ["cap.waived: it's left out, which its range (0 to 3) doesn't allow"]
  expect report(Strict { cap: Cap.lifted(Blank {}) }) == [left_out("cap.lifted")]
  expect report(Strict { cap: Cap.stepped([]) }) == [left_out("cap.stepped")]
}

test "it passes if the range allows leaving it out" {
  expect report(Waivable { cap: each(Cap.waived([]), Cap.lifted(Blank {})) }) == []
}

test "a case that holds a count passes either way" {
  cap = each(Cap.capped(2), Cap.stepped([1, 2]))
  expect report(Strict { cap }) == []
  expect report(Waivable { cap }) == []
}

data Outer { inner: Strict<Cap> }

Outer is Checked { inner as Range.at_most(9) }

test "an empty case is reported for each range that covers it, the outer one first" {
  expect report(Outer { inner: Strict { cap: :waived([]) } }) == [
    "inner.cap.waived: it's left out, which its range (9 or less) doesn't allow",
    "inner.cap.waived: it's left out, which its range (0 to 3) doesn't allow",
  ]
}

type OwnCap = capped(Int) | stepped(List<Int>)

OwnCap is Checked { stepped as Range.between(0, 3) }

test "an empty list isn't left out under its own case's range, or outside a case" {
  expect report(OwnCap.stepped([])) == []
  expect report(Strict { cap: List<Int>() }) == []
}

data Steps { early: List<i8>, late: (Set<i8>, Blank) }
type Levels = distinct List<i8>
type Holding<T> = off | on(T)
type Pair = off | on(List<Int>, Int?)

fn holding<T: Checked>(take value: T) -> List<Text> {
  report(Strict<Holding<T>> { cap: :on(value) })
}

test "it's left out once, however deep the empty things are" {
  once: List<Text> = [left_out("cap.on")]
  expect holding(Steps { early: [], late: (Set(), Blank {}) }) == once
  expect holding(Box.of(Levels([]))) == once
  expect holding<List<Int>?>(List<Int>()) == once
  expect holding<List<List<Int>>>([[], []]) == once
}

data Memo { words: Text }

Memo is Checked { skip words }

test "one other thing is enough, even if it's a Map's key or a skipped field" {
  expect holding(Memo { words: "agreed" }) == []
  expect holding(Steps { early: [], late: (Set.of<i8>([1]), Blank {}) }) == []
  expect holding<List<List<Int>>>([[], [1]]) == []
  expect holding(Map.of_pairs<Text, List<Int>>([("open", [])])) == []
  expect report(Strict { cap: Pair.on([], 1) }) == []
}

test "what's left out inside a case is reported just at its own path" {
  expect report(Strict { cap: Pair.on([], none) }) == [left_out("cap.on.1")]
  expect holding(Cap.waived([])) == [left_out("cap.on.waived")]
}

test "a table with no bands is still a bad table" {
  both: List<Text> = [left_out("cap.on"), "cap.on: the table has no bands"]
  expect holding(List<Band>()) == both
  expect holding(TickTable { bands: [] }) == both
}

type Rich =
  | nested(List<List<i8>>)
  | keyed(Map<u8, i8>)
  | records(Set<(Blank, List<i8>)>, [Steps; 2])
  | wrapped(boxed: Box<Steps>, frozen: Frozen<Levels>)
  | optional(List<i8>?)
  | no_room([i8; 0])
  | inner(List<Rich>)

data Barred { cap: Rich }

Barred is Checked { cap as Range.at_least(1_000) }

// No i8 is in this range, so a case could only pass by dodging it.
test "no case gets past a range that none of its values can meet" (cap: Rich) {
  expect not report(Barred { cap }).is_empty()
}
