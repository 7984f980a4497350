// A setting is left out when it's an absent optional, or a case that holds nothing or only empty
// things, in a variant that has a case with values.
import auctionsheet { Band, Checked, Collar, Percent, Problem, Range, TickTable }
import type_parts { Optional }
import ./helpers { Ladder, Row, high, low, report }

data Extensions { most_extensions: Int? }

Extensions is Checked { most_extensions as Range.between(0, 3) }

const dropped = Extensions { most_extensions: none }

test "a sheet that drops a limit doesn't pass" {
  expect report(dropped)
    == ["most_extensions: it's left out, which its range (0 to 3) doesn't allow"]
  expect report(Extensions { most_extensions: each(0, 3) }) == []
}

test "the fault carries the range" {
  expect auctionsheet.check(dropped)
    == [Problem { path: "most_extensions", fault: :left_out(Range.between(0, 3)) }]
}

type Cap = uncapped | capped(Int)

data Limited<T> { limit: T }

Limited<T: Checked> is Checked { limit as Range.at_most(3) }

test "nor does one that picks a case which holds nothing" {
  expect report(Limited { limit: Cap.uncapped })
    == ["limit.uncapped: it's left out, which its range (3 or less) doesn't allow"]
}

type Style = call | continuous
type Maybe = distinct Int?

test "it makes no difference what's left out, or what it's wrapped in" {
  left_out: List<Text> = ["limit: it's left out, which its range (3 or less) doesn't allow"]
  expect report(Limited<Text?> { limit: none }) == left_out
  expect report(Limited<Style?> { limit: none }) == left_out
  expect report(Limited<Cap?> { limit: none }) == left_out
  expect report(Limited<TickTable?> { limit: none }) == left_out
  expect report(Limited<Band?> { limit: none }) == left_out
  expect report(Limited<List<Int>?> { limit: none }) == left_out
  expect report(Limited<Count?> { limit: none }) == left_out
  expect report(Limited { limit: Maybe(none) }) == left_out
  expect report(Limited { limit: Box.of<Int?>(none) }) == left_out
  expect report(Limited { limit: Frozen.of<Int?>(none) }) == left_out
  expect report(Limited<Optional<Int?>> { limit: some(none) }) == left_out
}

test "an empty Set or Map isn't left out" {
  expect report(Limited { limit: Set<Cap>() }) == []
  expect report(Limited { limit: Map<Text, Int?>() }) == []
}

test "a Map's key may be left out, unless its own type declares a range" {
  expect report(Limited { limit: Map.of_pairs([(Cap.uncapped, 3)]) }) == []
  expect report(Limited { limit: Map.of_pairs([(dropped, 3)]) }) == [
    "limit.keys[{dropped}].most_extensions: it's left out, which its range (0 to 3) doesn't allow",
  ]
}

data Collared { collar: Collar? }

Collared is Checked { collar as Range.between(Percent(0.5), Percent(20)) }

test "a collar that's left out is one problem, and not one for each side" {
  expect report(Collared { collar: none })
    == ["collar: it's left out, which its range (0.5 to 20) doesn't allow"]
}

data Pauses { lengths: List<Duration?> }

Pauses is Checked { lengths as Range.at_least(30s) }

test "an item that's left out is reported in its turn, and an empty list isn't left out" {
  expect report(Pauses { lengths: [1m, none, 10s] }) == [
    "lengths[1]: it's left out, which its range (30s or more) doesn't allow",
    "lengths[2]: 10s is outside its range (30s or more)",
  ]

  expect report(Pauses { lengths: [] }) == []
}

data Outer { inner: Extensions }

Outer is Checked { inner as Range.at_most(9) }

test "it's reported for each range that covers it, the outer one first" {
  expect report(Outer { inner: dropped }) == [
    "inner.most_extensions: it's left out, which its range (9 or less) doesn't allow",
    "inner.most_extensions: it's left out, which its range (0 to 3) doesn't allow",
  ]
}

data Bare { bands: List<Band> }

Bare is Checked { bands as Range.between(0, 1_000) }

data StrictLadder { rows: List<Row> }

StrictLadder is Checked {
  rows as Range.at_least(0)

  fn tick_table(self) -> TickTable? { Ladder { rows: @rows }.as_table() }
}

test "a Band's open end isn't left out, but that of a venue's own row is" {
  expect report(Bare { bands: [low, high] }) == []
  expect report(StrictLadder { rows: Ladder.of([low, high]).rows })
    == ["rows[1].end: it's left out, which its range (0 or more) doesn't allow"]
}

test "a venue's own row may have an open end if its range allows that" {
  expect report(Ladder.of([low, high])) == []
}

type OwnCap = uncapped | capped(Int)

OwnCap is Checked { capped as Range.at_most(3) }

data Uncovered { limit: OwnCap, extensions: Extensions?, count: Count? }
type Count = Int where 0 <= it <= 9

test "a range on another case, inside an absent record or in a where doesn't cover it" {
  expect report(Uncovered { limit: :uncapped, extensions: none, count: none }) == []
}

data Waivable<T> { most_extensions: T }

Waivable<T: Checked> is Checked { most_extensions as Range.between(0, 3).or_left_out() }

test "a range may allow it, and still limits a value that's there" {
  expect report(Waivable<Int?> { most_extensions: each<Int?>(none, 0, 3) }) == []
  expect report(Waivable<Int?> { most_extensions: 4 })
    == ["most_extensions: 4 is outside its range (0 to 3, or left out)"]

  expect report(Waivable { most_extensions: Cap.uncapped }) == []
  expect report(Waivable { most_extensions: Cap.capped(4) })
    == ["most_extensions.capped: 4 is outside its range (0 to 3, or left out)"]
}

data Lenient { inner: Extensions }

Lenient is Checked { inner as Range.at_most(9).or_left_out() }

test "that excuses nothing from another range, whether it's inside or outside" {
  expect report(Lenient { inner: dropped })
    == ["inner.most_extensions: it's left out, which its range (0 to 3) doesn't allow"]
  expect report(Limited { limit: Waivable<Int?> { most_extensions: none } })
    == ["limit.most_extensions: it's left out, which its range (3 or less) doesn't allow"]
}

type Pause = skipped | after(Int)

Pause is Checked { skipped as Range.at_most(3).or_left_out() }

test "a limit that allows it is still of the wrong kind for a name" {
  expect report(Waivable { most_extensions: Style.call })
    == ["most_extensions: its range (0 to 3, or left out) is for another kind of value"]
  expect report(Pause.skipped)
    == ["skipped: its range (3 or less, or left out) is for another kind of value"]
}

data Sparse { id: Int?, note: Text?, extensions: Extensions? }

Sparse is Checked { id as Range.unlimited() }

data Noted { note: Text? }

Noted is Checked { note as Range.unlimited().or_left_out() }

test "an unlimited range allows it already" {
  expect report(Sparse { id: none, note: none, extensions: none }) == []
  expect report(Noted { note: each<Text?>(none, "North") }) == []
}

type Extending = freely | up_to(times: Int?, each_time: Box<Cap?>)

// This is nested more deeply than the prover follows, so every combination is tried here.
test "a sheet passes only with all of its limits, however they're nested" {
  times = each<Int?>(none, 3, 4)
  each_time = each<Cap?>(none, :uncapped, :capped(3), :capped(4))
  extending = each<Extending?>(none, :freely, :up_to(times, Box.of(each_time)))
  is_limited = extending is some(:up_to(_, _)) and times == 3 and each_time is some(:capped(3))
  expect report(Limited { limit: [extending] }).is_empty() == is_limited
}

// The rest of these are about a case that holds only empty things.
data Blank {}

type Allowance = capped(Int) | waived(reasons: List<Text>) | lifted(Blank) | stepped(List<Int>)

data Strict<T> { cap: T }
data Relaxed<T> { cap: T }

Strict<T: Checked> is Checked { cap as Range.between(0, 3) }
Relaxed<T: Checked> is Checked { cap as Range.between(0, 3).or_left_out() }

fn refusal_at(path: Str) -> Text {
  "{path}: it's left out, which its range (0 to 3) doesn't allow"
}

test "a case that holds something empty doesn't switch a limit off" {
  expect report(Strict { cap: Allowance.waived([]) })
    == ["cap.waived: it's left out, which its range (0 to 3) doesn't allow"]
  expect report(Strict { cap: Allowance.lifted(Blank {}) }) == [refusal_at("cap.lifted")]
  expect report(Strict { cap: Allowance.stepped([]) }) == [refusal_at("cap.stepped")]
}

test "an empty case passes if the range allows leaving it out" {
  expect report(Relaxed { cap: each(Allowance.waived([]), Allowance.lifted(Blank {})) }) == []
}

test "a case that holds a count passes either way" {
  cap = each(Allowance.capped(2), Allowance.stepped([1, 2]))
  expect report(Strict { cap }) == []
  expect report(Relaxed { cap }) == []
}

data AroundStrict { inner: Strict<Allowance> }

AroundStrict is Checked { inner as Range.at_most(9) }

test "an empty case is reported for each range that covers it, the outer one first" {
  expect report(AroundStrict { inner: Strict { cap: :waived([]) } }) == [
    "inner.cap.waived: it's left out, which its range (9 or less) doesn't allow",
    "inner.cap.waived: it's left out, which its range (0 to 3) doesn't allow",
  ]
}

type OwnAllowance = capped(Int) | stepped(List<Int>)

OwnAllowance is Checked { stepped as Range.between(0, 3) }

test "an empty list isn't left out under its own case's range, or outside a case" {
  expect report(OwnAllowance.stepped([])) == []
  expect report(Strict { cap: List<Int>() }) == []
}

data Steps { early: List<i8>, late: (Set<i8>, Blank) }
type Levels = distinct List<i8>
type Holding<T> = off | on(T)
type Pair = off | on(List<Int>, Int?)

fn holding<T: Checked>(take value: T) -> List<Text> {
  report(Strict<Holding<T>> { cap: :on(value) })
}

test "a case is left out once, however deep the empty things are" {
  once: List<Text> = [refusal_at("cap.on")]
  expect holding(Steps { early: [], late: (Set(), Blank {}) }) == once
  expect holding(Box.of(Levels([]))) == once
  expect holding<List<Int>?>(List<Int>()) == once
  expect holding<List<List<Int>>>([[], []]) == once
}

data Memo { words: Text }

Memo is Checked { skip words }

test "one other thing is enough, even if it's a Map's key or a skipped field" {
  expect holding(Memo { words: "agreed" }) == []
  expect holding(Steps { early: [], late: (Set.of<i8>([1]), Blank {}) }) == []
  expect holding<List<List<Int>>>([[], [1]]) == []
  expect holding(Map.of_pairs<Text, List<Int>>([("open", [])])) == []
  expect report(Strict { cap: Pair.on([], 1) }) == []
}

test "what's left out inside a case is reported just at its own path" {
  expect report(Strict { cap: Pair.on([], none) }) == [refusal_at("cap.on.1")]
  expect holding(Allowance.waived([])) == [refusal_at("cap.on.waived")]
}

test "a table with no bands is still a bad table" {
  both: List<Text> = [refusal_at("cap.on"), "cap.on: the table has no bands"]
  expect holding(List<Band>()) == both
  expect holding(TickTable { bands: [] }) == both
}

type Rich =
  | nested(List<List<i8>>)
  | keyed(Map<u8, i8>)
  | records(Set<(Blank, List<i8>)>, [Steps; 2])
  | wrapped(boxed: Box<Steps>, frozen: Frozen<Levels>)
  | optional(List<i8>?)
  | no_room([i8; 0])
  | inner(List<Rich>)

data Barred { cap: Rich }

Barred is Checked { cap as Range.at_least(1_000) }

// No i8 is in this range, so a case could only pass by dodging it.
test "no case gets past a range that none of its values can meet" (cap: Rich) {
  expect not report(Barred { cap }).is_empty()
}
