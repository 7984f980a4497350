// How a range reaches the values inside collections, wrappers and variants.
import auctionsheet { Checked, Range }
import ./helpers { Holder, held_paths, report }

test "a range applies to each item" {
  items: List<Int> = [0, 3, 6]
  expect held_paths(items) == ["held[0]", "held[2]"]
  expect held_paths(items[1..]) == ["held[1]"]
  expect held_paths([5, 6]) == ["held[1]"]
  expect held_paths(Set.of(items)) == ["held[0]", "held[6]"]
  expect held_paths(List<Int>()) == []
}

test "a Map's values are checked, and its keys name them" {
  var by_session = Map<Text, Int>()
  by_session["open"] = 5
  by_session["close"] = 6
  expect held_paths(by_session) == ["held[close]"]
  expect held_paths(Map.of_pairs([(99, 1)])) == []
}

data Tier { level: Int, id: Int = 99, name: Text = "A" }

Tier is Checked { level as Range.between(1, 3) }

test "a Map's key has to meet the ranges that its own type declares, and no others" {
  expect held_paths(Map.of_pairs([(Tier { level: 3 }, 5)])) == []
  expect held_paths(Map.of_pairs([(Tier { level: 4 }, 6)])) == [
    `held.keys[Tier { level: 4, id: 99, name: "A" }].level`,
    `held[Tier { level: 4, id: 99, name: "A" }]`,
  ]
}

test "an optional has to be there, and in range" {
  expect held_paths<Int?>(none) == ["held"]
  expect held_paths<Int?>(5) == []
  expect held_paths<Int?>(6) == ["held"]
}

expect held_paths(Box.of(6)) == ["held"]
expect held_paths(Frozen.of(6)) == ["held"]

type Limit = off | fixed(Int) | sliding(Int, Int) | stepped(first: Int, rest: Int)

Limit is Checked { fixed as Range.at_most(3) }

test "only the case that a variant holds is checked" {
  expect held_paths(Limit.off) == ["held.off"]
  expect held_paths(Limit.sliding(5, 6)) == ["held.sliding.1"]
  expect held_paths(Limit.stepped(0, 1)) == ["held.stepped.first"]
}

type Style = call | continuous

test "a limit on a choice of names is a problem, as it is on a Bool" {
  style = each(Style.all)
  expect report(Holder { held: style }) == ["held: its range (1 to 5) is for another kind of value"]
  expect report(Loose { loose: style }) == []
  expect report(style) == []
}

type Cap = uncapped | capped(Int)
type Span = open | closed(Int, Int)

test "a range on a variant suits it if any of its cases holds a value" {
  expect held_paths(Cap.capped(5)) == []
  expect held_paths(Span.closed(1, 5)) == []
  expect report(Holder { held: Cap.uncapped })
    == ["held.uncapped: it's left out, which its range (1 to 5) doesn't allow"]
  expect report(Holder { held: Span.open })
    == ["held.open: it's left out, which its range (1 to 5) doesn't allow"]
}

type Pause = skipped | after(Int)

Pause is Checked { skipped as Range.at_most(3), after as Range.at_most(3) }

test "so is a limit that's declared on a case that holds nothing" {
  expect report(Pause.skipped) == ["skipped: its range (3 or less) is for another kind of value"]
  expect report(Pause.after(3)) == []
}

test "a case that holds nothing is left out under an outer range, whatever its own" {
  expect report(Holder { held: Pause.skipped }) == [
    "held.skipped: it's left out, which its range (1 to 5) doesn't allow",
    "held.skipped: its range (3 or less) is for another kind of value",
  ]
}

test "a value has to meet every range that covers it" {
  expect report(Holder { held: Limit.fixed(0) }) == ["held.fixed: 0 is outside its range (1 to 5)"]
  expect report(Holder { held: Limit.fixed(4) })
    == ["held.fixed: 4 is outside its range (3 or less)"]
}

test "a value that breaks two ranges is reported for each, the outer one first" {
  expect report(Holder { held: Limit.fixed(6) }) == [
    "held.fixed: 6 is outside its range (1 to 5)",
    "held.fixed: 6 is outside its range (3 or less)",
  ]
}

data Loose<T> { loose: T }

Loose<T: Checked> is Checked { loose as Range.unlimited() }

test "an unlimited range doesn't lift another, whether it's inside or outside" {
  expect held_paths(Loose { loose: 6 }) == ["held.loose"]
  expect report(Loose { loose: Holder { held: 6 } })
    == ["loose.held: 6 is outside its range (1 to 5)"]
}

test "a limit on what isn't a number is a problem, once for each limit" {
  expect held_paths(Moment.epoch()) == ["held"]
  expect held_paths('N') == ["held"]
  expect held_paths(each(true, false)) == ["held"]
  expect held_paths<Str>("North") == ["held"]
  expect held_paths<Text>("North") == ["held"]
  expect held_paths(Holder { held: Loose { loose: true } })
    == ["held.held.loose", "held.held.loose"]
}

data Capped { counts: List<Int> } where counts.size <= 3

test "a where that limits a list's size doesn't declare a range for its items" {
  expect report(Capped { counts: [1] }) == ["counts[0]: no range is declared"]
}

data Segment { most: i8?, by_day: Map<u8, List<i8>>, inner: List<Segment> }

Segment is Checked { most as Range.between(0, 5), by_day as Range.between(-2, 2) }

fn count_wrong(segment: Segment) -> Int {
  var count = if segment.most is some(most) and 0 <= most <= 5 { 0 } else { 1 }
  for _, numbers in segment.by_day { count += numbers.count(number => number < -2 or number > 2) }
  count + segment.inner.sum(inner => count_wrong(inner))
}

test "each wrong setting is reported once, however deep it is" (segment: Segment) {
  problems = auctionsheet.check(segment)
  expect problems.size == count_wrong(segment)
  expect Set.of(problems.map(problem => problem.path)).size == problems.size
}
