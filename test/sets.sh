#!/bin/sh
# Keeps segments in a Set, from a venue's own project, where less can be printed than in this one.
. test/venue_project.sh

cat >src/main.stet <<'END'
import venue/auctionsheet { Band, Checked, Collar, Named, Range, StatedNeed, TickTable }

data Segment { name: Text, ticks: TickTable, collar: Collar }

Segment is Checked { ticks as Range.at_most(5), collar as Range.at_most(20) }

data Settings { segments: Set<Segment> }

// These are what README.md says to write for an item that can't be printed.
data Code { bytes: List<u8> }
data Wanted { need: StatedNeed }
data Others<T: Key> { by_table: Map<TickTable, Set<Code>>, wanted: Set<Wanted>, items: Set<T> }

Wanted is Shown {
  fn text(self) -> Text { @need.name }
}

Others<T: Checked + Key + Named> is Checked { items as Range.at_most(5) }

fn review(segments: [Segment]) {
  problems = auctionsheet.check(Settings { segments: Set.of(segments) })
  Console.print("problems: {problems.size}")
  for problem in problems { Console.print("{problem}") }
}

data Level { count: Int, inner: Map<Text, Level> }

// Each count is a problem. This would take some 20 s if each Map rewrote every path that's under it.
fn review_nested_maps() {
  var level = Level { count: 1, inner: Map() }
  for _ in 1..4_000 {
    var inner = Map<Text, Level>()
    inner["a"] = level
    level = Level { count: 1, inner }
  }

  start = Clock.monotonic()
  problems = auctionsheet.check(level)
  took = Clock.monotonic() - start
  Console.print("problems: {problems.size}, {if took < 4s { "in time" } else { "in {took}" }}")
}

fn main() {
  ticks = TickTable { bands: [Band { from: 0, tick: 1 }] }
  sound = Segment { name: "main", ticks, collar: Collar { below: 5, above: 5 } }
  review([sound])
  review([sound, Segment { name: "small", ticks, collar: Collar { below: 5, above: 25 } }])

  // This would take hours if each tick's path had a copy of its segment's name.
  bands = List.filled_by(1_000_000, at => Band { from: at, to: at + 1, tick: 1 })
  review([Segment { ..sound, ticks: TickTable { bands } }])

  others = Others { by_table: Map.of_pairs([(ticks, Set<Code>())]), wanted: Set(), items: Set.of<Int?>([6]) }
  for problem in auctionsheet.check(others) { Console.print("{problem}") }
  review_nested_maps()
}
END
expect_output <<'END'
problems: 0
problems: 1
segments[Segment { name: "small", ticks: TickTable { bands: [Band { from: 0, to: none, tick: 1 }] }, collar: Collar { below: 5.0000, above: 25.0000 } }].collar.above: 25 is outside its range (20 or less)
problems: 0
items[some(6)]: 6 is outside its range (5 or less)
problems: 4000, in time
END
