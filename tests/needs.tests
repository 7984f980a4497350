// How `check` surveys the needs that a sheet states.
import auctionsheet {
  Band, Checked, Collar, Fault, Need, Percent, Problem, Range, StatedNeed, Stretch, TickTable,
}
import ./helpers { Holder, Ladder, around, paths, report, stepped }

data Segment { ticks: TickTable = stepped, opening: Collar, closing: Collar, most_extensions: Int }

Segment is Checked {
  most_extensions as Range.between(0, 3)

  fn needs(self) -> List<StatedNeed>? {
    opening = Need { first: 1_000, last: 50_000, ticks: 2 }
    closing = Need { first: 5_000, last: 50_000, ticks: 1 }
    [
      StatedNeed { name: "opening", collar: @opening, table: @ticks, need: opening },
      StatedNeed { name: "closing", collar: @closing, table: @ticks, need: closing },
    ]
  }
}

data Venue { segments: List<Segment> }

Venue is Checked { segments as Range.at_most(100) }

test "each need is surveyed with its own collar, after the record's fields" {
  roomy = Segment { opening: around(5), closing: around(0.5), most_extensions: 2 }
  narrow = Segment {
    opening: Collar { below: 5, above: 0.9999 },
    closing: Collar { below: 0.2, above: 0.5 },
    most_extensions: 4,
  }

  expect report(Venue { segments: [roomy] }) == []
  expect report(Venue { segments: [roomy, narrow] }) == [
    "segments[1].most_extensions: 4 is outside its range (0 to 3)",
    "segments[1].opening.above: too little room at references 1000 to 1000 (ticks needed: 2, least percentage: 1)",
    "segments[1].opening.above: too little room at references 10000 to 10000 (ticks needed: 2, least percentage: 1)",
    "segments[1].closing.below: too little room at references 10050 to 24950 (ticks needed: 1, least percentage: 0.4976)",
  ]
}

data Penny { ladder: Ladder, collar: Collar }

Penny is Checked {
  collar as Range.at_most(100)

  fn needs(self) -> List<StatedNeed>? {
    need = Need { first: 0, last: 9, ticks: 1 }
    [StatedNeed { name: "penny", collar: @collar, table: @ladder.as_table(), need }]
  }
}

fn penny(first_tick: Int) -> Penny {
  var ladder = Ladder.of(stepped.bands)
  ladder.rows[0].step = first_tick
  Penny { ladder, collar: around(100) }
}

test "a need may use a table of the venue's own design, and below comes before above" {
  expect report(penny(1)) == [
    "penny.below: too little room at references 0 to 0 (ticks needed: 1, least percentage: none)",
    "penny.above: too little room at references 0 to 0 (ticks needed: 1, least percentage: none)",
  ]
}

test "a refusal is one problem, even if a field has the same fault" {
  expect report(penny(0)) == [
    "ladder: bands[0] has a tick that isn't positive",
    "penny: the tick table isn't well formed: bands[0] has a tick that isn't positive",
  ]
}

// This states whatever it's told to, and has nothing else to check.
data Stating { stated: List<StatedNeed> }

Stating is Checked {
  skip stated

  fn needs(self) -> List<StatedNeed>? { @stated }
}

// This lacks room only below, and only at 1,005.
const tight = StatedNeed {
  name: "tight",
  collar: Collar { below: 0.4975, above: 5 },
  table: stepped,
  need: Need { first: 500, last: 2_000, ticks: 1 },
}

const one_tight = Stating { stated: [tight] }

test "a problem carries its numbers" {
  fault = Fault.too_little_room(Stretch { first: 1_005, last: 1_005 }, 1, Percent(0.4976))
  expect auctionsheet.check(one_tight) == [Problem { path: "tight.below", fault }]
}

test "a need that's refused doesn't stop the later ones, even if they share its name" {
  stated = [
    StatedNeed { ..tight, table: TickTable { bands: [Band { from: 1, tick: 0 }] } },
    StatedNeed { ..tight, collar: around(-1) },
    StatedNeed { ..tight, need: Need { first: 10, last: 9, ticks: 1 } },
    StatedNeed { ..tight, need: Need { first: 500, last: Int.max_value(), ticks: 1 } },
    tight,
  ]

  expect report(Stating { stated }) == [
    "tight: the tick table isn't well formed: bands[0] doesn't start at zero, and bands[0] has a tick that isn't positive",
    "tight: a collar's percentage can't be negative",
    "tight: the need's span is negative or backwards, or its count is under 1",
    "tight: the top of the collar is too large for an Int",
    "tight.below: too little room at references 1005 to 1005 (ticks needed: 1, least percentage: 0.4976)",
  ]
}

test "a need's name goes into a path as it is, even if it's empty or starts with a dot" {
  sheet = Stating { stated: [StatedNeed { ..tight, name: "" }, StatedNeed { ..tight, name: ".a" }] }
  expect paths(sheet) == ["below", ".a.below"]
  expect paths([sheet]) == ["[0]..below", "[0]..a.below"]
}

type Session = closed | open(Stating)
type Distinct = distinct Stating
type Refined = Stating where it.stated.size < 5

test "a need is surveyed once, whatever holds its record, and no range applies to it" {
  expect paths(Holder { held: some(one_tight) }) == ["held.tight.below"]
  expect paths(Holder { held: Box.of(one_tight) }) == ["held.tight.below"]
  expect paths(Holder { held: Frozen.of(one_tight) }) == ["held.tight.below"]
  expect paths(Holder { held: Distinct(one_tight) }) == ["held.tight.below"]
  expect paths(Holder<Refined> { held: one_tight }) == ["held.tight.below"]
  expect paths(Holder { held: (1, one_tight) }) == ["held.1.tight.below"]
  expect paths(Holder { held: [one_tight] }) == ["held[0].tight.below"]
  expect paths(Holder { held: Session.open(one_tight) }) == ["held.open.tight.below"]
  expect paths(Holder { held: Map.of_pairs([("a", one_tight)]) }) == ["held[a].tight.below"]
}

type Stricter = Stating where it.stated.size < 4
type Tabled = Stating where it.stated.size < 3

Stricter is Checked {
  fn needs(self) -> List<StatedNeed>? { [StatedNeed { ..tight, name: "extra" }] }
}

Tabled is Checked {
  fn tick_table(self) -> TickTable? { stepped }
}

test "a refined type with a line of its own keeps the needs of the type that it refines" {
  expect paths(Holder<Stricter> { held: one_tight }) == ["held.tight.below", "held.extra.below"]
  expect paths(Holder<Tabled> { held: one_tight }) == ["held.tight.below"]
}

type Phase = opening | closing

Phase is Checked {
  fn needs(self) -> List<StatedNeed>? {
    if self is :opening { [tight] } else { [] }
  }
}

data Phases { set: Set<Phase>, map: Map<Phase, Bool> }

test "a variant may state needs, even in a Set or as a Map's key" {
  phases = Phases { set: Set.of(Phase.all), map: Map.of(Phase.all, phase => (phase, true)) }
  expect paths(phases) == ["set[opening].tight.below", "map.keys[opening].tight.below"]
}

// A table of its own design, which works its need out from its fields.
data Tree { tick: Int, children: List<Tree> = [], level: Int = 1 }

fn Tree.as_table(self) -> TickTable { TickTable { bands: [Band { from: 0, tick: @tick }] } }

Tree is Checked {
  tick as Range.unlimited()
  level as Range.at_most(3)

  fn tick_table(self) -> TickTable? { @as_table() }

  fn needs(self) -> List<StatedNeed>? {
    need = Need { first: 100 * @level, last: 1_000, ticks: 1 }
    [StatedNeed { name: "room", collar: around(1), table: @as_table(), need }]
  }
}

test "a record's needs come after all that's inside it, and before what follows it" {
  children: List<Tree> = [Tree { tick: 0 }, Tree { tick: 1, level: 4 }]
  expect paths(Tree { tick: 50, children, level: 4 })
    == ["children[0]", "children[0].room", "children[1].level", "level", "room.below", "room.above"]
}

type Nest = leaf(Stating) | inner(Nest)

test "a need is surveyed a thousand levels down" {
  var nest = Nest.leaf(one_tight)
  for _ in 0..1_000 { nest = :inner(nest) }
  expect paths(nest) == ["{"inner.".repeat(1_000)}leaf.tight.below"]
}

data Unstated { ticks: TickTable, collar: Collar }

Unstated is Checked { collar as Range.at_most(20) }

test "a collar that no need names isn't surveyed" {
  expect report(Unstated { ticks: stepped, collar: around(0) }) == []
}

data Kept { needs: List<Need>, skipped: Stating }

Kept is Checked {
  needs as Range.at_most(100)
  skip skipped
}

test "a Need in a field is just a field, and a skipped field's needs aren't surveyed" {
  kept = Kept { needs: [Need { first: 0, last: 101, ticks: 1 }], skipped: one_tight }
  expect report(kept) == ["needs[0].last: 101 is outside its range (100 or less)"]
}
