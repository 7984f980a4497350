fn faults_of(bands: List<Band>) -> List<TableFault> { TickTable { bands }.faults() }

test "a table passes whether or not its last band ends" {
  last = Band { from: 100, to: each(none, some(101)), tick: 5 }
  expect faults_of([Band { from: 0, to: 100, tick: 1 }, last]) == []
}

expect faults_of([]) == [:no_bands]

test "a table has to start at zero" {
  expect faults_of([Band { from: each(-1, 1), tick: 1 }]) == [:not_from_zero]
}

test "a band has to end above its start" {
  expect faults_of([Band { from: 0, to: each(0, -1), tick: 1 }]) == [:not_rising(0)]
}

test "a tick has to be positive" {
  expect faults_of([Band { from: 0, tick: each(0, -5) }]) == [:tick_not_positive(0)]
}

test "a band has to start just where the one before it ends" {
  first = Band { from: 0, to: 100, tick: 1 }
  expect faults_of([first, Band { from: 101, tick: 1 }]) == [:gap(1)]
  expect faults_of([first, Band { from: 99, tick: 1 }]) == [:overlap(1)]
  expect faults_of([first, first]) == [:overlap(1)]
}

test "only the last band may go on for ever" {
  expect faults_of([Band { from: 0, tick: 1 }, Band { from: 100, tick: 5 }]) == [:overlap(1)]
}

test "an unsorted table has all of its faults listed" {
  faults = faults_of([
    Band { from: 100, to: 200, tick: 0 },
    Band { from: 0, to: 100, tick: 1 },
    Band { from: 200, to: 200, tick: 5 },
  ])

  expect faults.map(fault => "{fault}") == [
    "bands[0] doesn't start at zero",
    "bands[0] has a tick that isn't positive",
    "bands[1] starts before the previous band has ended",
    "there's a gap before bands[2]",
    "bands[2] doesn't end above its start",
  ]
}

type Edge = Int where -1 <= it <= 3

test "a table is said to have just the faults that it has" (rows: List<(Edge, Edge?, Edge)>) {
  bands = rows.map(((from, to, tick)) => Band { from, to, tick })
  var expected = List<TableFault>()
  if bands.is_empty() { expected.push(:no_bands) }
  for at, band in bands {
    due_at = if at == 0 { 0 } else { bands[at - 1].to else Int.max_value() }
    if band.from != due_at {
      expected.push(
        if at == 0 { :not_from_zero } else if band.from > due_at { :gap(at) } else { :overlap(at) }
      )
    }

    if (band.to else Int.max_value()) <= band.from { expected.push(:not_rising(at)) }
    if band.tick < 1 { expected.push(:tick_not_positive(at)) }
  }

  expect faults_of(bands) == expected
}

const uneven = TickTable {
  bands: [
    Band { from: 0, to: 102, tick: 2 },
    Band { from: 102, to: 111, tick: 5 },
    Band { from: 111, to: 119, tick: 20 },  // This one has no valid price.
    Band { from: 119, to: 200, tick: 10 },
  ],
}

test "each end is rounded by the tick of its own band" {
  expect uneven.round_inward(95, 109) == Prices { lower: 96, upper: 105 }
}

test "an end that's on a tick stays where it is" {
  expect uneven.round_inward(96, 130) == Prices { lower: 96, upper: 130 }
  expect uneven.round_inward(105, 105) == Prices { lower: 105, upper: 105 }
}

test "rounding carries on into other bands until it meets a valid price" {
  expect uneven.round_inward(101, 119) == Prices { lower: 105, upper: 110 }
  expect uneven.round_inward(111, 125) == Prices { lower: 120, upper: 120 }
}

test "no price outside the table is valid" {
  expect uneven.round_inward(-7, 500) == Prices { lower: 0, upper: 190 }
  expect uneven.round_inward(191, 500) is none
}

test "there are no prices between two ticks" {
  expect uneven.round_inward(101, 104) is none
  expect uneven.round_inward(111, 119) is none
}

test "the next tick may lie beyond the largest Int" {
  ticks = TickTable { bands: [Band { from: 0, tick: 1000 }] }
  expect ticks.round_inward(Int.max_value() - 1, Int.max_value()) is none
}
