// The valid prices are 0, 2, 4, then 10, 15, and then 30, 40.
const patchy = TickTable {
  bands: [
    Band { from: 0, to: 6, tick: 2 },
    Band { from: 6, to: 16, tick: 5 },
    Band { from: 16, to: 19, tick: 20 },  // This one has no valid price.
    Band { from: 19, to: 21, tick: 7 },   // Nor does this.
    Band { from: 21, to: 50, tick: 10 },
  ],
}

test "the valid prices under any price are counted across bands" {
  price = each(0..60)
  expect Ranks.new(patchy).count_under(price)
    == [0, 2, 4, 10, 15, 30, 40].count(valid => valid < price)
}

test "a rank leads to its price and the rest of that band" {
  ranks = Ranks.new(patchy)
  expect ranks.run_from(0) == Run { first: 0, tick: 2, steps: 2 }
  expect ranks.run_from(2) == Run { first: 4, tick: 2, steps: 0 }
  expect ranks.run_from(3) == Run { first: 10, tick: 5, steps: 1 }
  expect ranks.run_from(5) == Run { first: 30, tick: 10, steps: 1 }
  expect ranks.run_from(each(7, Int.max_value())) is none
}

test "a band with no end stops at the largest Int" {
  top = Int.max_value()
  every_unit = Ranks.new(TickTable { bands: [Band { from: 0, tick: 1 }] })
  expect every_unit.count_under(top) == top
  expect every_unit.run_from(0)?.last() == top
  expect every_unit.run_from(top) == Run { first: top, tick: 1, steps: 0 }

  bands = [Band { from: 0, to: top - 1, tick: top }, Band { from: top - 1, tick: each(1, top) }]
  sparse = Ranks.new(TickTable { bands })
  expect sparse.run_from(1)?.last() == top
  expect sparse.run_from(each(3, top)) is none
}
