// Why room comes down to whether a collar reaches one price, which is the reference's target.

part of collar

// The number of valid prices on this side of the reference, up to this far from it.
spec fn prices_within(table: TickTable, side: Side, reference: Int, distance: Int) -> Int {
  match side {
    :below => rank_of(table, reference) - rank_of(table, reference - distance)
    :above => {
      rank_of(table, min(reference + distance, Int.max_value()) + 1) - rank_of(table, reference + 1)
    }
  }
}

proof fn room_by_ranks(table: TickTable, side: Side, reach: Int, reference: Int, end: Int) {
  require reach >= 0, reference >= 0

  spec low = if side is :below { reference - reach / 1_000_000 } else { reference + 1 }
  spec high = if side is :below { reference } else { reference + reach / 1_000_000 + 1 }

  claim room_under(table, side, reach, reference, end)
    == rank_of(table, min(end, high)) - rank_of(table, min(end, low))

  if end > 0 { room_by_ranks(table, side, reach, reference, end - 1) }
}

proof fn room_is_within_reach(
  table: TickTable,
  need: Need,
  side: Side,
  units: Int,
  reference: Int,
) {
  require units >= 0, 0 <= reference <= Int.max_value()
  claim need.has_room(table, side, units, reference)
    == (prices_within(table, side, reference, reference * units / 1_000_000) >= need.ticks)

  room_by_ranks(table, side, reference * units, reference, Int.max_value() + 1)
}

proof fn further_holds_more(table: TickTable, side: Side, reference: Int, near: Int, far: Int) {
  require near <= far
  claim prices_within(table, side, reference, near) <= prices_within(table, side, reference, far)
}

// The needed count of ticks is first met at this distance from the reference.
spec fn Need.has_target(self, table: TickTable, side: Side, reference: Int, distance: Int) -> Bool {
  prices_within(table, side, reference, distance - 1)
    < @ticks
    <= prices_within(table, side, reference, distance)
}

spec fn Need.has_no_target(self, table: TickTable, side: Side, reference: Int) -> Bool {
  match side {
    :below => rank_of(table, reference) < @ticks
    :above => rank_of(table, Int.max_value() + 1) - rank_of(table, reference + 1) < @ticks
  }
}

proof fn room_is_reaching_the_target(
  table: TickTable,
  need: Need,
  side: Side,
  units: Int,
  reference: Int,
  distance: Int,
) {
  require units >= 0,
    0 <= reference <= Int.max_value(),
    need.has_target(table, side, reference, distance)
  claim need.has_room(table, side, units, reference) == (distance * 1_000_000 <= reference * units)

  spec reach = reference * units / 1_000_000
  room_is_within_reach(table, need, side, units, reference)

  // A collar that reaches the target holds at least as many prices, and any other holds too few.
  if distance <= reach {
    further_holds_more(table, side, reference, distance, reach)
  } else {
    further_holds_more(table, side, reference, reach, distance - 1)
  }
}

proof fn no_target_means_no_room(
  table: TickTable,
  need: Need,
  side: Side,
  units: Int,
  reference: Int,
) {
  require units >= 0, 0 <= reference <= Int.max_value(), need.has_no_target(table, side, reference)
  claim not need.has_room(table, side, units, reference)

  room_is_within_reach(table, need, side, units, reference)
  rank_grows(
    table,
    min(reference + reference * units / 1_000_000, Int.max_value()) + 1,
    Int.max_value() + 1,
  )
}

spec fn Need.target_rank(self, table: TickTable, side: Side, reference: Int) -> Int {
  match side {
    :below => rank_of(table, reference) - @ticks
    :above => rank_of(table, reference + 1) + @ticks - 1
  }
}

proof fn a_target_is_found_by_its_rank(
  table: TickTable,
  need: Need,
  side: Side,
  reference: Int,
  target: Int,
) {
  require need.ticks >= 1, reference >= 0, 0 <= target <= Int.max_value()
  require has_rank(table, target, need.target_rank(table, side, reference))
  claim side.distance(reference, target) > 0
  claim need.has_target(table, side, reference, side.distance(reference, target))

  if side is :below and reference <= target { rank_grows(table, reference, target) }
}
