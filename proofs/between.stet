// Why the references that count speak for every price in a span.

part of collar

// Below, a price off a tick has room if the next reference that counts does. It has the same valid
// prices under it, and its collar reaches at least as low.
proof fn room_below_everywhere(table: TickTable, need: Need, units: Int, reference: Int) {
  require need.is_sound(), units >= 0, need.first <= reference <= need.last
  require need.has_room_between(table, :below, units, need.first, need.last)
  claim need.has_room(table, :below, units, reference)
  decreases need.last - reference

  if not need.counts(table, reference) {
    room_below_everywhere(table, need, units, reference + 1)
    room_is_within_reach(table, need, :below, units, reference)
    room_is_within_reach(table, need, :below, units, reference + 1)

    // The next price's collar stops no lower, unless both reach zero.
    spec low = reference - reference * units / 1_000_000
    spec next_low = reference + 1 - (reference + 1) * units / 1_000_000
    prove low <= next_low or low <= 0
    if low <= next_low { rank_grows(table, low, next_low) }
  }
}

// Above, it has room if the previous one does.
proof fn room_above_everywhere(table: TickTable, need: Need, units: Int, reference: Int) {
  require need.is_sound(), units >= 0, need.first <= reference <= need.last
  require need.has_room_between(table, :above, units, need.first, need.last)
  claim need.has_room(table, :above, units, reference)

  if not need.counts(table, reference) {
    room_above_everywhere(table, need, units, reference - 1)
    room_is_within_reach(table, need, :above, units, reference)
    room_is_within_reach(table, need, :above, units, reference - 1)

    // The previous price's collar stops no higher.
    spec high = reference + reference * units / 1_000_000
    spec previous_high = reference - 1 + (reference - 1) * units / 1_000_000
    rank_grows(table, min(previous_high, Int.max_value()) + 1, min(high, Int.max_value()) + 1)
  }
}

proof fn no_stretches_means_met(
  collar: Collar,
  table: TickTable,
  need: Need,
  below: [Stretch],
  above: [Stretch],
) {
  require need.is_sound(), collar.below >= 0, collar.above >= 0
  require need.lacks_room_in(table, :below, collar.below, below, need.last),
    need.are_whole(table, below)
  require need.lacks_room_in(table, :above, collar.above, above, need.last),
    need.are_whole(table, above)
  claim (below.size == 0 and above.size == 0) == collar.meets(table, need)

  // A stretch starts on a reference that lacks room. With none, all of those that count have it.
  if below.size > 0 {
    prove not need.has_room(table, :below, collar.below.units, below[0].first)
  } else if above.size > 0 {
    prove not need.has_room(table, :above, collar.above.units, above[0].first)
  } else {
    prove every reference in need.first..=need.last {
      need.has_room(table, :below, collar.below.units, reference)
        and need.has_room(table, :above, collar.above.units, reference)
    } by {
      room_below_everywhere(table, need, collar.below.units, reference)
      room_above_everywhere(table, need, collar.above.units, reference)
    }
  }
}
