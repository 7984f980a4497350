// Why the answers for a span's legs add up to the answer for the span.

part of collar

spec fn Need.are_neighbors(self, table: TickTable, low: Int, high: Int) -> Bool {
  low < high
    and @counts(table, low)
    and every between in low + 1..high { not @counts(table, between) }
}

spec fn Need.is_least_up_to(
  self,
  table: TickTable,
  side: Side,
  least: Percent?,
  high: Int,
) -> Bool {
  if least is some(percent) {
    percent > 0
      and @has_room_between(table, side, percent.units, @first, high)
      and not @has_room_between(table, side, percent.units - 1, @first, high)
  } else {
    not @has_room_between(table, side, Int.max_value(), @first, high)
  }
}

proof fn a_wider_collar_keeps_all_its_room(
  table: TickTable,
  need: Need,
  side: Side,
  narrow: Int,
  wide: Int,
  low: Int,
  high: Int,
) {
  require 0 <= narrow <= wide, 0 <= low, high <= Int.max_value()
  claim if need.has_room_between(table, side, narrow, low, high) {
    need.has_room_between(table, side, wide, low, high)
  }
}

proof fn no_narrower_one_would_do(table: TickTable, need: Need, side: Side, least: Percent?) {
  require need.is_sound(), need.is_least_up_to(table, side, least, need.last)
  claim every units in 0..=Int.max_value() {
    need.has_room_between(table, side, units, need.first, need.last)
      == (least is some(percent) and percent.units <= units)
  } by {
    // What's wider than the least keeps its room, and what's narrower can't gain any.
    if least is some(percent) and percent.units <= units {
      a_wider_collar_keeps_all_its_room(
        table, need, side, percent.units, units, need.first, need.last,
      )
    } else {
      spec too_narrow = if least is some(percent) { percent.units - 1 } else { Int.max_value() }
      a_wider_collar_keeps_all_its_room(table, need, side, units, too_narrow, need.first, need.last)
    }
  }
}

proof fn widening_for_a_leg(
  table: TickTable,
  need: Need,
  side: Side,
  leg: Leg,
  previous: Int?,
  so_far: Percent?,
  for_leg: Percent?,
) {
  spec first = leg.references.first
  spec last = leg.last_price()

  require need.is_sound(), leg.is_right(table, need, side)
  require if previous is some(done) {
    need.are_neighbors(table, done, first) and need.is_least_up_to(table, side, so_far, done)
  } else {
    first == need.first and so_far == Percent(0)
  }

  require if for_leg is some(least) {
    least > 0
      and leg.reaches_at_both_ends(least.units)
      and not leg.reaches_at_both_ends(least.units - 1)
  } else {
    not leg.reaches_at_both_ends(Int.max_value())
  }

  claim need.counts(table, last) and need.is_least_up_to(table, side, wider(so_far, for_leg), last)

  room_along_a_leg(table, need, side, leg, Int.max_value())
  if so_far is some(a) and for_leg is some(b) {
    spec units = max(a.units, b.units)
    room_along_a_leg(table, need, side, leg, b.units)
    room_along_a_leg(table, need, side, leg, b.units - 1)
    a_wider_collar_keeps_all_its_room(table, need, side, b.units, units, first, last)
    if previous is some(done) {
      a_wider_collar_keeps_all_its_room(table, need, side, a.units, units, need.first, done)
    }
  }
}
