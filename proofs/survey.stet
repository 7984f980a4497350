// Why the answers for a span's legs add up to the answer for the span.

part of collar

spec fn Need.are_neighbors(self, table: TickTable, low: Int, high: Int) -> Bool {
  low < high
    and @counts(table, low)
    and every between in low + 1..high { not @counts(table, between) }
}

spec fn Need.is_least_up_to(
  self,
  table: TickTable,
  side: Side,
  least: Percent?,
  high: Int,
) -> Bool {
  if least is some(percent) {
    percent > 0
      and @has_room_between(table, side, percent.units, @first, high)
      and not @has_room_between(table, side, percent.units - 1, @first, high)
  } else {
    not @has_room_between(table, side, Int.max_value(), @first, high)
  }
}

proof fn a_wider_collar_keeps_all_its_room(
  table: TickTable,
  need: Need,
  side: Side,
  narrow: Int,
  wide: Int,
  low: Int,
  high: Int,
) {
  require 0 <= narrow <= wide, 0 <= low, high <= Int.max_value()
  claim if need.has_room_between(table, side, narrow, low, high) {
    need.has_room_between(table, side, wide, low, high)
  }

  prove every reference in low..=high {
    if need.has_room(table, side, narrow, reference) { need.has_room(table, side, wide, reference) }
  } by {
    a_wider_collar_keeps_its_room(table, need, side, narrow, wide, reference)
  }
}

proof fn no_narrower_one_would_do(table: TickTable, need: Need, side: Side, least: Percent?) {
  require need.is_sound(), need.is_least_up_to(table, side, least, need.last)
  claim every units in 0..=Int.max_value() {
    need.has_room_between(table, side, units, need.first, need.last)
      == (least is some(percent) and percent.units <= units)
  } by {
    if least is some(percent) and percent.units <= units {
      a_wider_collar_keeps_all_its_room(
        table, need, side, percent.units, units, need.first, need.last,
      )
    } else {
      spec too_narrow = if least is some(percent) { percent.units - 1 } else { Int.max_value() }
      a_wider_collar_keeps_all_its_room(table, need, side, units, too_narrow, need.first, need.last)
    }
  }
}

proof fn widening_for_a_leg(
  table: TickTable,
  need: Need,
  side: Side,
  leg: Leg,
  previous: Int?,
  so_far: Percent?,
  for_leg: Percent?,
) {
  spec first = leg.references.first
  spec last = leg.last_price()

  require need.is_sound(), leg.is_right(table, need, side)
  require if previous is some(done) {
    need.are_neighbors(table, done, first) and need.is_least_up_to(table, side, so_far, done)
  } else {
    first == need.first and so_far == Percent(0)
  }

  require if for_leg is some(least) {
    least > 0
      and leg.reaches_at_both_ends(least.units)
      and not leg.reaches_at_both_ends(least.units - 1)
  } else {
    not leg.reaches_at_both_ends(Int.max_value())
  }

  claim need.counts(table, last) and need.is_least_up_to(table, side, wider(so_far, for_leg), last)

  room_along_a_leg(table, need, side, leg, Int.max_value())
  if so_far is some(a) and for_leg is some(b) {
    spec units = max(a.units, b.units)
    room_along_a_leg(table, need, side, leg, b.units)
    room_along_a_leg(table, need, side, leg, b.units - 1)
    a_wider_collar_keeps_all_its_room(table, need, side, b.units, units, first, last)
    if previous is some(done) {
      a_wider_collar_keeps_all_its_room(table, need, side, a.units, units, need.first, done)
    }
  }
}

proof fn adding_a_stretch(
  table: TickTable,
  need: Need,
  side: Side,
  percent: Percent,
  before: [Stretch],
  after: [Stretch],
  previous: Int?,
  first: Int,
  last: Int,
  lacking: Stretch?,
) {
  require need.counts(table, first), first <= last
  require need.lacks_room_in(table, side, percent, before, first - 1), need.are_whole(table, before)
  require if previous is some(done) {
    need.are_neighbors(table, done, first) and every stretch in before { stretch.last <= done }
  } else {
    before.size == 0
  }

  require every reference in first..=last {
    if need.counts(table, reference) {
      need.has_room(table, side, percent.units, reference)
        != (lacking is some(stretch) and stretch.has(reference))
    }
  }

  require if lacking is some(stretch) {
    first <= stretch.first <= stretch.last <= last
      and need.counts(table, stretch.first)
      and need.counts(table, stretch.last)
  }

  require if lacking is some(stretch) {
    if stretch.first == first and before.last() is some(open) and previous == open.last {
      after == before.with_item_at(before.size - 1, Stretch { ..open, last: stretch.last })
    } else {
      after == before + [stretch]
    }
  } else {
    after == before
  }

  claim need.lacks_room_in(table, side, percent, after, last)
  claim need.are_whole(table, after)
  claim every stretch in after { stretch.last <= last }
}
