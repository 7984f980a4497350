// What a need gives a venue, from one call to the next.

part of proved

// This states whatever it's told to, and has nothing else to check.
pub data Stating { stated: List<StatedNeed> }

Stating is Checked {
  skip stated

  fn needs(self) -> List<StatedNeed>? { @stated }
}

pub proof fn a_sheet_passes_just_when_its_needs_are_met(sheet: Stating) {
  claim check(sheet).is_empty() == every stated in sheet.stated { stated.is_met() }
}

pub data Auction { ticks: TickTable, opening: Collar, closing: Collar, highest: Int }
pub data Exchange { auctions: List<Auction> }

Auction is Checked {
  fn needs(self) -> List<StatedNeed>? {
    opening = Need { first: 1_000, last: @highest, ticks: 2 }
    closing = Need { first: 5_000, last: @highest, ticks: 1 }
    [
      StatedNeed { name: "opening", collar: @opening, table: @ticks, need: opening },
      StatedNeed { name: "closing", collar: @closing, table: @ticks, need: closing },
    ]
  }
}

Exchange is Checked { auctions as Range.at_least(0) }

// This is the harm: staff approve a sheet, and an auction then has no prices, or can't move one
// way.
pub proof fn an_approved_auction_can_move_both_ways(exchange: Exchange, at: Int, reference: Int) {
  require check(exchange).is_empty(), 0 <= at < exchange.auctions.size

  spec auction = exchange.auctions[at]

  claim if 1_000 <= reference <= auction.highest {
    auction.opening.prices(auction.ticks, reference) returns prices
      and prices.lower < reference < prices.upper
  }

  claim if 5_000 <= reference <= auction.highest {
    auction.closing.prices(auction.ticks, reference) returns prices
      and prices.lower < reference < prices.upper
  }

  spec stated = auction.needs() else []
  if 1_000 <= reference <= auction.highest { a_met_need_gives_prices(stated[0], reference) }
  if 5_000 <= reference <= auction.highest { a_met_need_gives_prices(stated[1], reference) }
}

pub proof fn a_met_need_gives_prices(stated: StatedNeed, reference: Int) {
  require stated.is_met(), stated.need.first <= reference <= stated.need.last

  spec collar = stated.collar
  spec table = stated.table

  claim prices_inside(collar, table, :below, reference, Int.max_value() + 1) >= stated.need.ticks
  claim prices_inside(collar, table, :above, reference, Int.max_value() + 1) >= stated.need.ticks
  claim collar.prices(table, reference) returns prices and prices.lower < reference < prices.upper

  // Each side has a valid price inside the collar, and pricing shuts none of those out.
  room_is_inside_the_collar(collar, table, stated.need, :below, reference)
  room_is_inside_the_collar(collar, table, stated.need, :above, reference)
  one_is_inside(collar, table, :below, reference, Int.max_value() + 1)
  one_is_inside(collar, table, :above, reference, Int.max_value() + 1)
}

// The survey's claims look at one side's percentage. That's the same as counting in the collar that
// pricing uses.
pub proof fn room_is_inside_the_collar(
  collar: Collar,
  table: TickTable,
  need: Need,
  side: Side,
  reference: Int,
) {
  require collar.below >= 0, collar.above >= 0, reference >= 0

  spec units = if side is :below { collar.below.units } else { collar.above.units }

  claim need.has_room(table, side, units, reference)
    == (prices_inside(collar, table, side, reference, Int.max_value() + 1) >= need.ticks)
}

spec fn is_inside(
  collar: Collar,
  table: TickTable,
  side: Side,
  reference: Int,
  price: Int,
) -> Bool {
  table.allows(price)
    and collar.contains(reference, price)
    and if side is :below { price < reference } else { price > reference }
}

spec fn prices_inside(
  collar: Collar,
  table: TickTable,
  side: Side,
  reference: Int,
  end: Int,
) -> Int {
  if end <= 0 { return 0 }
  prices_inside(collar, table, side, reference, end - 1)
    + Int(is_inside(collar, table, side, reference, end - 1))
}

proof fn one_is_inside(collar: Collar, table: TickTable, side: Side, reference: Int, end: Int) {
  claim if prices_inside(collar, table, side, reference, end) > 0 {
    any price in 0..end { is_inside(collar, table, side, reference, price) }
  }

  if end > 0 { one_is_inside(collar, table, side, reference, end - 1) }
}

// Staff can copy a least percentage from a report, and couldn't have got by with any less.
pub proof fn the_least_percentage_is_just_enough(
  collar: Collar,
  other: Collar,
  table: TickTable,
  need: Need,
) {
  require collar.survey(table, need) succeeds

  spec first = collar.survey(table, need)

  claim if first.below.least_percent is some(least)
      and other.above == collar.above
      and other.below >= 0 {
    other.survey(table, need) returns second
      and second.below.stretches.is_empty() == (other.below >= least)
  }

  claim if first.above.least_percent is some(least)
      and other.below >= 0
      and 0 <= other.above <= least {
    other.survey(table, need) returns second
      and second.above.stretches.is_empty() == (other.above == least)
  }

  if other.survey(table, need) returns second {
    stretches_end_at_the_least(
      table, need, :below, other.below, second.below.stretches, first.below.least_percent,
    )
    stretches_end_at_the_least(
      table, need, :above, other.above, second.above.stretches, first.above.least_percent,
    )
  }
}

proof fn stretches_end_at_the_least(
  table: TickTable,
  need: Need,
  side: Side,
  percent: Percent,
  stretches: [Stretch],
  least: Percent?,
) {
  require percent >= 0, need.accepts(side, percent.units), need.has_least(table, side, least)
  require need.lacks_room_in(table, side, percent, stretches, need.last),
    need.are_whole(table, stretches)
  claim (stretches.size == 0) == (least is some(enough) and enough <= percent)

  if stretches.size > 0 {
    prove not need.has_room(table, side, percent.units, stretches[0].first)
  }

  // The least percentage is stated in terms of room, so this links it to the stretches.
  prove (stretches.size == 0)
    == need.has_room_between(table, side, percent.units, need.first, need.last)
}
