// A need's references, cut into legs that are each simple enough to survey in one step.
//
// A reference has room if the collar reaches its target, which is the valid price that's the needed
// count of ticks away. While the references stay in one band and their targets stay in one band,
// both move in even steps. So a span has at most about two legs for each band, however wide it is.

part of collar

// A leg has no reach if the table runs out before its references' targets.
data Leg { references: Run, reach: Reach? }

// How far the first reference is from its target, and what each step adds to that.
data Reach { distance: Int, growth: Int }

// Returns the longest leg that starts at this reference.
fn leg_from(ranks: Ranks, need: Need, side: Side, reference: Int) -> Leg {
  proved require need.is_sound(), need.counts(ranks.table, reference)
  claim result.references.first == reference and result.is_right(ranks.table, need, side)

  proof rank_grows(ranks.table, reference, Int.max_value() + 1)
  rank = ranks.count_under(reference)
  var references = Run.single(reference), is_on_tick = false
  from_here = ranks.run_from(rank)
  proof a_valid_price_starts_its_run(ranks.table, reference, from_here)
  if from_here is some(run) and run.first == reference {
    references = run.cut_to((need.last - reference) / run.tick)
    is_on_tick = true
  }

  // A reference that's off a tick has the rank of the first valid price above it.
  target_rank = match side {
    :below => rank - need.ticks
    :above => {
      rank.checked_add(if is_on_tick { need.ticks } else { need.ticks - 1 })
        else return Leg { references, reach: none }
    }
  }

  prove target_rank == need.target_rank(ranks.table, side, reference)
  if target_rank < 0 {
    return Leg { references: references.cut_to(-1 - target_rank), reach: none }
  }

  targets = ranks.run_from(target_rank) else return Leg { references, reach: none }
  reach = match side {
    :below => Reach { distance: reference - targets.first, growth: references.tick - targets.tick }
    :above => Reach { distance: targets.first - reference, growth: targets.tick - references.tick }
  }

  leg = Leg { references: references.cut_to(targets.steps), reach }
  proof targets_move_evenly(ranks.table, need, side, leg, targets)
  leg
}

// Returns the references that lack room. The slack changes evenly along a leg, so they're all
// together at one end of it.
fn Leg.lacking(self, percent: Percent) -> Stretch? {
  proved require @is_in_range(), percent >= 0
  claim if result is some(stretch) {
    @references.has(stretch.first)
      and @references.has(stretch.last)
      and stretch.first <= stretch.last
  }

  claim every step in 0..=@references.steps {
    @reaches(percent.units, step)
      != (result is some(stretch) and stretch.has(@references.price(step)))
  }

  run = @references
  reach = @reach else return Stretch { first: run.first, last: run.last() }
  at_first = slack(percent, run.first, reach.distance)
  at_last = slack(percent, run.last(), reach.at(run.steps))
  change = slack(percent, run.tick, reach.growth)
  match (at_first < 0, at_last < 0) {
    (false, false) => none
    (true, true) => Stretch { first: run.first, last: run.last() }
    (true, false) => {
      step = Int((-1 - at_first) / change)
      prove run.has(run.price(step))
      Stretch { first: run.first, last: run.at(step) }
    }
    (false, true) => {
      step = Int(at_first / -change) + 1
      prove run.has(run.price(step))
      Stretch { first: run.at(step), last: run.last() }
    }
  }
}

// Returns the least percentage that gives room at all of the leg's references. If both ends of a
// leg have room, so does all that's between them.
fn Leg.least_percent(self) -> Percent? {
  proved require @is_in_range()
  claim if result is some(least) {
    least > 0 and @reaches_at_both_ends(least.units) and not @reaches_at_both_ends(least.units - 1)
  } else {
    not @reaches_at_both_ends(Int.max_value())
  }

  reach = try @reach
  at_first = try percent_to_reach(@references.first, reach.distance)
  at_last = try percent_to_reach(@references.last(), reach.at(@references.steps))
  max(at_first, at_last)
}

// There's none if the reference is zero, or if the answer is too large for a Percent.
fn percent_to_reach(reference: Int, distance: Int) -> Percent? {
  proved require reference >= 0, distance > 0
  claim if result is some(least) {
    reference * (least.units - 1) < distance * 1_000_000 <= reference * least.units
  } else {
    reference * Int.max_value() < distance * 1_000_000
  }

  Percent.units(try distance.mul_div(hundred_percent.units, reference, :ceiling))
}

fn Reach.at(self, step: Int) -> Int {
  proved require @distance > 0, 0 < @distance + step * @growth <= Int.max_value()

  @distance + step * @growth
}

// How much further than this distance a collar reaches, in millionths of a price's unit.
fn slack(percent: Percent, reference: Int, distance: Int) -> i128 {
  proved require percent >= 0, reference >= 0

  i128(reference) * percent.units - i128(distance) * hundred_percent.units
}
