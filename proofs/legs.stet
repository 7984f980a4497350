// Why a leg's arithmetic says just which of its references have room.

part of collar

spec fn Reach.after(self, steps: Int) -> Int { @distance + steps * @growth }

spec fn Leg.is_in_range(self) -> Bool {
  if @reach is some(reach) {
    reach.distance > 0 and 0 < reach.after(@references.steps) <= Int.max_value()
  }
}

spec fn Leg.reaches(self, units: Int, step: Int) -> Bool {
  @reach is some(reach) and reach.after(step) * 1_000_000 <= @references.price(step) * units
}

spec fn Leg.reaches_at_both_ends(self, units: Int) -> Bool {
  @reaches(units, 0) and @reaches(units, @references.steps)
}

spec fn Leg.last_price(self) -> Int { @references.price(@references.steps) }

spec fn Leg.has_right_target(self, table: TickTable, need: Need, side: Side, step: Int) -> Bool {
  if @reach is some(reach) {
    need.has_target(table, side, @references.price(step), reach.after(step))
  } else {
    need.has_no_target(table, side, @references.price(step))
  }
}

spec fn Leg.is_right(self, table: TickTable, need: Need, side: Side) -> Bool {
  @is_in_range()
    and need.counts(table, @references.first)
    and @last_price() <= need.last
    and (@references.steps == 0
      or @references.is_ranked_from(table, rank_of(table, @references.first)))
    and every step in 0..=@references.steps { @has_right_target(table, need, side, step) }
}

proof fn a_valid_price_starts_its_run(table: TickTable, price: Int, from_here: Run?) {
  require 0 <= price <= Int.max_value()
  require if from_here is some(run) {
    run.is_ranked_from(table, rank_of(table, price))
  } else {
    rank_of(table, Int.max_value() + 1) <= rank_of(table, price)
  }

  claim table.allows(price) == (from_here is some(run) and run.first == price)

  if from_here is some(run) { prove has_rank(table, run.price(0), rank_of(table, price)) }
}

proof fn targets_move_evenly(table: TickTable, need: Need, side: Side, leg: Leg, targets: Run) {
  spec run = leg.references

  require need.ticks >= 1, run.steps <= targets.steps
  require run.steps == 0 or run.is_ranked_from(table, rank_of(table, run.first))
  require targets.is_ranked_from(table, need.target_rank(table, side, run.first))
  require leg.reach is some(reach)
    and reach.distance == side.distance(run.first, targets.first)
    and reach.growth == side.distance(run.tick, targets.tick)

  claim every step in 0..=run.steps { leg.has_right_target(table, need, side, step) } by {
    a_target_is_found_by_its_rank(table, need, side, run.price(step), targets.price(step))
  }

  claim leg.is_in_range() by {
    a_target_is_found_by_its_rank(table, need, side, run.price(0), targets.price(0))
    a_target_is_found_by_its_rank(table, need, side, run.price(run.steps), targets.price(run.steps))
  }
}

// Each reference that counts, from one end of a leg to the other, is one of its steps.
proof fn a_leg_misses_no_reference(
  table: TickTable,
  need: Need,
  side: Side,
  leg: Leg,
  reference: Int,
) {
  require leg.is_right(table, need, side), need.counts(table, reference)
  require leg.references.first <= reference <= leg.last_price()
  claim leg.references.has(reference)

  spec run = leg.references
  if run.first < reference < leg.last_price() {
    spec step = rank_of(table, reference) - rank_of(table, run.first)
    rank_grows(table, run.first, reference)
    rank_grows(table, min(reference, run.price(step)), max(reference, run.price(step)))
  }
}

proof fn a_step_has_room_if_it_reaches(
  table: TickTable,
  need: Need,
  side: Side,
  leg: Leg,
  units: Int,
  step: Int,
) {
  require leg.is_right(table, need, side), units >= 0, 0 <= step <= leg.references.steps

  spec reference = leg.references.price(step)

  claim leg.references.first <= reference <= leg.last_price() and need.counts(table, reference)
  claim need.has_room(table, side, units, reference) == leg.reaches(units, step)

  if leg.reach is some(reach) {
    room_is_reaching_the_target(table, need, side, units, reference, reach.after(step))
  } else {
    no_target_means_no_room(table, need, side, units, reference)
  }
}

proof fn the_ends_are_the_worst(leg: Leg, units: Int, step: Int) {
  require leg.reaches_at_both_ends(units), 0 <= step <= leg.references.steps
  claim leg.reaches(units, step)

  if leg.reach is some(reach) {
    spec change = leg.references.tick * units - reach.growth * 1_000_000
    if change >= 0 {
      mul_nonnegative(step, change)
    } else {
      mul_monotonic(step, leg.references.steps, -change)
    }
  }
}

proof fn room_along_a_leg(table: TickTable, need: Need, side: Side, leg: Leg, units: Int) {
  require leg.is_right(table, need, side), units >= 0
  claim need.counts(table, leg.last_price())
  claim leg.reaches_at_both_ends(units)
    == need.has_room_between(table, side, units, leg.references.first, leg.last_price())

  a_step_has_room_if_it_reaches(table, need, side, leg, units, 0)
  a_step_has_room_if_it_reaches(table, need, side, leg, units, leg.references.steps)
  if leg.reaches_at_both_ends(units) {
    prove every reference in leg.references.first..=leg.last_price() {
      if need.counts(table, reference) { need.has_room(table, side, units, reference) }
    } by {
      a_leg_misses_no_reference(table, need, side, leg, reference)
      prove every step in 0..=leg.references.steps {
        need.has_room(table, side, units, leg.references.price(step))
      } by {
        the_ends_are_the_worst(leg, units, step)
        a_step_has_room_if_it_reaches(table, need, side, leg, units, step)
      }
    }
  }
}

proof fn lacking_along_a_leg(
  table: TickTable,
  need: Need,
  side: Side,
  leg: Leg,
  units: Int,
  lacking: Stretch?,
) {
  spec run = leg.references

  require leg.is_right(table, need, side), units >= 0
  require if lacking is some(stretch) { run.has(stretch.first) and run.has(stretch.last) }
  require every step in 0..=run.steps {
    leg.reaches(units, step) != (lacking is some(stretch) and stretch.has(run.price(step)))
  }

  claim if lacking is some(stretch) {
    run.first <= stretch.first
      and stretch.last <= leg.last_price()
      and need.counts(table, stretch.first)
      and need.counts(table, stretch.last)
  }

  claim every reference in run.first..=leg.last_price() {
    if need.counts(table, reference) {
      need.has_room(table, side, units, reference)
        != (lacking is some(stretch) and stretch.has(reference))
    }
  } by {
    a_leg_misses_no_reference(table, need, side, leg, reference)
  }

  prove every step in 0..=run.steps {
    run.first <= run.price(step) <= leg.last_price()
      and need.counts(table, run.price(step))
      and need.has_room(table, side, units, run.price(step)) == leg.reaches(units, step)
  } by {
    a_step_has_room_if_it_reaches(table, need, side, leg, units, step)
  }
}
