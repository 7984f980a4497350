// Finds the reference prices at which a collar leaves an auction too little room to move.

part of collar

// At each reference price from `first` to `last`, both included, a collar should hold this many
// valid prices on each side.
pub data Need { first: Int, last: Int, ticks: Int }

// Neighboring references that all lack room. Both ends are included.
pub data Stretch { first: Int, last: Int }

pub data Survey { below: SideSurvey, above: SideSurvey }

// The stretches are listed from the lowest. The least percentage is the one that would leave none,
// and is absent if no percentage would.
pub data SideSurvey { stretches: List<Stretch>, least_percent: Percent? }

pub type Side = below | above

pub type SurveyError = bad_table(List<TableFault>) | negative_percent | bad_need | too_large

SurveyError is Shown {
  fn text(self) -> Text {
    match self {
      :bad_table(faults) => "{CollarError.bad_table(faults)}"
      :negative_percent => "{CollarError.negative_percent}"
      :bad_need => "the need's span is negative or backwards, or its count is under 1"
      :too_large => "{CollarError.too_large}"
    }
  }
}

// The references that count are the span's two ends, and each valid price between them.
pub fn Collar.survey(self, table: TickTable, need: Need) -> Survey fails SurveyError {
  claim if succeeds {
    need.lacks_room_in(table, :below, @below, result.below.stretches, need.last)
      and need.lacks_room_in(table, :above, @above, result.above.stretches, need.last)
  }

  claim if succeeds {
    need.are_whole(table, result.below.stretches) and need.are_whole(table, result.above.stretches)
  }

  claim if succeeds {
    need.has_least(table, :below, result.below.least_percent)
      and need.has_least(table, :above, result.above.least_percent)
  }

  // The references that don't count can't be any worse off than those that do.
  claim if succeeds {
    (result.below.stretches.is_empty() and result.above.stretches.is_empty()) == @meets(table, need)
  }

  claim if not table.is_well_formed() {
    fails :bad_table(_)
  } else if @below < 0 or @above < 0 {
    fails :negative_percent
  } else if not need.is_sound() {
    fails :bad_need
  } else if @contains(need.last, Int.max_value() + 1) {
    fails :too_large
  } else {
    succeeds
  }

  faults = table.faults()
  if not faults.is_empty() { fail :bad_table(faults) }
  if @below < 0 or @above < 0 { fail :negative_percent }
  if need.first < 0 or need.last < need.first or need.ticks < 1 { fail :bad_need }
  if highest_whole_price(need.last, @above) is none { fail :too_large }

  ranks = Ranks.new(table)
  var above = survey_side(ranks, need, :above, @above)
  proof no_narrower_one_would_do(table, need, :above, above.least_percent)
  if above.least_percent is some(least) and highest_whole_price(need.last, least) is none {
    above.least_percent = none
  }

  below = survey_side(ranks, need, :below, @below)
  proof no_narrower_one_would_do(table, need, :below, below.least_percent)
  proof no_stretches_means_met(self, table, need, below.stretches, above.stretches)
  Survey { below, above }
}

fn survey_side(ranks: Ranks, need: Need, side: Side, percent: Percent) -> SideSurvey {
  proved require need.is_sound(), percent >= 0
  claim need.lacks_room_in(ranks.table, side, percent, result.stretches, need.last)
  claim need.are_whole(ranks.table, result.stretches)
  claim need.is_least_up_to(ranks.table, side, result.least_percent, need.last)

  var stretches = List<Stretch>(), least_percent: Percent? = Percent(0)
  var reference = need.first, previous: Int? = none
  loop {
    invariant need.lacks_room_in(ranks.table, side, percent, stretches, reference - 1)
    invariant need.are_whole(ranks.table, stretches)
    invariant if previous is some(done) {
      need.are_neighbors(ranks.table, done, reference)
        and (every stretch in stretches { stretch.last <= done })
        and need.is_least_up_to(ranks.table, side, least_percent, done)
    } else {
      reference == need.first and stretches.is_empty() and least_percent == Percent(0)
    }

    decreases need.last - reference

    leg = leg_from(ranks, need, side, reference)
    lacking = leg.lacking(percent)
    proof lacking_along_a_leg(ranks.table, need, side, leg, percent.units, lacking)
    if lacking is some(stretch) {
      if stretch.first == reference
          and edit stretches.last() is some(open)
          and previous == open.last {
        open.last = stretch.last
      } else {
        stretches.push(stretch)
      }
    }

    for_leg = leg.least_percent()
    proof widening_for_a_leg(ranks.table, need, side, leg, previous, least_percent, for_leg)
    least_percent = wider(least_percent, for_leg)
    last = leg.references.last()
    if last == need.last { return SideSurvey { stretches, least_percent } }
    previous = last
    reference = reference_after(ranks, need, last)
  }
}

fn wider(a: Percent?, b: Percent?) -> Percent? { max(try a, try b) }

fn reference_after(ranks: Ranks, need: Need, reference: Int) -> Int {
  proved require 0 <= need.first <= reference < need.last
  claim reference < result and need.counts(ranks.table, result)
  claim every between in reference + 1..result { not ranks.table.allows(between) } by {
    rank_grows(ranks.table, reference + 1, between)
    rank_grows(ranks.table, between, Int.max_value() + 1)
  }

  run = ranks.run_from(ranks.count_under(reference + 1)) else return need.last
  prove has_rank(ranks.table, run.price(0), rank_of(ranks.table, reference + 1))
  proof if run.first <= reference { rank_grows(ranks.table, run.first, reference + 1) }
  proof if need.last < run.first { rank_grows(ranks.table, need.last, run.first) }
  min(run.first, need.last)
}

// How far the price is from the reference. It's negative if the price is on the other side.
pub spec fn Side.distance(self, reference: Int, price: Int) -> Int {
  if self is :below { reference - price } else { price - reference }
}

pub spec fn Need.is_sound(self) -> Bool { 0 <= @first <= @last and @ticks >= 1 }

// The reference is one of the span's ends, or a valid price between them.
pub spec fn Need.counts(self, table: TickTable, reference: Int) -> Bool {
  @first <= reference <= @last
    and (reference == @first or reference == @last or table.allows(reference))
}

// A collar whose percentage on this side has these units, which are millionths of the reference,
// holds enough valid prices there. Each Int is tried as a price.
pub spec fn Need.has_room(self, table: TickTable, side: Side, units: Int, reference: Int) -> Bool {
  opaque
  room_under(table, side, reference * units, reference, Int.max_value() + 1) >= @ticks
}

// Counts the valid prices under `end` that are on this side, and within reach. That's in
// millionths.
spec fn room_under(table: TickTable, side: Side, reach: Int, reference: Int, end: Int) -> Int {
  if end <= 0 { return 0 }
  is_room = table.allows(end - 1) and 0 < side.distance(reference, end - 1) * 1_000_000 <= reach
  room_under(table, side, reach, reference, end - 1) + Int(is_room)
}

// There's room on both sides of every price in the span, whether or not it's on a tick.
pub spec fn Collar.meets(self, table: TickTable, need: Need) -> Bool {
  every reference in need.first..=need.last {
    need.has_room(table, :below, @below.units, reference)
      and need.has_room(table, :above, @above.units, reference)
  }
}

pub spec fn Stretch.has(self, reference: Int) -> Bool { @first <= reference <= @last }

// Up to `high`, a reference that counts is in one of the stretches exactly when it lacks room.
pub spec fn Need.lacks_room_in(
  self,
  table: TickTable,
  side: Side,
  percent: Percent,
  stretches: [Stretch],
  high: Int,
) -> Bool {
  every reference in @first..=high {
    if @counts(table, reference) {
      @has_room(table, side, percent.units, reference)
        != any stretch in stretches { stretch.has(reference) }
    }
  }
}

// Each stretch starts and ends on a reference that counts. They rise, and no two are neighbors.
pub spec fn Need.are_whole(self, table: TickTable, stretches: [Stretch]) -> Bool {
  (every stretch in stretches {
    stretch.first <= stretch.last and @counts(table, stretch.first) and @counts(table, stretch.last)
  })
    and every i in 1..stretches.size {
      any between in stretches[i - 1].last + 1..stretches[i].first { @counts(table, between) }
    }
}

// Of the percentages that a survey accepts, just those from the least on give room everywhere.
pub spec fn Need.has_least(self, table: TickTable, side: Side, least: Percent?) -> Bool {
  (if least is some(percent) { percent > 0 and @accepts(side, percent.units) })
    and every units in 0..=Int.max_value() {
      if @accepts(side, units) {
        @has_room_between(table, side, units, @first, @last)
          == (least is some(percent) and percent.units <= units)
      }
    }
}

// The collar's top fits an Int.
pub spec fn Need.accepts(self, side: Side, units: Int) -> Bool {
  side is :below or @last * (1_000_000 + units) < (Int.max_value() + 1) * 1_000_000
}

pub spec fn Need.has_room_between(
  self,
  table: TickTable,
  side: Side,
  units: Int,
  low: Int,
  high: Int,
) -> Bool {
  every reference in low..=high {
    if @counts(table, reference) { @has_room(table, side, units, reference) }
  }
}
