// Finds the reference prices at which a collar leaves an auction too little room to move.

part of collar

// At each reference price from `first` to `last`, both included, a collar should hold this many
// valid prices on each side.
pub data Need { first: Int, last: Int, ticks: Int }

// Neighboring references that all lack room. Both ends are included.
pub data Stretch { first: Int, last: Int }

pub data Survey { below: SideSurvey, above: SideSurvey }

// The stretches are listed from the lowest. The least percentage is the one that would leave none,
// and is absent if no percentage would.
pub data SideSurvey { stretches: List<Stretch>, least_percent: Percent? }

type Side = below | above

pub type SurveyError = bad_table(List<TableFault>) | negative_percent | bad_need | too_large

SurveyError is Shown {
  fn text(self) -> Text {
    match self {
      :bad_table(faults) => "{CollarError.bad_table(faults)}"
      :negative_percent => "{CollarError.negative_percent}"
      :bad_need => "the need's span is negative or backwards, or its count is under 1"
      :too_large => "{CollarError.too_large}"
    }
  }
}

// The references that count are the span's two ends, and each valid price between them.
pub fn Collar.survey(self, table: TickTable, need: Need) -> Survey fails SurveyError {
  faults = table.faults()
  if not faults.is_empty() { fail :bad_table(faults) }
  if @below < 0 or @above < 0 { fail :negative_percent }
  if need.first < 0 or need.last < need.first or need.ticks < 1 { fail :bad_need }
  if highest_whole_price(need.last, @above) is none { fail :too_large }

  ranks = Ranks.new(table)
  var above = survey_side(ranks, need, :above, @above)
  if above.least_percent is some(least) and highest_whole_price(need.last, least) is none {
    above.least_percent = none
  }

  Survey { below: survey_side(ranks, need, :below, @below), above }
}

fn survey_side(ranks: Ranks, need: Need, side: Side, percent: Percent) -> SideSurvey {
  var stretches = List<Stretch>(), least_percent: Percent? = Percent(0)
  var reference = need.first, previous: Int? = none
  loop {
    leg = leg_from(ranks, need, side, reference)
    if leg.lacking(percent) is some(stretch) {
      if stretch.first == reference
          and edit stretches.last() is some(open)
          and previous == open.last {
        open.last = stretch.last
      } else {
        stretches.push(stretch)
      }
    }

    least_percent = wider(least_percent, leg.least_percent())
    last = leg.references.last()
    if last == need.last { return SideSurvey { stretches, least_percent } }
    previous = last
    reference = reference_after(ranks, need, last)
  }
}

fn wider(a: Percent?, b: Percent?) -> Percent? { max(try a, try b) }

fn reference_after(ranks: Ranks, need: Need, reference: Int) -> Int {
  run = ranks.run_from(ranks.count_under(reference + 1)) else return need.last
  min(run.first, need.last)
}
