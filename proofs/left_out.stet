// What may be left out of a sheet, for each way of leaving it out and each place that it can be.

part of proved

pub type Cap = uncapped | capped(Int)

spec fn is_one_to_five(most: Int?) -> Bool { most is some(number) and 1 <= number <= 5 }

spec fn Cap.is_one_to_five(self) -> Bool { self is :capped(number) and 1 <= number <= 5 }

pub proof fn a_range_with_either_end_needs_a_value(most: Int?, cap: Cap) {
  claim passes_one_to_five(most) == is_one_to_five(most)
  claim passes_one_or_more(most) == (most is some(number) and 1 <= number)
  claim passes_five_or_less(most) == (most is some(number) and number <= 5)

  claim passes_one_to_five(cap) == cap.is_one_to_five()
  claim passes_one_or_more(cap) == (cap is :capped(number) and 1 <= number)
  claim passes_five_or_less(cap) == (cap is :capped(number) and number <= 5)
}

pub proof fn nothing_is_left_out_of_a_collection(
  list: List<Int?>,
  slice: [Cap],
  array: [Int?; 5],
  set: Set<Cap>,
  map: Map<Cap, Int?>,
) {
  claim passes_one_to_five(list) == every most in list { is_one_to_five(most) }
  claim passes_one_to_five(slice) == every cap in slice { cap.is_one_to_five() }
  claim passes_one_to_five(array) == every most in array { is_one_to_five(most) }
  claim passes_one_to_five(set) == every cap in set { cap.is_one_to_five() }
  claim passes_one_to_five(map) == every _, most in map { is_one_to_five(most) }
}

pub type Extending = freely | up_to(times: Int?, each_time: Cap)
pub data Session { collar: Collar?, extending: Extending }

spec fn Session.is_limited(self) -> Bool {
  @collar is some(collar)
    and collar.below <= 5
    and collar.above <= 5
    and @extending is :up_to(some(times), :capped(length))
    and times <= 5
    and length <= 5
}

// This is the harm: staff approve a sheet, and an auction then runs with no collar or no limit.
pub proof fn an_approved_sheet_has_all_of_its_limits(sessions: List<Session>) {
  claim if passes_five_or_less(sessions) {
    every session in sessions { session.is_limited() }
  }
}

pub data Blank {}
pub data Steps { counts: List<Int>, blank: Blank }

pub type Allowance =
  | waived(reasons: List<Text>)
  | lifted(Blank)
  | stepped(Steps)
  | levels(Set<Int>)
  | by_session(Map<Text, Int>)

// This is the harm too: a limit is there in name, but has no number in it.
pub proof fn an_approved_case_has_a_number(allowance: Allowance) {
  claim passes_five_or_less(allowance) == match allowance {
    :waived(_) | :lifted(_) => false
    :stepped(steps) => steps.counts.size > 0 and every count in steps.counts { count <= 5 }
    :levels(levels) => levels.size > 0 and every level in levels { level <= 5 }
    :by_session(counts) => counts.size > 0 and every _, count in counts { count <= 5 }
  }
}

pub type OwnCap = uncapped | capped(Int)

OwnCap is Checked { capped as Range.between(1, 5) }

pub proof fn what_no_limit_covers_may_be_left_out(
  most: Int?,
  cap: Cap,
  own_cap: OwnCap,
  tier: Tier?,
  digit: Digit?,
) {
  claim passes_unlimited(most) and passes_unlimited(cap)
  claim passes_with_no_range(most) == (most is none)
  claim passes_with_no_range(cap) == (cap is :uncapped)
  claim passes_with_no_range(own_cap) == if own_cap is :capped(number) { 1 <= number <= 5 }
  claim passes_with_no_range(tier) == if tier is some(given) { 1 <= given.level <= 3 }
  claim passes_with_no_range(digit)
}

pub proof fn a_bands_open_end_is_not_left_out(tick: Int) {
  claim passes_five_or_less([Band { from: 0, tick }]) == (0 < tick <= 5)
}

pub proof fn or_left_out_lets_a_setting_be_left_out(most: Int?, cap: Cap) {
  claim passes_waivable(most) == (most is none or is_one_to_five(most))
  claim passes_waivable(cap) == (cap is :uncapped or cap.is_one_to_five())
}

pub proof fn or_left_out_excuses_nothing_from_another_range(most: Int?, cap: Cap) {
  claim passes_waivable(FiveOrLess { value: most }) == is_one_to_five(most)
  claim passes_waivable(FiveOrLess { value: cap }) == cap.is_one_to_five()
  claim passes_five_or_less(Waivable { value: most }) == is_one_to_five(most)
  claim passes_five_or_less(Waivable { value: cap }) == cap.is_one_to_five()
}
