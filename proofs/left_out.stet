// What may be left out of a sheet, for each way of leaving it out and each place that it can be.

part of proved

pub type Cap = uncapped | capped(Int)

data Floored<T> { value: T }
data Ceilinged<T> { value: T }

Floored<T: Checked> is Checked { value as Range.at_least(1) }
Ceilinged<T: Checked> is Checked { value as Range.at_most(5) }

fn passes_one_or_more<T: Checked + Copy>(value: T) -> Bool { check(Floored { value }).is_empty() }

fn passes_five_or_less<T: Checked + Copy>(value: T) -> Bool {
  check(Ceilinged { value }).is_empty()
}

spec fn is_one_to_five(most: Int?) -> Bool { most is some(number) and 1 <= number <= 5 }

spec fn Cap.is_one_to_five(self) -> Bool { self is :capped(number) and 1 <= number <= 5 }

pub proof fn a_range_with_either_end_needs_a_value(most: Int?, cap: Cap) {
  claim passes_one_to_five(most) == is_one_to_five(most)
  claim passes_one_or_more(most) == (most is some(number) and 1 <= number)
  claim passes_five_or_less(most) == (most is some(number) and number <= 5)

  claim passes_one_to_five(cap) == cap.is_one_to_five()
  claim passes_one_or_more(cap) == (cap is :capped(number) and 1 <= number)
  claim passes_five_or_less(cap) == (cap is :capped(number) and number <= 5)
}

pub proof fn nothing_is_left_out_of_a_collection(
  list: List<Int?>,
  slice: [Cap],
  array: [Int?; 5],
  set: Set<Cap>,
  map: Map<Cap, Int?>,
) {
  claim passes_one_to_five(list) == every most in list { is_one_to_five(most) }
  claim passes_one_to_five(slice) == every cap in slice { cap.is_one_to_five() }
  claim passes_one_to_five(array) == every most in array { is_one_to_five(most) }
  claim passes_one_to_five(set) == every cap in set { cap.is_one_to_five() }
  claim passes_one_to_five(map) == every _, most in map { is_one_to_five(most) }
}

pub type Extending = freely | up_to(times: Int?, each_time: Box<Cap?>)
pub data Session { collar: Collar?, extending: Extending? }

// This is the harm: staff approve a sheet, and an auction then runs with no collar or no limit.
pub proof fn an_approved_sheet_has_all_of_its_limits(sessions: List<Session>, at: Int) {
  require passes_five_or_less(sessions), 0 <= at < sessions.size

  spec session = sessions[at]

  claim session.collar is some(collar) and collar.below <= 5 and collar.above <= 5
  claim session.extending is some(:up_to(some(times), each_time))
    and times <= 5
    and each_time.value is some(:capped(length))
    and length <= 5
}

pub type OwnCap = uncapped | capped(Int)

OwnCap is Checked { capped as Range.between(1, 5) }

pub proof fn what_no_limit_covers_may_be_left_out(
  most: Int?,
  cap: Cap,
  own_cap: OwnCap,
  tier: Tier?,
  digit: Digit?,
) {
  claim passes_unlimited(most) and passes_unlimited(cap)
  claim passes_with_no_range(most) == (most is none)
  claim passes_with_no_range(cap) == (cap is :uncapped)
  claim passes_with_no_range(own_cap) == if own_cap is :capped(number) { 1 <= number <= 5 }
  claim passes_with_no_range(tier) == if tier is some(given) { 1 <= given.level <= 3 }
  claim passes_with_no_range(digit)
}

pub proof fn a_bands_open_end_is_not_left_out(tick: Int) {
  claim passes_five_or_less([Band { from: 0, tick }]) == (0 < tick <= 5)
}
