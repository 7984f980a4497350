// One law for each kind of field that the sample venue doesn't have.

part of proved

pub proof fn signed_integers_are_checked(a: i8, b: i16, c: i32) {
  claim passes_one_to_five((a, b, c)) == (1 <= a <= 5 and 1 <= b <= 5 and 1 <= c <= 5)
}

pub proof fn unsigned_integers_are_checked(a: u8, b: u16, c: u32, d: u64, size: Size) {
  claim passes_one_to_five((a, b, c)) == (1 <= a <= 5 and 1 <= b <= 5 and 1 <= c <= 5)
  claim passes_one_to_five(d) == (1 <= d <= 5)
  claim passes_one_to_five<Size>(size) == (1 <= size <= 5)
}

pub type Whole = Decimal(0)
pub type Finest = Decimal(18)

pub proof fn decimals_are_checked(whole: Whole, finest: Finest) {
  claim passes_one_to_five(whole) == (1 <= whole <= 5)
  claim passes_one_to_five(finest) == (1 <= finest <= 5)
}

pub proof fn arrays_and_boxes_are_checked(pair: [Int; 2], boxed: Box<Int>, frozen: Frozen<Int>) {
  claim passes_one_to_five(pair) == (1 <= pair[0] <= 5 and 1 <= pair[1] <= 5)
  claim passes_one_to_five(boxed) == (1 <= boxed.value <= 5)
  claim passes_one_to_five(frozen) == (1 <= frozen.value <= 5)
}

pub type Digit = Int where 0 <= it <= 9

pub proof fn a_number_needs_a_range(number: Int, size: Size, length: Duration, digit: Digit) {
  claim not passes_with_no_range(number) and not passes_with_no_range<Size>(size)
  claim not passes_with_no_range(length)
  claim passes_with_no_range<Digit>(digit)
  claim passes_one_to_five<Digit>(digit) == (1 <= digit <= 5)
}

pub type Style = call | continuous

fn is_label<T: Checked + Copy>(value: T) -> Bool {
  passes_with_no_range(value) and not passes_one_to_five(value)
}

pub proof fn a_name_takes_no_limit(name: Text, code: Char, flag: Bool, style: Style) {
  claim is_label(name) and is_label(code) and is_label(flag) and is_label(style)
}

pub proof fn a_time_takes_no_limit(at: Moment, day: Date, month: YearMonth, opens: TimeOfDay) {
  claim is_label(at) and is_label(day) and is_label(month) and is_label(opens)
}

pub proof fn a_duration_takes_no_number(length: Duration) { claim not passes_one_to_five(length) }

pub data Tier { level: Int }

Tier is Checked { level as Range.between(1, 3) }

pub proof fn a_declared_range_holds_in_every_collection(
  list: List<Tier>,
  slice: [Tier],
  array: [Tier; 5],
  set: Set<Tier>,
  map: Map<Tier, Tier>,
) {
  claim passes_with_no_range(list) == every tier in list { 1 <= tier.level <= 3 }
  claim passes_with_no_range(slice) == every tier in slice { 1 <= tier.level <= 3 }
  claim passes_with_no_range(array) == every tier in array { 1 <= tier.level <= 3 }
  claim passes_with_no_range(set) == every tier in set { 1 <= tier.level <= 3 }
  claim passes_with_no_range(map)
    == every key, tier in map { 1 <= key.level <= 3 and 1 <= tier.level <= 3 }
}

pub proof fn a_range_on_a_map_covers_just_its_values(map: Map<Int, Int>) {
  claim passes_one_to_five(map) == every _, number in map { 1 <= number <= 5 }
}
