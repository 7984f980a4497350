// Whether a value of any type passes under one range, for the laws in this folder to ask.

part of proved

data OneToFive<T> { value: T }
data OneOrMore<T> { value: T }
data FiveOrLess<T> { value: T }
data Waivable<T> { value: T }
data Unlimited<T> { value: T }

OneToFive<T: Checked> is Checked { value as Range.between(1, 5) }
OneOrMore<T: Checked> is Checked { value as Range.at_least(1) }
FiveOrLess<T: Checked> is Checked { value as Range.at_most(5) }
Waivable<T: Checked> is Checked { value as Range.between(1, 5).or_left_out() }
Unlimited<T: Checked> is Checked { value as Range.unlimited() }

fn passes_with_no_range<T: Checked>(value: T) -> Bool { check(value).is_empty() }

fn passes_one_to_five<T: Checked + Copy>(value: T) -> Bool { check(OneToFive { value }).is_empty() }

fn passes_one_or_more<T: Checked + Copy>(value: T) -> Bool { check(OneOrMore { value }).is_empty() }

fn passes_five_or_less<T: Checked + Copy>(value: T) -> Bool {
  check(FiveOrLess { value }).is_empty()
}

fn passes_waivable<T: Checked + Copy>(value: T) -> Bool { check(Waivable { value }).is_empty() }

fn passes_unlimited<T: Checked + Copy>(value: T) -> Bool { check(Unlimited { value }).is_empty() }
