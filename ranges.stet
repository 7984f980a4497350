// The ranges that a venue declares on its settings, and how a value is compared with one.

// A setting's value or a range's bound. Its text is kept for reports.
internal type Amount { value: Value, text: Text }

// An exact number counts steps of 10^-18, so that every integer and Decimal is on one scale.
type Value = exact(i128) | float(F64) | duration(Duration)

const exact_places = 18

internal fn Amount.of_whole(number: i128) -> Amount {
  proved require -(1 << 64) <= number <= 1 << 64
  claim result.value is :exact(steps) and steps == steps_in(number)

  Amount { value: :exact(number * 1_000_000_000_000_000_000), text: "{number}" }
}

internal fn Amount.of_decimal<D: Decimal>(number: D) -> Amount {
  claim result.value is :exact(steps) and steps == steps_in_decimal(number)

  scale = Int(10).checked_pow(exact_places - D.places) else panic("a Decimal has at most 18 places")
  text = number.text().without_trailing_zeros()
  Amount { value: :exact(i128(number.units) * scale), text }
}

internal fn Amount.of_float(number: F64) -> Amount {
  Amount { value: :float(number), text: "{number}" }
}

// An F32 counts as the decimal that it prints as. Widening 0.1 would put it above a bound of 0.1.
internal fn Amount.of_f32(number: F32) -> Amount {
  if not number.is_finite() { return Amount.of_float(number) }
  Amount.of_float("{number}".to_float() else panic("a finite float prints as a number"))
}

internal fn Amount.of_duration(length: Duration) -> Amount {
  Amount { value: :duration(length), text: "{length}" }
}

Amount is Equal

Amount is Shown {
  fn text(self) -> Text { @text }
}

// Returns none if one is a duration and the other is a number.
fn is_at_most(a: Amount, b: Amount) -> Bool? {
  match (a.value, b.value) {
    (:exact(x), :exact(y)) => x <= y
    (:duration(x), :duration(y)) => x <= y
    (:duration(_), _) | (_, :duration(_)) => none
    else => a.nearest_float() <= b.nearest_float()
  }
}

// Going by the text rounds just once, so a bound of 0.1 is the very float that 0.1 is written as.
fn Amount.nearest_float(self) -> F64 {
  if @value is :float(number) { return number }
  @text.to_float() else panic("an exact number's text is a decimal")
}

// What a range's end can be. A float can't, since it would blur the edge for exact settings.
pub trait Bound {
  internal amount(self) -> Amount uses nothing
    claim result.value is not :float(_)

  else "A bound is an Int, a Duration or a Decimal, such as Percent(0.5)."
}

Int is Bound {
  fn amount(self) -> Amount { Amount.of_whole(self) }
}

Duration is Bound {
  fn amount(self) -> Amount { Amount.of_duration(self) }
}

every Decimal is Bound {
  fn amount(self) -> Amount { Amount.of_decimal(self) }
}

// The values that a setting may have. Both ends are included.
pub type Range { low: Amount?, high: Amount?, internal readonly allows_left_out: Bool = false }
  claim @low?.value is not some(:float(_)) and @high?.value is not some(:float(_))

  // There's only one range with no ends, so `==` tells whether a range is a limit.
  claim if @low is none and @high is none { @allows_left_out }

Range is Equal

pub fn Range.between<B: Bound>(low: B, high: B) -> Range {
  Range { low: low.amount(), high: high.amount() }
}

pub fn Range.at_least(low: any Bound) -> Range { Range { low: low.amount(), high: none } }

pub fn Range.at_most(high: any Bound) -> Range { Range { low: none, high: high.amount() } }

// Declares that any value will do, or none, as for an id.
pub fn Range.unlimited() -> Range { Range { low: none, high: none, allows_left_out: true } }

// Lets a setting be left out, as far as this range goes. One that's there is limited as before.
pub fn Range.or_left_out(self) -> Range { Range { ..self, allows_left_out: true } }

Range is Shown {
  fn text(self) -> Text {
    ends = match (@low, @high) {
      (some(low), some(high)) => "{low} to {high}"
      (some(low), none) => "{low} or more"
      (none, some(high)) => "{high} or less"
      (none, none) => return "unlimited"
    }

    if @allows_left_out { "{ends}, or left out" } else { ends }
  }
}

// Returns none if the range is of another kind than the amount.
internal fn Range.includes(self, amount: Amount) -> Bool? {
  claim (result == some(true)) == @allows(amount)

  // A range of the wrong kind is never reported as a value that's outside it, nor the reverse.
  claim (result is none) == [@low, @high].any(end => {
    end is some(bound) and (bound.value is :duration(_)) != (amount.value is :duration(_))
  })

  is_high_enough = if @low is some(low) { try is_at_most(low, amount) } else { true }
  is_low_enough = if @high is some(high) { try is_at_most(amount, high) } else { true }
  is_high_enough and is_low_enough
}

internal spec fn steps_in(number: Int) -> Int { number * Int(10).pow(18) }

internal spec fn steps_in_decimal<D: Decimal>(number: D) -> Int {
  number.units * Int(10).pow(18 - D.places)
}

internal spec fn Range.allows(self, amount: Amount) -> Bool {
  match amount.value {
    :exact(steps) => @allows_steps(steps)
    :float(number) => @allows_float(number)
    :duration(length) => @allows_duration(length)
  }
}

// Each end that the range has is a number, and the number with these steps isn't beyond it.
internal spec fn Range.allows_steps(self, steps: Int) -> Bool {
  (if @low is some(low) { low.value is :exact(least) and least <= steps })
    and (if @high is some(high) { high.value is :exact(most) and steps <= most })
}

internal spec fn Range.allows_duration(self, length: Duration) -> Bool {
  (if @low is some(low) { low.value is :duration(least) and least <= length })
    and (if @high is some(high) { high.value is :duration(most) and length <= most })
}

// This shares nearest_float with the code, so only tests check that.
internal spec fn Range.allows_float(self, number: F64) -> Bool {
  (if @low is some(low) { low.value is :exact(_) and low.nearest_float() <= number })
    and (if @high is some(high) { high.value is :exact(_) and number <= high.nearest_float() })
}
