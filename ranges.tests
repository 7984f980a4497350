type Cents = Decimal(2)
type Fine = Decimal(18)

test "an integer is in a range just when it's between the ends" (low: Int, high: Int, number: Int) {
  expect Range.between(low, high).includes(number.amount()) == (low <= number <= high)
  expect Range.at_least(low).includes(number.amount()) == (low <= number)
  expect Range.at_most(high).includes(number.amount()) == (number <= high)
  expect Range.unlimited().includes(number.amount()) == true
}

test "both ends are included, and the next value out isn't" {
  range = Range.between(30s, 5m)
  expect range.includes(each(30s, 5m).amount()) == true
  expect range.includes(each(30s - 1us, 5m + 1us).amount()) == false
}

test "numbers with different places are compared by their exact values" {
  range = Range.between(Cents(0.5), Cents(2))
  expect range.includes(Amount.of_decimal(each<Fine>(0.5, 2))) == true
  expect range.includes(Amount.of_decimal(each<Fine>(0.499999999999999999, 2.000000000000000001)))
    == false
  expect range.includes(Int(2).amount()) == true
  expect Range.at_most(Int.max_value() - 1).includes(Int.max_value().amount()) == false
}

test "a float that's written as a bound is at that bound" {
  range = Range.between(Cents(0.1), Cents(0.3))
  expect range.includes(Amount.of_float(each(0.1, 0.3))) == true
  expect range.includes(Amount.of_float(each(0.09, 0.1 + 0.2, F64.infinity()))) == false
}

test "a float can be compared with any exact bound" (whole: Int, units: Int) {
  expect Range.at_least(whole).includes(Amount.of_float(1e19)) == true
  expect Range.at_most(Fine.units(units)).includes(Amount.of_float(10.0)) == false
}

type Whole = Decimal(0)

// Dividing two floats that are exact rounds just once, so this finds the bound's float without
// text.
fn expect_float_edge<D: Decimal + Bound>(bound: D) {
  nearest = F64(bound.units) / F64(Int(10).pow(D.places))
  range = Range.between(bound, bound)
  expect range.includes(Amount.of_float(nearest)) == true
  for bits in [nearest.bits() -% 1, nearest.bits() + 1] {
    expect range.includes(Amount.of_float(F64.from_bits(bits))) == false
  }
}

test "the floats on either side of a bound's nearest one aren't at that bound" (units: i32) {
  scaled = Int(units) * each(1, 1_000)  // Trailing zeros are dropped only after the point.
  expect_float_edge(Whole.units(scaled))
  expect_float_edge(Cents.units(scaled))
  expect_float_edge(Fine.units(scaled))
}

test "a Decimal is compared exactly with a bound that has other places" (cents: Int, whole: Int) {
  number = Cents.units(cents)
  for bound in [whole, cents / 100] {
    expect Range.at_most(bound).includes(Amount.of_decimal(number))
      == (i128(cents) <= i128(bound) * 100)
    expect Range.at_most(number).includes(bound.amount()) == (i128(bound) * 100 <= i128(cents))
  }
}

test "a range whose ends are the wrong way round allows nothing" (number: Int) {
  expect Range.between(5, 1).includes(number.amount()) == false
}

test "NaN meets no bound" {
  expect each(Range.at_least(0), Range.at_most(0)).includes(Amount.of_float(0.0 / 0.0)) == false
}

test "a duration isn't compared with a number" {
  expect Range.at_most(60).includes(30s.amount()) is none
  expect Range.at_least(1s).includes(each(Int(30).amount(), Amount.of_float(30.0))) is none
}

test "a range prints as it was declared" {
  expect "{Range.between(Cents(0.5), Cents(20))}" == "0.5 to 20"
  expect "{Range.at_least(30s)}" == "30s or more"
  expect "{Range.at_most(-3)}" == "-3 or less"
  expect "{Range.unlimited()}" == "unlimited"
}

test "a range says if it lets a setting be left out" {
  expect "{Range.between(0, 3).or_left_out()}" == "0 to 3, or left out"
  expect "{Range.at_least(30s).or_left_out()}" == "30s or more, or left out"
  expect "{Range.at_most(3).or_left_out().or_left_out()}" == "3 or less, or left out"
}

test "or_left_out changes nothing about an unlimited range" {
  expect Range.unlimited().or_left_out() == Range.unlimited()
  expect "{Range.unlimited().or_left_out()}" == "unlimited"
}
