// Laws that take several calls to state, proved for the code that a venue runs.

part proofs/passes, proofs/fields, proofs/tables, proofs/kept_bands, proofs/left_out
part proofs/limits, proofs/needs, proofs/venue

import time { Date, TimeOfDay, YearMonth }
import ./auctionsheet { Band, Checked, Collar, Need, Side, StatedNeed, Stretch, TickTable, check }
import ./collar { CollarError, DayLimits, Percent }
import ./ranges { Amount, Range }

pub proof fn integers_are_compared_exactly(low: Int, high: Int, number: Int) {
  require Int.min_value() <= number <= u64.max_value()

  spec amount = Amount.of_whole(number)

  claim Range.between(low, high).includes(amount) == some(low <= number <= high)
  claim Range.at_least(low).includes(amount) == some(low <= number)
  claim Range.at_most(high).includes(amount) == some(number <= high)
  claim Range.unlimited().includes(amount) == some(true)
}

pub proof fn percentages_are_compared_exactly(low: Percent, high: Percent, percent: Percent) {
  spec amount = Amount.of_decimal(percent)

  claim Range.between(low, high).includes(amount) == some(low <= percent <= high)
  claim Range.at_least(low).includes(amount) == some(low <= percent)
  claim Range.at_most(high).includes(amount) == some(percent <= high)
}

pub proof fn durations_are_compared_exactly(low: Duration, high: Duration, length: Duration) {
  spec amount = Amount.of_duration(length)

  claim Range.between(low, high).includes(amount) == some(low <= length <= high)
  claim Range.at_least(low).includes(amount) == some(low <= length)
  claim Range.at_most(high).includes(amount) == some(length <= high)
}

pub proof fn or_left_out_limits_values_as_before(range: Range, amount: Amount) {
  claim range.or_left_out().includes(amount) == range.includes(amount)
}

pub proof fn only_a_venue_can_let_a_limit_be_left_out(low: Int, high: Int, range: Range) {
  claim not Range.between(low, high).allows_left_out
  claim not Range.at_least(low).allows_left_out and not Range.at_most(high).allows_left_out
  claim range.or_left_out().allows_left_out and Range.unlimited().allows_left_out
  claim Range.unlimited().or_left_out() == Range.unlimited()
}
