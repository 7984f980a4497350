// The walk through a venue's settings record. It carries the ranges in, and brings findings out.
// What it does at each kind of type is in kinds/.

part kinds/scalars, kinds/collections, kinds/declared, kinds/auction

import time { Date, TimeOfDay, YearMonth }
import type_parts { Array, Optional, Slice }
import ./collar { Collar, Percent }
import ./findings {
  Finding, account_for, at_index, at_key, count_on, in_field, in_part, problems_of,
}
import ./names { Named }
import ./needs { StatedNeed, check_needs }
import ./problems { Problem }
import ./ranges { Amount, Range, steps_in }
import ./ticks { Band, TickTable }
import ./wheres { has_range_on_field, has_range_on_it }

// A type that the walk can go through. A record's line gives its fields their ranges.
pub trait Checked reads {
  note Range

  // A type that's a tick table of the venue's own design gives this, to be checked as one too.
  tick_table(self) -> TickTable? uses nothing { none }

  // The room that the type's collars have to leave. A collar is only surveyed if it's stated here.
  // It's optional since dropping an empty list for each value would slow every walk.
  needs(self) -> List<StatedNeed>? uses nothing { none }

  // A list of Bands is a tick table, even if it's empty.
  internal const is_band: Bool = false
  internal as_band(self) -> Band? uses nothing { none }

  // True if the value is made of nothing but empty collections and records, at any depth. An absent
  // optional or a variant doesn't count, since the walk reports those itself if they're left out.
  internal is_empty_throughout(self) -> Bool uses nothing { false }

  // Checks all but the type's tick_table and needs, so the walk calls it by way of Place.check.
  //
  // This has no claim on purpose. Each venue's release would have to prove it again for each of its
  // own types, which takes a minute or fails on a wide record. The claims are on its steps.
  internal visit(self, place: Place) -> List<Finding> uses nothing

  else "Give a type of your own a line for Checked with `may read`, or else `skip` the field."
}

// What covers the value that the walk has reached. A range covers all that's inside the field that
// declares it, so several may apply at once. The outermost comes first.
internal type Place { ranges: List<Range> = [], has_where_range: Bool = false }

internal fn problems_in(settings: any Checked) -> List<Problem> {
  problems_of(Place {}.check(settings))
}

// A value of any kind may stand for a table or state needs, so those are checked from here and not
// by each kind's visit.
fn Place.check(self, value: any Checked) -> List<Finding> {
  findings = @check_with_own_table(value)
  needs = value.needs() else return findings
  findings + check_needs(needs)
}

// Checks the value, and any table that it gives, which accounts for the Bands that it keeps.
fn Place.check_with_own_table(self, value: any Checked) -> List<Finding> {
  ticks = value.tick_table() else return value.visit(self)
  check_table(ticks) + account_for(value.visit(self), ticks.bands)
}

// A part of a value is covered by the value's ranges, and by any that's declared on the part. A
// range in a `where` isn't passed on, since it compares the value as a whole: a list that's at most
// [5] may still be [1, 99].
fn Place.part(self, range: Range? = none) -> Place {
  var ranges = @ranges
  if range is some(declared) { ranges.push(declared) }
  Place { ranges }
}

// No value can break its type's `where`, so a range there needs no test, but it counts as declared.
fn Place.with_where(self, is_ranged: Bool) -> Place {
  Place { ..self, has_where_range: @has_where_range or is_ranged }
}

fn Place.check_amount(self, amount: Amount) -> List<Finding> {
  claim result.is_empty()
    == ((@ranges.size > 0 or @has_where_range) and every range in @ranges { range.allows(amount) })

  // Each finding is a fault and not a kept Band, so no table can clear one.
  claim every band: Band { count_on(result, band) == 0 }
  claim count_on(result, none) == result.size

  if @ranges.is_empty() and not @has_where_range { return [Finding.of(:no_range)] }
  var findings = List<Finding>()
  for range in @ranges {
    match range.includes(amount) {
      some(true) => {}
      some(false) => findings.push(Finding.of(:out_of_range("{amount}", range)))
      none => findings.push(Finding.of(:unsuitable_range(range)))
    }
  }

  findings
}

fn check_table(given: TickTable?) -> List<Finding> {
  claim result.is_empty() == is_well_formed_if_any(given)

  ticks = given else return []
  ticks.faults().map(fault => Finding.of(:bad_table(fault)))
}

spec fn is_well_formed_if_any(given: TickTable?) -> Bool {
  if given is some(ticks) { ticks.is_well_formed() }
}

// A name or a flag needs no range. One that has a range would seem to be checked when it isn't.
fn Place.check_label(self) -> List<Finding> {
  claim result.is_empty() == every range in @ranges { range == Range.unlimited() }

  limits = @ranges.filter(range => range != Range.unlimited())
  limits.map(range => Finding.of(:unsuitable_range(range)))
}

// A setting that's left out may mean "off" or "no limit", and the package can't tell which.
fn Place.check_left_out(self) -> List<Finding> {
  claim result.is_empty() == every range in @ranges { range.allows_left_out }

  broken = @ranges.filter(range => not range.allows_left_out)
  broken.map(range => Finding.of(:left_out(range)))
}
