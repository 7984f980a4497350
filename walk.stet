// The walk through a venue's settings record.

part kinds/scalars, kinds/collections, kinds/declared, kinds/auction

import time { Date, TimeOfDay, YearMonth }
import type_parts { Array, Optional, Slice }
import ./collar { Collar, Need, Percent, SideSurvey }
import ./names { Named }
import ./problems { Fault, Problem }
import ./ranges { Amount, Range, steps_in }
import ./ticks { Band, TickTable }
import ./wheres { has_range }

// A problem as the walk holds it. One that has a `band` says that this Band isn't in a table, and
// stands unless a table further out accounts for it.
internal type Finding { problem: Problem, band: Band? = none }

// A need as a record states it, with the collar and the table that have to meet it.
pub data StatedNeed { name: Text, collar: Collar, table: TickTable, need: Need }

// A type that the walk can go through. A record's line gives its fields their ranges.
pub trait Checked reads {
  note Range

  // A type that's a tick table of the venue's own design gives this, to be checked as one too.
  tick_table(self) -> TickTable? uses nothing { none }

  // The room that the type's collars have to leave. A collar is only surveyed if it's stated here.
  // It's optional since dropping an empty list for each value would slow every walk.
  needs(self) -> List<StatedNeed>? uses nothing { none }

  // A list of Bands is a tick table, even if it's empty.
  internal const is_band: Bool = false
  internal as_band(self) -> Band? uses nothing { none }

  // True if there's nothing inside but empty collections and records. It's false of an absent
  // optional and of any variant, since the walk reports those itself if they're left out.
  internal has_nothing_to_check(self) -> Bool uses nothing { false }

  // Checks all but the type's tick_table and needs, so the walk calls it by way of Place.check.
  //
  // This has no claim on purpose. Each venue's release would have to prove it again for each of its
  // own types, which takes a minute or fails on a wide record. The claims are on the steps below.
  internal visit(self, place: Place) -> List<Finding> uses nothing

  else "Give a type of your own a line for Checked with `may read`, or else `skip` the field."
}

// Where the walk is. A range covers all that's inside the field that declares it, so several may
// apply at once.
internal type Place { path: Text = "", ranges: List<Range> = [], has_where_range: Bool = false }

internal fn problems_in(settings: any Checked) -> List<Problem> {
  Place {}.check(settings).map(finding => finding.problem)
}

// A value of any kind may stand for a table or state needs, so those are checked from here and not
// by each kind's visit.
fn Place.check(self, value: any Checked) -> List<Finding> {
  findings = @check_settings(value)
  needs = value.needs() else return findings
  findings + @check_needs(needs)
}

fn Place.check_settings(self, value: any Checked) -> List<Finding> {
  ticks = value.tick_table() else return value.visit(self)
  @check_table(ticks) + account_for(value.visit(self), ticks.bands)
}

// Each of a table's bands clears the first finding on an equal Band, and no other. The tables
// inside this one have had their turn, so a Band belongs to the nearest table that has it to spare.
fn account_for(findings: [Finding], bands: [Band]) -> List<Finding> {
  claim every band: Band {
    count_on(result, band) == max(0, count_on(findings, band) - bands.count(given => given == band))
  }

  claim count_on(result, none) == count_on(findings, none)
  claim result.is_empty() == every finding in findings {
    finding.band is some(band) and count_on(findings, band) <= bands.count(given => given == band)
  }

  var spare = Map<Band, Int>()
  for at, band in bands {
    invariant every other: Band {
      (spare.get(other) else 0) == bands[..at].count(given => given == other)
    }

    spare.increment(band)
  }

  var standing = List<Finding>()
  for at, finding in findings {
    invariant every band: Band {
      (spare.get(band) else 0)
        == max(0, bands.count(given => given == band) - count_on(findings[..at], band))
    }

    invariant every band: Band {
      count_on(standing, band)
        == max(0, count_on(findings[..at], band) - bands.count(given => given == band))
    }

    invariant count_on(standing, none) == count_on(findings[..at], none)

    if finding.band is some(band) and edit spare.get(band) is some(count) and count > 0 {
      count -= 1
    } else {
      standing.push(finding)
    }
  }

  standing
}

spec fn count_on(findings: [Finding], band: Band?) -> Int {
  findings.count(finding => finding.band == band)
}

fn Place.field(self, name: Str, range: Range?) -> Place {
  var ranges = @ranges
  if range is some(declared) { ranges.push(declared) }
  Place { path: if @path.is_empty() { name } else { "{@path}.{name}" }, ranges }
}

fn Place.item(self, at: Int) -> Place { Place { path: "{@path}[{at}]", ranges: @ranges } }

// No value can break its type's `where`, so a range there needs no test, but it counts as declared.
fn Place.under(self, is_ranged: Bool) -> Place {
  Place { ..self, has_where_range: @has_where_range or is_ranged }
}

fn Place.finding(self, fault: Fault) -> Finding {
  Finding { problem: Problem { path: @path, fault } }
}

fn Place.check_amount(self, amount: Amount) -> List<Finding> {
  claim result.is_empty()
    == ((@ranges.size > 0 or @has_where_range) and every range in @ranges { range.allows(amount) })

  claim every finding in result { finding.band is none }  // So no table can clear one.

  if @ranges.is_empty() and not @has_where_range { return [@finding(:no_range)] }
  var findings = List<Finding>()
  for range in @ranges {
    match range.includes(amount) {
      some(true) => {}
      some(false) => findings.push(@finding(:out_of_range("{amount}", range)))
      none => findings.push(@finding(:unsuitable_range(range)))
    }
  }

  findings
}

fn Place.check_table(self, stands_for: TickTable?) -> List<Finding> {
  claim result.is_empty() == is_sound(stands_for)

  ticks = stands_for else return []
  ticks.faults().map(fault => @finding(:bad_table(fault)))
}

spec fn is_sound(stands_for: TickTable?) -> Bool {
  if stands_for is some(ticks) { ticks.is_well_formed() }
}

// A name or a flag needs no range. One that has a range would seem to be checked when it isn't.
fn Place.check_label(self) -> List<Finding> {
  claim result.is_empty() == every range in @ranges { range == Range.unlimited() }

  limits = @ranges.filter(range => range != Range.unlimited())
  limits.map(range => @finding(:unsuitable_range(range)))
}

// A setting that's left out may mean "off" or "no limit", and the package can't tell which.
fn Place.check_left_out(self) -> List<Finding> {
  claim result.is_empty() == every range in @ranges { range.allows_left_out }

  broken = @ranges.filter(range => not range.allows_left_out)
  broken.map(range => @finding(:left_out(range)))
}

fn Place.check_needs(self, needs: [StatedNeed]) -> List<Finding> {
  claim result.is_empty() == every stated in needs { stated.is_met() }

  var findings = List<Finding>()
  for stated in needs {
    findings.append(@field(stated.name, none).check_need(stated))
  }

  findings
}

fn Place.check_need(self, stated: StatedNeed) -> List<Finding> {
  claim result.is_empty() == stated.is_met()

  survey = stated.collar.survey(stated.table, stated.need) catch error {
    return [@finding(:survey_refused(error))]
  }

  @field("below", none).check_room(survey.below, stated.need)
    + @field("above", none).check_room(survey.above, stated.need)
}

pub spec fn StatedNeed.is_met(self) -> Bool {
  @table.is_well_formed()
    and @collar.below >= 0
    and @collar.above >= 0
    and @need.is_sound()
    and not @collar.contains(@need.last, Int.max_value() + 1)
    and @collar.meets(@table, @need)
}

fn Place.check_room(self, side: SideSurvey, need: Need) -> List<Finding> {
  side.stretches.map(stretch => @finding(:too_little_room(stretch, need.ticks, side.least_percent)))
}
