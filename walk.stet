// The walk through a venue's settings record.

import time { Date, TimeOfDay, YearMonth }
import type_parts { Array, Optional, Slice }
import ./collar { Collar, CollarError, Need, Percent, SideSurvey, Stretch, SurveyError }
import ./names { Named }
import ./ranges { Amount, Range, steps_in }
import ./ticks { Band, TableFault, TickTable }
import ./wheres { has_range }

// The path leads from the record to the setting, as in "extension.longest".
pub data Problem { path: Text, fault: Fault }

pub type Fault =
  | out_of_range(value: Text, range: Range)
  | left_out(Range)
  | no_range
  | unsuitable_range(Range)
  | bad_table(TableFault)
  | negative_percent
  | band_outside_table
  | too_little_room(stretch: Stretch, ticks: Int, least_percent: Percent?)
  | survey_refused(SurveyError)

Problem is Shown {
  fn text(self) -> Text {
    reason = match @fault {
      :out_of_range(value, range) => "{value} is outside its range ({range})"
      :left_out(range) => "it's left out, which its range ({range}) doesn't allow"
      :no_range => "no range is declared"
      :unsuitable_range(range) => "its range ({range}) is for another kind of value"
      :bad_table(fault) => "{fault}"
      :negative_percent => "{CollarError.negative_percent}"
      :band_outside_table => "this band isn't in a tick table"
      :too_little_room(stretch, ticks, least_percent) => {
        least = if least_percent is some(percent) { "{Amount.of_decimal(percent)}" } else { "none" }
        "too little room at references {stretch.first} to {stretch.last} "
          + "(ticks needed: {ticks}, least percentage: {least})"
      }
      :survey_refused(error) => "{error}"
    }

    if @path.is_empty() { reason } else { "{@path}: {reason}" }
  }
}

// A problem as the walk holds it. One that has a `band` says that this Band isn't in a table, and
// stands unless a table further out accounts for it.
internal type Finding { problem: Problem, band: Band? = none }

// A need as a record states it, with the collar and the table that have to meet it.
pub data StatedNeed { name: Text, collar: Collar, table: TickTable, need: Need }

// A type that the walk can go through. A record's line gives its fields their ranges.
pub trait Checked reads {
  note Range

  // A type that's a tick table of the venue's own design gives this, to be checked as one too.
  tick_table(self) -> TickTable? uses nothing { none }

  // The room that the type's collars have to leave. A collar is only surveyed if it's stated here.
  // It's optional since dropping an empty list for each value would slow every walk.
  needs(self) -> List<StatedNeed>? uses nothing { none }

  // A list of Bands is a tick table, even if it's empty.
  internal const is_band: Bool = false
  internal as_band(self) -> Band? uses nothing { none }

  // True if there's nothing inside but empty collections and records. It's false of an absent
  // optional and of any variant, since the walk reports those itself if they're left out.
  internal has_nothing_to_check(self) -> Bool uses nothing { false }

  // Checks all but the type's tick_table and needs, so the walk calls it by way of Place.check.
  //
  // This has no claim on purpose. Each venue's release would have to prove it again for each of its
  // own types, which takes a minute or fails on a wide record. The claims are on the steps below.
  internal visit(self, place: Place) -> List<Finding> uses nothing

  else "Give a type of your own a line for Checked with `may read`, or else `skip` the field."
}

// Where the walk is. A range covers all that's inside the field that declares it, so several may
// apply at once.
internal type Place { path: Text = "", ranges: List<Range> = [], has_where_range: Bool = false }

internal fn problems_in(settings: any Checked) -> List<Problem> {
  Place {}.check(settings).map(finding => finding.problem)
}

// A value of any kind may stand for a table or state needs, so those are checked from here and not
// by each kind's visit.
fn Place.check(self, value: any Checked) -> List<Finding> {
  findings = @check_settings(value)
  needs = value.needs() else return findings
  findings + @check_needs(needs)
}

fn Place.check_settings(self, value: any Checked) -> List<Finding> {
  ticks = value.tick_table() else return value.visit(self)
  @check_table(ticks) + account_for(value.visit(self), ticks.bands)
}

// Each of a table's bands clears the first finding on an equal Band, and no other. The tables
// inside this one have had their turn, so a Band belongs to the nearest table that has it to spare.
fn account_for(findings: [Finding], bands: [Band]) -> List<Finding> {
  claim every band: Band {
    count_on(result, band) == max(0, count_on(findings, band) - bands.count(given => given == band))
  }

  claim count_on(result, none) == count_on(findings, none)
  claim result.is_empty() == every finding in findings {
    finding.band is some(band) and count_on(findings, band) <= bands.count(given => given == band)
  }

  var spare = Map<Band, Int>()
  for at, band in bands {
    invariant every other: Band {
      (spare.get(other) else 0) == bands[..at].count(given => given == other)
    }

    spare.increment(band)
  }

  var standing = List<Finding>()
  for at, finding in findings {
    invariant every band: Band {
      (spare.get(band) else 0)
        == max(0, bands.count(given => given == band) - count_on(findings[..at], band))
    }

    invariant every band: Band {
      count_on(standing, band)
        == max(0, count_on(findings[..at], band) - bands.count(given => given == band))
    }

    invariant count_on(standing, none) == count_on(findings[..at], none)

    if finding.band is some(band) and edit spare.get(band) is some(count) and count > 0 {
      count -= 1
    } else {
      standing.push(finding)
    }
  }

  standing
}

spec fn count_on(findings: [Finding], band: Band?) -> Int {
  findings.count(finding => finding.band == band)
}

fn Place.field(self, name: Str, range: Range?) -> Place {
  var ranges = @ranges
  if range is some(declared) { ranges.push(declared) }
  Place { path: if @path.is_empty() { name } else { "{@path}.{name}" }, ranges }
}

fn Place.item(self, at: Int) -> Place { Place { path: "{@path}[{at}]", ranges: @ranges } }

// A Map's key names a setting, so it needs no range, and those around the Map don't cover it. It
// still has to meet the ranges that its own type declares.
fn Place.keys(self) -> Place {
  Place { ..@field("keys", none), ranges: [Range.unlimited()] }
}

// No value can break its type's `where`, so a range there needs no test, but it counts as declared.
fn Place.under(self, is_ranged: Bool) -> Place {
  Place { ..self, has_where_range: @has_where_range or is_ranged }
}

fn Place.finding(self, fault: Fault) -> Finding {
  Finding { problem: Problem { path: @path, fault } }
}

fn Place.check_amount(self, amount: Amount) -> List<Finding> {
  claim result.is_empty()
    == ((@ranges.size > 0 or @has_where_range) and every range in @ranges { range.allows(amount) })

  claim every finding in result { finding.band is none }  // So no table can clear one.

  if @ranges.is_empty() and not @has_where_range { return [@finding(:no_range)] }
  var findings = List<Finding>()
  for range in @ranges {
    match range.includes(amount) {
      some(true) => {}
      some(false) => findings.push(@finding(:out_of_range("{amount}", range)))
      none => findings.push(@finding(:unsuitable_range(range)))
    }
  }

  findings
}

fn Place.check_table(self, stands_for: TickTable?) -> List<Finding> {
  claim result.is_empty() == is_sound(stands_for)

  ticks = stands_for else return []
  ticks.faults().map(fault => @finding(:bad_table(fault)))
}

spec fn is_sound(stands_for: TickTable?) -> Bool {
  if stands_for is some(ticks) { ticks.is_well_formed() }
}

// A key's name may hold a whole table, which is too long to copy into the path of each part. So the
// parts' paths start at the bracket after it, and the rest is only added to those that are found.
fn Place.check_item(self, key: any Named, item: any Checked) -> List<Finding> {
  Place { path: "]", ranges: @ranges }.check(item).map(finding => {
    path = "{@path}[{key.name_in_path()}{finding.problem.path}"
    Finding { problem: Problem { path, fault: finding.problem.fault }, band: finding.band }
  })
}

fn Place.check_items<T: Checked>(self, items: [T]) -> List<Finding> {
  claim every at, item in items { @check_listed(at, item) returns _ }
  claim result.is_empty()
    == (is_sound(table_of(items))
      and every at, item in items { @check_listed(at, item).is_empty() })

  var findings = @check_table(table_of(items))
  for at, item in items { findings.append(@check_listed(at, item)) }
  findings
}

// A list of Bands is a table by itself, so its Bands need no other to account for them.
fn Place.check_listed(self, at: Int, item: any Checked) -> List<Finding> {
  if item.as_band() is some(band) { @item(at).check_band(band) } else { @item(at).check(item) }
}

fn table_of<T: Checked>(items: [T]) -> TickTable? {
  if T.is_band {
    TickTable { bands: items.filter_map(item => item.as_band()) }
  } else {
    none
  }
}

fn Place.check_band(self, band: Band) -> List<Finding> {
  var findings = @field("from", none).check(band.from)

  // An open end is part of a table's form, and not a setting that's left out.
  if band.to is some(end) { findings.append(@field("to", none).check(end)) }
  findings + @field("tick", none).check(band.tick)
}

fn Place.check_tick(self, at: Int, tick: Int) -> List<Finding> {
  @field("bands", none).item(at).field("tick", none).check(tick)
}

// A negative percentage gives no prices, so it doesn't pass whatever its range allows.
fn Place.check_side(self, percent: Percent) -> List<Finding> {
  findings = @check_amount(Amount.of_decimal(percent))
  if percent < 0 { [@finding(:negative_percent)] + findings } else { findings }
}

// A name or a flag needs no range. One that has a range would seem to be checked when it isn't.
fn Place.check_label(self) -> List<Finding> {
  claim result.is_empty() == every range in @ranges { range == Range.unlimited() }

  limits = @ranges.filter(range => range != Range.unlimited())
  limits.map(range => @finding(:unsuitable_range(range)))
}

// A setting that's left out may mean "off" or "no limit", and the package can't tell which.
fn Place.check_left_out(self) -> List<Finding> {
  claim result.is_empty() == every range in @ranges { range.allows_left_out }

  broken = @ranges.filter(range => not range.allows_left_out)
  broken.map(range => @finding(:left_out(range)))
}

fn Place.check_needs(self, needs: [StatedNeed]) -> List<Finding> {
  claim result.is_empty() == every stated in needs { stated.is_met() }

  var findings = List<Finding>()
  for stated in needs {
    findings.append(@field(stated.name, none).check_need(stated))
  }

  findings
}

fn Place.check_need(self, stated: StatedNeed) -> List<Finding> {
  claim result.is_empty() == stated.is_met()

  survey = stated.collar.survey(stated.table, stated.need) catch error {
    return [@finding(:survey_refused(error))]
  }

  @field("below", none).check_room(survey.below, stated.need)
    + @field("above", none).check_room(survey.above, stated.need)
}

pub spec fn StatedNeed.is_met(self) -> Bool {
  @table.is_well_formed()
    and @collar.below >= 0
    and @collar.above >= 0
    and @need.is_sound()
    and not @collar.contains(@need.last, Int.max_value() + 1)
    and @collar.meets(@table, @need)
}

fn Place.check_room(self, side: SideSurvey, need: Need) -> List<Finding> {
  side.stretches.map(stretch => @finding(:too_little_room(stretch, need.ticks, side.least_percent)))
}

// A table needs no range. If it has one, that limits the sizes of its ticks.
TickTable is Checked {
  fn has_nothing_to_check(self) -> Bool { @bands.is_empty() }

  fn visit(self, place: Place) -> List<Finding> {
    claim result.is_empty()
      == (@is_well_formed() and every band in @bands {
        every range in place.ranges { range.allows_steps(steps_in(band.tick)) }
      })

    var findings = place.check_table(self)
    if place.ranges.is_empty() { return findings }
    for at, band in @bands { findings.append(place.check_tick(at, band.tick)) }
    findings
  }
}

// Only a whole table can be checked for its form, so a Band on its own would pass with a zero tick.
Band is Checked {
  is_band = true

  fn as_band(self) -> Band? { self }

  fn visit(self, place: Place) -> List<Finding> {
    [Finding { ..place.finding(:band_outside_table), band: self }] + place.check_band(self)
  }
}

Collar is Checked {
  fn visit(self, place: Place) -> List<Finding> {
    place.field("below", none).check_side(@below) + place.field("above", none).check_side(@above)
  }
}

Int is Checked {
  fn visit(self, place: Place) -> List<Finding> { place.check_amount(Amount.of_whole(self)) }
}

i32 is Checked {
  fn visit(self, place: Place) -> List<Finding> { place.check_amount(Amount.of_whole(self)) }
}

i16 is Checked {
  fn visit(self, place: Place) -> List<Finding> { place.check_amount(Amount.of_whole(self)) }
}

i8 is Checked {
  fn visit(self, place: Place) -> List<Finding> { place.check_amount(Amount.of_whole(self)) }
}

u64 is Checked {
  fn visit(self, place: Place) -> List<Finding> { place.check_amount(Amount.of_whole(self)) }
}

u32 is Checked {
  fn visit(self, place: Place) -> List<Finding> { place.check_amount(Amount.of_whole(self)) }
}

u16 is Checked {
  fn visit(self, place: Place) -> List<Finding> { place.check_amount(Amount.of_whole(self)) }
}

u8 is Checked {
  fn visit(self, place: Place) -> List<Finding> { place.check_amount(Amount.of_whole(self)) }
}

// Without this line, Size's own `where` would count as a range that the venue had declared.
Size is Checked {
  fn visit(self, place: Place) -> List<Finding> { place.check_amount(Amount.of_whole(self)) }
}

every Decimal is Checked {
  fn visit(self, place: Place) -> List<Finding> { place.check_amount(Amount.of_decimal(self)) }
}

F64 is Checked {
  fn visit(self, place: Place) -> List<Finding> { place.check_amount(Amount.of_float(self)) }
}

F32 is Checked {
  fn visit(self, place: Place) -> List<Finding> { place.check_amount(Amount.of_f32(self)) }
}

Duration is Checked {
  fn visit(self, place: Place) -> List<Finding> { place.check_amount(Amount.of_duration(self)) }
}

Bool is Checked {
  fn visit(self, place: Place) -> List<Finding> { place.check_label() }
}

Char is Checked {
  fn visit(self, place: Place) -> List<Finding> { place.check_label() }
}

Text is Checked {
  fn visit(self, place: Place) -> List<Finding> { place.check_label() }
}

Str is Checked {
  fn visit(self, place: Place) -> List<Finding> { place.check_label() }
}

Moment is Checked {
  fn visit(self, place: Place) -> List<Finding> { place.check_label() }
}

// Without these lines, a date would be walked as a record, and a range would apply to its parts.
Date is Checked {
  fn visit(self, place: Place) -> List<Finding> { place.check_label() }
}

YearMonth is Checked {
  fn visit(self, place: Place) -> List<Finding> { place.check_label() }
}

TimeOfDay is Checked {
  fn visit(self, place: Place) -> List<Finding> { place.check_label() }
}

Optional<T: Checked> is Checked {
  fn has_nothing_to_check(self) -> Bool { self is some(value) and value.has_nothing_to_check() }

  fn visit(self, place: Place) -> List<Finding> {
    if self is some(value) { place.check(value) } else { place.check_left_out() }
  }
}

List<T: Checked> is Checked {
  fn has_nothing_to_check(self) -> Bool { @all(item => item.has_nothing_to_check()) }

  fn visit(self, place: Place) -> List<Finding> { place.check_items(self) }
}

Slice<T: Checked> is Checked {
  fn has_nothing_to_check(self) -> Bool { @all(item => item.has_nothing_to_check()) }

  fn visit(self, place: Place) -> List<Finding> { place.check_items(self) }
}

Array<T: Checked, n> is Checked {
  fn has_nothing_to_check(self) -> Bool { @all(item => item.has_nothing_to_check()) }

  fn visit(self, place: Place) -> List<Finding> { place.check_items(self) }
}

Set<T: Checked + Key + Named> is Checked {
  fn has_nothing_to_check(self) -> Bool { @all(item => item.has_nothing_to_check()) }

  fn visit(self, place: Place) -> List<Finding> {
    claim every item in self { place.check_item(item, item) returns _ }
    claim result.is_empty() == every item in self { place.check_item(item, item).is_empty() }

    var findings = List<Finding>()
    for item in self { findings.append(place.check_item(item, item)) }
    findings
  }
}

Map<K: Checked + Key + Named, V: Checked> is Checked {
  fn has_nothing_to_check(self) -> Bool {
    @all((key, value) => key.has_nothing_to_check() and value.has_nothing_to_check())
  }

  fn visit(self, place: Place) -> List<Finding> {
    claim every key, _ in self { place.keys().check_item(key, key) returns _ }
    claim every key, value in self { place.check_item(key, value) returns _ }
    claim result.is_empty() == every key, value in self {
      place.keys().check_item(key, key).is_empty() and place.check_item(key, value).is_empty()
    }

    keys = place.keys()
    var findings = List<Finding>()
    for key, value in self {
      findings.append(keys.check_item(key, key))
      findings.append(place.check_item(key, value))
    }

    findings
  }
}

every record of Checked is Checked {
  fn has_nothing_to_check(self) -> Bool {
    for part<F> in Self {
      if not self[part].has_nothing_to_check() { return false }
    }

    Self.facts.skipped.is_empty()  // There's no telling what a skipped field holds.
  }

  fn visit(self, place: Place) -> List<Finding> {
    var findings = List<Finding>()
    for part<F> in Self {
      name = name_of(part.name, part.index)
      inner = place.field(name, part.note).under(ranged_fields<Self>.has(part.name))
      findings.append(inner.check(self[part]))
    }

    findings
  }
}

every wrapper of Checked is Checked {
  fn has_nothing_to_check(self) -> Bool {
    for part<F> in Self {
      if not self[part].has_nothing_to_check() { return false }
    }

    true
  }

  fn visit(self, place: Place) -> List<Finding> {
    var findings = List<Finding>()
    for part<F> in Self {
      findings.append(place.under(wraps_range<Self>).check(self[part]))
    }

    findings
  }
}

every variant of Checked is Checked {
  fn visit(self, place: Place) -> List<Finding> {
    var findings = List<Finding>()
    if not holds_values<Self>() { findings.append(place.check_label()) }
    match self {
      for case(values) => {
        // A case with nothing to check leaves out the value that a range from outside is for.
        var is_left_out = holds_values<Self>()
        for part<F> in case {
          is_left_out = is_left_out and values[part].has_nothing_to_check()
        }

        if is_left_out {
          findings.append(place.field(case.name, none).check_left_out())
        }

        if case.size == 0 {
          // Its own range would limit nothing.
          findings.append(Place { path: place.path }.field(case.name, case.note).check_label())
        }

        in_case = place.field(case.name, case.note)
        for part<F> in case {
          if case.size == 1 {
            findings.append(in_case.check(values[part]))
          } else {
            findings.append(in_case.field(name_of(part.name, part.index), none).check(values[part]))
          }
        }
      }
    }

    findings
  }
}

// These are constants, so that a `where` is read once, when the program is built.
const wraps_range<W: wrapper of Checked>: Bool = has_range(W.facts.rules, "", [])
const ranged_fields<R: record of Checked>: List<Str> = find_ranged_fields<R>()

fn find_ranged_fields<R: record of Checked>() -> List<Str> {
  var fields = copy R.facts.skipped
  for part<F> in R { fields.push(part.name) }
  fields.filter(field => has_range(R.facts.rules, field, fields))
}

// If none of its cases holds a value, a variant is just a choice of names.
fn holds_values<V: variant of Checked>() -> Bool {
  for case in V {
    if case.size > 0 { return true }
  }

  false
}

// The parts of a tuple, and often those of a case, have no names.
fn name_of(name: Str, index: Int) -> Text {
  if name.is_empty() { "{index}" } else { name }
}
