// The walk through a venue's settings record.

import time { Date, TimeOfDay, YearMonth }
import type_parts { Array, Optional, Rule, Slice }
import ./collar { Collar, CollarError, Need, Percent, SideSurvey, Stretch, SurveyError }
import ./ranges { Amount, Range, steps_in }
import ./ticks { Band, TableFault, TickTable }

// The path leads from the record to the setting, as in "extension.longest".
pub data Problem { path: Text, fault: Fault }

pub type Fault =
  | out_of_range(value: Text, range: Range)
  | left_out(Range)
  | no_range
  | unsuitable_range(Range)
  | bad_table(TableFault)
  | negative_percent
  | band_outside_table
  | too_little_room(stretch: Stretch, ticks: Int, least_percent: Percent?)
  | survey_refused(SurveyError)

Problem is Shown {
  fn text(self) -> Text {
    reason = match @fault {
      :out_of_range(value, range) => "{value} is outside its range ({range})"
      :left_out(range) => "it's left out, which its range ({range}) doesn't allow"
      :no_range => "no range is declared"
      :unsuitable_range(range) => "its range ({range}) is for another kind of value"
      :bad_table(fault) => "{fault}"
      :negative_percent => "{CollarError.negative_percent}"
      :band_outside_table => "this band isn't in a tick table"
      :too_little_room(stretch, ticks, least_percent) => {
        least = if least_percent is some(percent) { "{Amount.of_decimal(percent)}" } else { "none" }
        "too little room at references {stretch.first} to {stretch.last} "
          + "(ticks needed: {ticks}, least percentage: {least})"
      }
      :survey_refused(error) => "{error}"
    }

    if @path.is_empty() { reason } else { "{@path}: {reason}" }
  }
}

// A need as a record states it, with the collar and the table that have to meet it.
pub data StatedNeed { name: Text, collar: Collar, table: TickTable, need: Need }

// A type that the walk can go through. A record's line gives its fields their ranges.
pub trait Checked reads {
  note Range

  // A type that's a tick table of the venue's own design gives this, to be checked as one too.
  tick_table(self) -> TickTable? uses nothing { none }

  // The room that the type's collars have to leave. A collar is only surveyed if it's stated here.
  // It's optional since dropping an empty list for each value would slow every walk.
  needs(self) -> List<StatedNeed>? uses nothing { none }

  // A list of Bands is a tick table, even if it's empty.
  internal const is_band: Bool = false
  internal as_band(self) -> Band? uses nothing { none }

  // Checks all but the type's tick_table and needs, so the walk calls it by way of Place.check.
  //
  // This has no claim on purpose. Each venue's release would have to prove it again for each of its
  // own types, which takes a minute or fails on a wide record. The claims are on the steps below.
  internal visit(self, place: Place) -> List<Problem> uses nothing

  else "Give a type of your own a line for Checked with `may read`, or else `skip` the field."
}

// Where the walk is. A range covers all that's inside the field that declares it, so several may
// apply at once.
internal type Place {
  path: Text = "",
  ranges: List<Range> = [],
  has_where_range: Bool = false,
  tables: List<Frozen<Set<Band>>> = [],  // The bands of each table that the place is inside.
}

internal fn problems_in(settings: any Checked) -> List<Problem> { Place {}.check(settings) }

// A value of any kind may stand for a table or state needs, so those are checked from here and not
// by each kind's visit.
fn Place.check(self, value: any Checked) -> List<Problem> {
  problems = @check_settings(value)
  needs = value.needs() else return problems
  problems + @check_needs(needs)
}

fn Place.check_settings(self, value: any Checked) -> List<Problem> {
  ticks = value.tick_table() else return value.visit(self)
  @check_table(ticks) + value.visit(@enter(ticks))
}

fn Place.field(self, name: Str, range: Range?) -> Place {
  var ranges = @ranges
  if range is some(declared) { ranges.push(declared) }
  Place { path: if @path.is_empty() { name } else { "{@path}.{name}" }, ranges, tables: @tables }
}

fn Place.item(self, key: any Shown) -> Place {
  Place { path: "{@path}[{key}]", ranges: @ranges, tables: @tables }
}

// A Map's key names a setting, so it needs no range, and those around the Map don't cover it. It
// still has to meet the ranges that its own type declares.
fn Place.keys(self) -> Place {
  Place { ..@field("keys", none), ranges: [Range.unlimited()] }
}

// No value can break its type's `where`, so a range there needs no test, but it counts as declared.
fn Place.under(self, rules: [Rule], part: Str) -> Place {
  is_ranged = rules.any(rule => {
    rule.range is some(range) and range.part == part and range.unit == :number
  })

  Place { ..self, has_where_range: @has_where_range or is_ranged }
}

fn Place.problem(self, fault: Fault) -> Problem { Problem { path: @path, fault } }

fn Place.check_amount(self, amount: Amount) -> List<Problem> {
  claim result.is_empty()
    == ((@ranges.size > 0 or @has_where_range) and every range in @ranges { range.allows(amount) })

  if @ranges.is_empty() and not @has_where_range { return [@problem(:no_range)] }
  var problems = List<Problem>()
  for range in @ranges {
    match range.includes(amount) {
      some(true) => {}
      some(false) => problems.push(@problem(:out_of_range("{amount}", range)))
      none => problems.push(@problem(:unsuitable_range(range)))
    }
  }

  problems
}

fn Place.check_table(self, stands_for: TickTable?) -> List<Problem> {
  claim result.is_empty() == is_sound(stands_for)

  ticks = stands_for else return []
  ticks.faults().map(fault => @problem(:bad_table(fault)))
}

spec fn is_sound(stands_for: TickTable?) -> Bool {
  if stands_for is some(ticks) { ticks.is_well_formed() }
}

// The place for the parts of a value that may stand for a table.
fn Place.enter(self, stands_for: TickTable?) -> Place {
  var inside = self
  if stands_for is some(ticks) { inside.tables.push(Frozen.of(Set.of(ticks.bands))) }
  inside
}

fn Place.check_item(self, key: any Shown, item: any Checked) -> List<Problem> {
  @item(key).check(item)
}

fn Place.check_items<T: Checked>(self, items: [T]) -> List<Problem> {
  spec each_in = @enter(table_of(items))

  claim @enter(table_of(items)) returns _
  claim every at, item in items { each_in.check_item(at, item) returns _ }
  claim result.is_empty()
    == (is_sound(table_of(items))
      and every at, item in items { each_in.check_item(at, item).is_empty() })

  ticks = table_of(items)
  inside = @enter(ticks)
  var problems = @check_table(ticks)
  for at, item in items { problems.append(inside.check_item(at, item)) }
  problems
}

fn table_of<T: Checked>(items: [T]) -> TickTable? {
  if T.is_band {
    TickTable { bands: items.filter_map(item => item.as_band()) }
  } else {
    none
  }
}

fn Place.check_tick(self, at: Int, tick: Int) -> List<Problem> {
  @field("bands", none).item(at).field("tick", none).check(tick)
}

// A negative percentage gives no prices, so it doesn't pass whatever its range allows.
fn Place.check_side(self, percent: Percent) -> List<Problem> {
  problems = @check_amount(Amount.of_decimal(percent))
  if percent < 0 { [@problem(:negative_percent)] + problems } else { problems }
}

// A name or a flag needs no range. One that has a range would seem to be checked when it isn't.
fn Place.check_label(self) -> List<Problem> {
  claim result.is_empty() == every range in @ranges { range == Range.unlimited() }

  limits = @ranges.filter(range => range != Range.unlimited())
  limits.map(range => @problem(:unsuitable_range(range)))
}

// A setting that's left out may mean "off" or "no limit", and the package can't tell which.
fn Place.check_left_out(self) -> List<Problem> {
  claim result.is_empty() == every range in @ranges { range.allows_left_out }

  broken = @ranges.filter(range => not range.allows_left_out)
  broken.map(range => @problem(:left_out(range)))
}

fn Place.check_needs(self, needs: [StatedNeed]) -> List<Problem> {
  claim result.is_empty() == every stated in needs { stated.is_met() }

  var problems = List<Problem>()
  for stated in needs {
    problems.append(@field(stated.name, none).check_need(stated))
  }

  problems
}

fn Place.check_need(self, stated: StatedNeed) -> List<Problem> {
  claim result.is_empty() == stated.is_met()

  survey = stated.collar.survey(stated.table, stated.need) catch error {
    return [@problem(:survey_refused(error))]
  }

  @field("below", none).check_room(survey.below, stated.need)
    + @field("above", none).check_room(survey.above, stated.need)
}

pub spec fn StatedNeed.is_met(self) -> Bool {
  @table.is_well_formed()
    and @collar.below >= 0
    and @collar.above >= 0
    and @need.is_sound()
    and not @collar.contains(@need.last, Int.max_value() + 1)
    and @collar.meets(@table, @need)
}

fn Place.check_room(self, side: SideSurvey, need: Need) -> List<Problem> {
  side.stretches.map(stretch => @problem(:too_little_room(stretch, need.ticks, side.least_percent)))
}

// A table needs no range. If it has one, that limits the sizes of its ticks.
TickTable is Checked {
  fn visit(self, place: Place) -> List<Problem> {
    claim result.is_empty()
      == (@is_well_formed() and every band in @bands {
        every range in place.ranges { range.allows_steps(steps_in(band.tick)) }
      })

    var problems = place.check_table(self)
    if place.ranges.is_empty() { return problems }
    for at, band in @bands { problems.append(place.check_tick(at, band.tick)) }
    problems
  }
}

// Only a whole table can be checked for its form, so a Band on its own would pass with a zero tick.
Band is Checked {
  is_band = true

  fn as_band(self) -> Band? { self }

  fn visit(self, place: Place) -> List<Problem> {
    var problems = List<Problem>()
    is_in_table = place.tables.any(bands => bands.value.has(self))
    if not is_in_table { problems.push(place.problem(:band_outside_table)) }
    problems.append(place.field("from", none).check(@from))

    // An open end is part of a table's form, and not a setting that's left out.
    if @to is some(end) { problems.append(place.field("to", none).check(end)) }
    problems + place.field("tick", none).check(@tick)
  }
}

Collar is Checked {
  fn visit(self, place: Place) -> List<Problem> {
    place.field("below", none).check_side(@below) + place.field("above", none).check_side(@above)
  }
}

Int is Checked {
  fn visit(self, place: Place) -> List<Problem> { place.check_amount(Amount.of_whole(self)) }
}

i32 is Checked {
  fn visit(self, place: Place) -> List<Problem> { place.check_amount(Amount.of_whole(self)) }
}

i16 is Checked {
  fn visit(self, place: Place) -> List<Problem> { place.check_amount(Amount.of_whole(self)) }
}

i8 is Checked {
  fn visit(self, place: Place) -> List<Problem> { place.check_amount(Amount.of_whole(self)) }
}

u64 is Checked {
  fn visit(self, place: Place) -> List<Problem> { place.check_amount(Amount.of_whole(self)) }
}

u32 is Checked {
  fn visit(self, place: Place) -> List<Problem> { place.check_amount(Amount.of_whole(self)) }
}

u16 is Checked {
  fn visit(self, place: Place) -> List<Problem> { place.check_amount(Amount.of_whole(self)) }
}

u8 is Checked {
  fn visit(self, place: Place) -> List<Problem> { place.check_amount(Amount.of_whole(self)) }
}

// Without this line, Size's own `where` would count as a range that the venue had declared.
Size is Checked {
  fn visit(self, place: Place) -> List<Problem> { place.check_amount(Amount.of_whole(self)) }
}

every Decimal is Checked {
  fn visit(self, place: Place) -> List<Problem> { place.check_amount(Amount.of_decimal(self)) }
}

F64 is Checked {
  fn visit(self, place: Place) -> List<Problem> { place.check_amount(Amount.of_float(self)) }
}

F32 is Checked {
  fn visit(self, place: Place) -> List<Problem> { place.check_amount(Amount.of_f32(self)) }
}

Duration is Checked {
  fn visit(self, place: Place) -> List<Problem> { place.check_amount(Amount.of_duration(self)) }
}

Bool is Checked {
  fn visit(self, place: Place) -> List<Problem> { place.check_label() }
}

Char is Checked {
  fn visit(self, place: Place) -> List<Problem> { place.check_label() }
}

Text is Checked {
  fn visit(self, place: Place) -> List<Problem> { place.check_label() }
}

Str is Checked {
  fn visit(self, place: Place) -> List<Problem> { place.check_label() }
}

Moment is Checked {
  fn visit(self, place: Place) -> List<Problem> { place.check_label() }
}

// Without these lines, a date would be walked as a record, and a range would apply to its parts.
Date is Checked {
  fn visit(self, place: Place) -> List<Problem> { place.check_label() }
}

YearMonth is Checked {
  fn visit(self, place: Place) -> List<Problem> { place.check_label() }
}

TimeOfDay is Checked {
  fn visit(self, place: Place) -> List<Problem> { place.check_label() }
}

Optional<T: Checked> is Checked {
  fn visit(self, place: Place) -> List<Problem> {
    if self is some(value) { place.check(value) } else { place.check_left_out() }
  }
}

List<T: Checked> is Checked {
  fn visit(self, place: Place) -> List<Problem> { place.check_items(self) }
}

Slice<T: Checked> is Checked {
  fn visit(self, place: Place) -> List<Problem> { place.check_items(self) }
}

Array<T: Checked, n> is Checked {
  fn visit(self, place: Place) -> List<Problem> { place.check_items(self) }
}

Set<T: Checked + Key + Shown> is Checked {
  fn visit(self, place: Place) -> List<Problem> {
    claim every item in self { place.check_item(item, item) returns _ }
    claim result.is_empty() == every item in self { place.check_item(item, item).is_empty() }

    var problems = List<Problem>()
    for item in self { problems.append(place.check_item(item, item)) }
    problems
  }
}

Map<K: Checked + Key + Shown, V: Checked> is Checked {
  fn visit(self, place: Place) -> List<Problem> {
    claim every key, _ in self { place.keys().check_item(key, key) returns _ }
    claim every key, value in self { place.check_item(key, value) returns _ }
    claim result.is_empty() == every key, value in self {
      place.keys().check_item(key, key).is_empty() and place.check_item(key, value).is_empty()
    }

    keys = place.keys()
    var problems = List<Problem>()
    for key, value in self {
      problems.append(keys.check_item(key, key))
      problems.append(place.check_item(key, value))
    }

    problems
  }
}

every record of Checked is Checked {
  fn visit(self, place: Place) -> List<Problem> {
    var problems = List<Problem>()
    for part<F> in Self {
      name = name_of(part.name, part.index)
      inner = place.field(name, part.note).under(Self.facts.rules, part.name)
      problems.append(inner.check(self[part]))
    }

    problems
  }
}

every wrapper of Checked is Checked {
  fn visit(self, place: Place) -> List<Problem> {
    var problems = List<Problem>()
    for part<F> in Self {
      problems.append(place.under(Self.facts.rules, "").check(self[part]))
    }

    problems
  }
}

every variant of Checked is Checked {
  fn visit(self, place: Place) -> List<Problem> {
    var problems = List<Problem>()
    if not holds_values<Self>() { problems.append(place.check_label()) }
    match self {
      for case(values) => {
        if case.size == 0 {
          // This case leaves out the value that a range from outside is for.
          if holds_values<Self>() {
            problems.append(place.field(case.name, none).check_left_out())
          }

          // Its own range would limit nothing.
          problems.append(Place { path: place.path }.field(case.name, case.note).check_label())
        }

        in_case = place.field(case.name, case.note)
        for part<F> in case {
          if case.size == 1 {
            problems.append(in_case.check(values[part]))
          } else {
            problems.append(in_case.field(name_of(part.name, part.index), none).check(values[part]))
          }
        }
      }
    }

    problems
  }
}

// If none of its cases holds a value, a variant is just a choice of names.
fn holds_values<V: variant of Checked>() -> Bool {
  for case in V {
    if case.size > 0 { return true }
  }

  false
}

// The parts of a tuple, and often those of a case, have no names.
fn name_of(name: Str, index: Int) -> Text {
  if name.is_empty() { "{index}" } else { name }
}
