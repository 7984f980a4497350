// The walk through a venue's settings record.

import time { Date, TimeOfDay, YearMonth }
import type_parts { Array, Optional, Rule, Slice }
import ./collar { Collar, CollarError }
import ./ranges { Amount, Range }
import ./ticks { Band, TableFault, TickTable }

// The path leads from the record to the setting, as in "extension.longest".
pub data Problem { path: Text, fault: Fault }

pub type Fault =
  | out_of_range(value: Text, range: Range)
  | no_range
  | unsuitable_range(Range)
  | bad_table(TableFault)
  | negative_percent
  | band_outside_table

Problem is Shown {
  fn text(self) -> Text {
    reason = match @fault {
      :out_of_range(value, range) => "{value} is outside its range ({range})"
      :no_range => "no range is declared"
      :unsuitable_range(range) => "its range ({range}) is for another kind of value"
      :bad_table(fault) => "{fault}"
      :negative_percent => "{CollarError.negative_percent}"
      :band_outside_table => "this band isn't in a tick table"
    }

    if @path.is_empty() { reason } else { "{@path}: {reason}" }
  }
}

// A type that the walk can go through. A record's line gives its fields their ranges.
pub trait Checked reads {
  note Range

  // A type that's a tick table of the venue's own design gives this, to be checked as one too.
  tick_table(self) -> TickTable? uses nothing { none }

  // A list of Bands is a tick table, even if it's empty.
  internal const is_band: Bool = false
  internal as_band(self) -> Band? uses nothing { none }

  internal visit(self, place: Place, edit problems: List<Problem>) uses nothing

  else "Give a type of your own a line for Checked with `may read`, or else `skip` the field."
}

// Where the walk is. A range covers all that's inside the field that declares it, so several may
// apply at once.
internal type Place {
  path: Text = "",
  ranges: List<Range> = [],
  has_where_range: Bool = false,
  is_in_table: Bool = false,
}

internal fn problems_in(settings: any Checked) -> List<Problem> {
  var problems = List<Problem>()
  settings.visit(Place {}, edit problems)
  problems
}

fn Place.field(self, name: Str, range: Range?) -> Place {
  var ranges = @ranges
  if range is some(declared) { ranges.push(declared) }
  Place {
    path: if @path.is_empty() { name } else { "{@path}.{name}" },
    ranges,
    is_in_table: @is_in_table,
  }
}

fn Place.item(self, key: any Shown) -> Place {
  Place { path: "{@path}[{key}]", ranges: @ranges, is_in_table: @is_in_table }
}

// No value can break its type's `where`, so a range there needs no test, but it counts as declared.
fn Place.under(self, rules: [Rule], part: Str) -> Place {
  is_ranged = rules.any(rule => {
    rule.range is some(range) and range.part == part and range.unit == :number
  })

  Place { ..self, has_where_range: @has_where_range or is_ranged }
}

fn Place.problem(self, fault: Fault) -> Problem { Problem { path: @path, fault } }

fn Place.check_amount(self, amount: Amount, edit problems: List<Problem>) {
  if @ranges.is_empty() and not @has_where_range { problems.push(@problem(:no_range)) }
  for range in @ranges {
    match range.includes(amount) {
      some(true) => {}
      some(false) => problems.push(@problem(:out_of_range("{amount}", range)))
      none => problems.push(@problem(:unsuitable_range(range)))
    }
  }
}

fn Place.check_table(self, ticks: TickTable, edit problems: List<Problem>) {
  for fault in ticks.faults() { problems.push(@problem(:bad_table(fault))) }
}

// Checks the table that a value stands for, if any, and returns the place for the value's parts.
fn Place.enter(self, stands_for: TickTable?, edit problems: List<Problem>) -> Place {
  ticks = stands_for else return self
  @check_table(ticks, edit problems)
  Place { ..self, is_in_table: true }
}

fn Place.check_items<T: Checked>(self, items: [T], edit problems: List<Problem>) {
  inside = @enter(table_of(items), edit problems)
  for at, item in items { item.visit(inside.item(at), edit problems) }
}

fn table_of<T: Checked>(items: [T]) -> TickTable? {
  if T.is_band {
    TickTable { bands: items.filter_map(item => item.as_band()) }
  } else {
    none
  }
}

// A name or a flag needs no range. One that has a range would seem to be checked when it isn't.
fn Place.check_label(self, edit problems: List<Problem>) {
  for range in @ranges {
    if range != Range.unlimited() { problems.push(@problem(:unsuitable_range(range))) }
  }
}

// A table needs no range. If it has one, that limits the sizes of its ticks.
TickTable is Checked {
  fn visit(self, place: Place, edit problems: List<Problem>) {
    place.check_table(self, edit problems)
    if place.ranges.is_empty() { return }
    for at, band in @bands {
      band.tick.visit(place.field("bands", none).item(at).field("tick", none), edit problems)
    }
  }
}

// Only a whole table can be checked for its form, so a Band on its own would pass with a zero tick.
Band is Checked {
  is_band = true

  fn as_band(self) -> Band? { self }

  fn visit(self, place: Place, edit problems: List<Problem>) {
    if not place.is_in_table { problems.push(place.problem(:band_outside_table)) }
    @from.visit(place.field("from", none), edit problems)
    @to.visit(place.field("to", none), edit problems)
    @tick.visit(place.field("tick", none), edit problems)
  }
}

// A negative percentage gives no prices, so it doesn't pass whatever its range allows.
Collar is Checked {
  fn visit(self, place: Place, edit problems: List<Problem>) {
    for (name, percent) in [("below", @below), ("above", @above)] {
      side = place.field(name, none)
      if percent < 0 { problems.push(side.problem(:negative_percent)) }
      side.check_amount(Amount.of_decimal(percent), edit problems)
    }
  }
}

Int is Checked {
  fn visit(self, place: Place, edit problems: List<Problem>) {
    place.check_amount(Amount.of_whole(self), edit problems)
  }
}

i32 is Checked {
  fn visit(self, place: Place, edit problems: List<Problem>) {
    place.check_amount(Amount.of_whole(self), edit problems)
  }
}

i16 is Checked {
  fn visit(self, place: Place, edit problems: List<Problem>) {
    place.check_amount(Amount.of_whole(self), edit problems)
  }
}

i8 is Checked {
  fn visit(self, place: Place, edit problems: List<Problem>) {
    place.check_amount(Amount.of_whole(self), edit problems)
  }
}

u64 is Checked {
  fn visit(self, place: Place, edit problems: List<Problem>) {
    place.check_amount(Amount.of_whole(self), edit problems)
  }
}

u32 is Checked {
  fn visit(self, place: Place, edit problems: List<Problem>) {
    place.check_amount(Amount.of_whole(self), edit problems)
  }
}

u16 is Checked {
  fn visit(self, place: Place, edit problems: List<Problem>) {
    place.check_amount(Amount.of_whole(self), edit problems)
  }
}

u8 is Checked {
  fn visit(self, place: Place, edit problems: List<Problem>) {
    place.check_amount(Amount.of_whole(self), edit problems)
  }
}

// Without this line, Size's own `where` would count as a range that the venue had declared.
Size is Checked {
  fn visit(self, place: Place, edit problems: List<Problem>) {
    place.check_amount(Amount.of_whole(self), edit problems)
  }
}

every Decimal is Checked {
  fn visit(self, place: Place, edit problems: List<Problem>) {
    place.check_amount(Amount.of_decimal(self), edit problems)
  }
}

F64 is Checked {
  fn visit(self, place: Place, edit problems: List<Problem>) {
    place.check_amount(Amount.of_float(self), edit problems)
  }
}

F32 is Checked {
  fn visit(self, place: Place, edit problems: List<Problem>) {
    place.check_amount(Amount.of_f32(self), edit problems)
  }
}

Duration is Checked {
  fn visit(self, place: Place, edit problems: List<Problem>) {
    place.check_amount(Amount.of_duration(self), edit problems)
  }
}

Bool is Checked {
  fn visit(self, place: Place, edit problems: List<Problem>) { place.check_label(edit problems) }
}

Char is Checked {
  fn visit(self, place: Place, edit problems: List<Problem>) { place.check_label(edit problems) }
}

Text is Checked {
  fn visit(self, place: Place, edit problems: List<Problem>) { place.check_label(edit problems) }
}

Str is Checked {
  fn visit(self, place: Place, edit problems: List<Problem>) { place.check_label(edit problems) }
}

Moment is Checked {
  fn visit(self, place: Place, edit problems: List<Problem>) { place.check_label(edit problems) }
}

// Without these lines, a date would be walked as a record, and a range would apply to its parts.
Date is Checked {
  fn visit(self, place: Place, edit problems: List<Problem>) { place.check_label(edit problems) }
}

YearMonth is Checked {
  fn visit(self, place: Place, edit problems: List<Problem>) { place.check_label(edit problems) }
}

TimeOfDay is Checked {
  fn visit(self, place: Place, edit problems: List<Problem>) { place.check_label(edit problems) }
}

Optional<T: Checked> is Checked {
  fn visit(self, place: Place, edit problems: List<Problem>) {
    if self is some(value) { value.visit(place, edit problems) }
  }
}

List<T: Checked> is Checked {
  fn visit(self, place: Place, edit problems: List<Problem>) {
    place.check_items(self, edit problems)
  }
}

Slice<T: Checked> is Checked {
  fn visit(self, place: Place, edit problems: List<Problem>) {
    place.check_items(self, edit problems)
  }
}

Array<T: Checked, n> is Checked {
  fn visit(self, place: Place, edit problems: List<Problem>) {
    place.check_items(self, edit problems)
  }
}

Set<T: Checked + Key + Shown> is Checked {
  fn visit(self, place: Place, edit problems: List<Problem>) {
    for item in self { item.visit(place.item(item), edit problems) }
  }
}

// A key names a setting, and isn't one itself.
Map<K: Key + Shown, V: Checked> is Checked {
  fn visit(self, place: Place, edit problems: List<Problem>) {
    for key, value in self { value.visit(place.item(key), edit problems) }
  }
}

every record of Checked is Checked {
  fn visit(self, place: Place, edit problems: List<Problem>) {
    inside = place.enter(@tick_table(), edit problems)
    for part<F> in Self {
      name = name_of(part.name, part.index)
      inner = inside.field(name, part.note).under(Self.facts.rules, part.name)
      self[part].visit(inner, edit problems)
    }
  }
}

every wrapper of Checked is Checked {
  fn visit(self, place: Place, edit problems: List<Problem>) {
    inside = place.enter(@tick_table(), edit problems)
    for part<F> in Self {
      self[part].visit(inside.under(Self.facts.rules, ""), edit problems)
    }
  }
}

every variant of Checked is Checked {
  fn visit(self, place: Place, edit problems: List<Problem>) {
    inside = place.enter(@tick_table(), edit problems)
    if not holds_values<Self>() { place.check_label(edit problems) }
    match self {
      for case(values) => {
        // A range from outside is for the other cases, but this one's own would limit nothing.
        if case.size == 0 {
          Place { path: place.path }.field(case.name, case.note).check_label(edit problems)
        }

        in_case = inside.field(case.name, case.note)
        for part<F> in case {
          if case.size == 1 {
            values[part].visit(in_case, edit problems)
          } else {
            values[part].visit(in_case.field(name_of(part.name, part.index), none), edit problems)
          }
        }
      }
    }
  }
}

// If none of its cases holds a value, a variant is just a choice of names.
fn holds_values<V: variant of Checked>() -> Bool {
  for case in V {
    if case.size > 0 { return true }
  }

  false
}

// The parts of a tuple, and often those of a case, have no names.
fn name_of(name: Str, index: Int) -> Text {
  if name.is_empty() { "{index}" } else { name }
}
