// How the walk goes through optionals, lists, Sets and Maps.

part of walk

Optional<T: Checked> is Checked {
  fn has_nothing_to_check(self) -> Bool { self is some(value) and value.has_nothing_to_check() }

  fn visit(self, place: Place) -> List<Finding> {
    if self is some(value) { place.check(value) } else { place.check_left_out() }
  }
}

List<T: Checked> is Checked {
  fn has_nothing_to_check(self) -> Bool { @all(item => item.has_nothing_to_check()) }

  fn visit(self, place: Place) -> List<Finding> { place.check_items(self) }
}

Slice<T: Checked> is Checked {
  fn has_nothing_to_check(self) -> Bool { @all(item => item.has_nothing_to_check()) }

  fn visit(self, place: Place) -> List<Finding> { place.check_items(self) }
}

Array<T: Checked, n> is Checked {
  fn has_nothing_to_check(self) -> Bool { @all(item => item.has_nothing_to_check()) }

  fn visit(self, place: Place) -> List<Finding> { place.check_items(self) }
}

Set<T: Checked + Key + Named> is Checked {
  fn has_nothing_to_check(self) -> Bool { @all(item => item.has_nothing_to_check()) }

  fn visit(self, place: Place) -> List<Finding> {
    claim every item in self { place.check_item(item, item) returns _ }
    claim result.is_empty() == every item in self { place.check_item(item, item).is_empty() }

    var findings = List<Finding>()
    for item in self { findings.append(place.check_item(item, item)) }
    findings
  }
}

Map<K: Checked + Key + Named, V: Checked> is Checked {
  fn has_nothing_to_check(self) -> Bool {
    @all((key, value) => key.has_nothing_to_check() and value.has_nothing_to_check())
  }

  fn visit(self, place: Place) -> List<Finding> {
    claim every key, _ in self { place.keys().check_item(key, key) returns _ }
    claim every key, value in self { place.check_item(key, value) returns _ }
    claim result.is_empty() == every key, value in self {
      place.keys().check_item(key, key).is_empty() and place.check_item(key, value).is_empty()
    }

    keys = place.keys()
    var findings = List<Finding>()
    for key, value in self {
      findings.append(keys.check_item(key, key))
      findings.append(place.check_item(key, value))
    }

    findings
  }
}

fn Place.check_items<T: Checked>(self, items: [T]) -> List<Finding> {
  claim every at, item in items { @check_listed(at, item) returns _ }
  claim result.is_empty()
    == (is_sound(table_of(items))
      and every at, item in items { @check_listed(at, item).is_empty() })

  var findings = @check_table(table_of(items))
  for at, item in items { findings.append(@check_listed(at, item)) }
  findings
}

// A list of Bands is a table by itself, so its Bands need no other to account for them.
fn Place.check_listed(self, at: Int, item: any Checked) -> List<Finding> {
  if item.as_band() is some(band) { @item(at).check_band(band) } else { @item(at).check(item) }
}

fn table_of<T: Checked>(items: [T]) -> TickTable? {
  if T.is_band {
    TickTable { bands: items.filter_map(item => item.as_band()) }
  } else {
    none
  }
}

// A Map's key names a setting, so it needs no range, and those around the Map don't cover it. It
// still has to meet the ranges that its own type declares.
fn Place.keys(self) -> Place {
  Place { ..@field("keys", none), ranges: [Range.unlimited()] }
}

// A key's name may hold a whole table, which is too long to copy into the path of each part. So the
// parts' paths start at the bracket after it, and the rest is only added to those that are found.
fn Place.check_item(self, key: any Named, item: any Checked) -> List<Finding> {
  Place { path: "]", ranges: @ranges }.check(item).map(finding => {
    path = "{@path}[{key.name_in_path()}{finding.problem.path}"
    Finding { problem: problems.Problem { path, fault: finding.problem.fault }, band: finding.band }
  })
}
