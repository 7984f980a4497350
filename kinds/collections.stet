// How the walk goes through optionals, lists, Sets and Maps.

part of walk

Optional<T: Checked> is Checked {
  fn is_empty_throughout(self) -> Bool { self is some(value) and value.is_empty_throughout() }

  fn visit(self, place: Place) -> List<Finding> {
    if self is some(value) { place.check(value) } else { place.check_left_out() }
  }
}

List<T: Checked> is Checked {
  fn is_empty_throughout(self) -> Bool { @all(item => item.is_empty_throughout()) }

  fn visit(self, place: Place) -> List<Finding> { place.check_list(self) }
}

Slice<T: Checked> is Checked {
  fn is_empty_throughout(self) -> Bool { @all(item => item.is_empty_throughout()) }

  fn visit(self, place: Place) -> List<Finding> { place.check_list(self) }
}

Array<T: Checked, n> is Checked {
  fn is_empty_throughout(self) -> Bool { @all(item => item.is_empty_throughout()) }

  fn visit(self, place: Place) -> List<Finding> { place.check_list(self) }
}

Set<T: Checked + Key + Named> is Checked {
  fn is_empty_throughout(self) -> Bool { @all(item => item.is_empty_throughout()) }

  fn visit(self, place: Place) -> List<Finding> {
    claim every item in self { place.part().check(item) returns _ }
    claim result.is_empty() == every item in self { place.part().check(item).is_empty() }

    inner = place.part()
    var findings = List<Finding>()
    for item in self { findings.append(at_key(item, inner.check(item))) }
    findings
  }
}

Map<K: Checked + Key + Named, V: Checked> is Checked {
  fn is_empty_throughout(self) -> Bool {
    @all((key, value) => key.is_empty_throughout() and value.is_empty_throughout())
  }

  fn visit(self, place: Place) -> List<Finding> {
    claim every key, _ in self { place_of_keys.check(key) returns _ }
    claim every _, value in self { place.part().check(value) returns _ }
    claim result.is_empty() == every key, value in self {
      place_of_keys.check(key).is_empty() and place.part().check(value).is_empty()
    }

    inner = place.part()
    var findings = List<Finding>()
    for key, value in self {
      findings.append(in_field("keys", at_key(key, place_of_keys.check(key))))
      findings.append(at_key(key, inner.check(value)))
    }

    findings
  }
}

fn Place.check_list<T: Checked>(self, items: [T]) -> List<Finding> {
  claim every item in items { @part().check_list_item(item) returns _ }
  claim result.is_empty()
    == (is_well_formed_if_any(table_of(items))
      and every item in items { @part().check_list_item(item).is_empty() })

  inner = @part()
  var findings = check_table(table_of(items))
  for at, item in items { findings.append(at_index(at, inner.check_list_item(item))) }
  findings
}

// A list of Bands is a table by itself, so its Bands need no other to account for them.
fn Place.check_list_item(self, item: any Checked) -> List<Finding> {
  if item.as_band() is some(band) { @check_band(band) } else { @check(item) }
}

fn table_of<T: Checked>(items: [T]) -> TickTable? {
  if T.is_band {
    TickTable { bands: items.filter_map(item => item.as_band()) }
  } else {
    none
  }
}

// A Map's key names a setting, so it needs no range, and those around the Map don't cover it. It
// still has to meet the ranges that its own type declares.
const place_of_keys = Place { ranges: [Range.unlimited()] }
