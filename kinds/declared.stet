// How the walk goes through the records, variants and wrappers that a venue declares.

part of walk

every record of Checked is Checked {
  fn has_nothing_to_check(self) -> Bool {
    for part<F> in Self {
      if not self[part].has_nothing_to_check() { return false }
    }

    Self.facts.skipped.is_empty()  // There's no telling what a skipped field holds.
  }

  fn visit(self, place: Place) -> List<Finding> {
    var findings = List<Finding>()
    for part<F> in Self {
      name = name_of(part.name, part.index)
      inner = place.field(name, part.note).under(ranged_fields<Self>.has(part.name))
      findings.append(inner.check(self[part]))
    }

    findings
  }
}

every wrapper of Checked is Checked {
  fn has_nothing_to_check(self) -> Bool {
    for part<F> in Self {
      if not self[part].has_nothing_to_check() { return false }
    }

    true
  }

  fn visit(self, place: Place) -> List<Finding> {
    var findings = List<Finding>()
    for part<F> in Self {
      findings.append(place.under(wraps_range<Self>).check(self[part]))
    }

    findings
  }
}

every variant of Checked is Checked {
  fn visit(self, place: Place) -> List<Finding> {
    var findings = List<Finding>()
    if not holds_values<Self>() { findings.append(place.check_label()) }
    match self {
      for case(values) => {
        // A case with nothing to check leaves out the value that a range from outside is for.
        var is_left_out = holds_values<Self>()
        for part<F> in case {
          is_left_out = is_left_out and values[part].has_nothing_to_check()
        }

        if is_left_out {
          findings.append(place.field(case.name, none).check_left_out())
        }

        if case.size == 0 {
          // Its own range would limit nothing.
          findings.append(Place { path: place.path }.field(case.name, case.note).check_label())
        }

        in_case = place.field(case.name, case.note)
        for part<F> in case {
          if case.size == 1 {
            findings.append(in_case.check(values[part]))
          } else {
            findings.append(in_case.field(name_of(part.name, part.index), none).check(values[part]))
          }
        }
      }
    }

    findings
  }
}

// These are constants, so that a `where` is read once, when the program is built.
const wraps_range<W: wrapper of Checked>: Bool = has_range(W.facts.rules, "", [])
const ranged_fields<R: record of Checked>: List<Str> = find_ranged_fields<R>()

fn find_ranged_fields<R: record of Checked>() -> List<Str> {
  var fields = copy R.facts.skipped
  for part<F> in R { fields.push(part.name) }
  fields.filter(field => has_range(R.facts.rules, field, fields))
}

// If none of its cases holds a value, a variant is just a choice of names.
fn holds_values<V: variant of Checked>() -> Bool {
  for case in V {
    if case.size > 0 { return true }
  }

  false
}

// The parts of a tuple, and often those of a case, have no names.
fn name_of(name: Str, index: Int) -> Text {
  if name.is_empty() { "{index}" } else { name }
}
