// How the walk goes through the records, variants and wrappers that a venue declares.

part of walk

every record of Checked is Checked {
  fn is_empty_throughout(self) -> Bool {
    for part<F> in Self {
      if not self[part].is_empty_throughout() { return false }
    }

    Self.facts.skipped.is_empty()  // There's no telling what a skipped field holds.
  }

  fn visit(self, place: Place) -> List<Finding> {
    var findings = List<Finding>()
    for part<F> in Self {
      inner = place.part(part.note).with_where(ranged_fields<Self>.has(part.name))
      findings.append(in_part(part.name, part.index, inner.check(self[part])))
    }

    findings
  }
}

every wrapper of Checked is Checked {
  fn is_empty_throughout(self) -> Bool {
    for part<F> in Self {
      if not self[part].is_empty_throughout() { return false }
    }

    true
  }

  fn visit(self, place: Place) -> List<Finding> {
    var findings = List<Finding>()
    for part<F> in Self {
      findings.append(place.with_where(wraps_range<Self>).check(self[part]))
    }

    findings
  }
}

every variant of Checked is Checked {
  fn visit(self, place: Place) -> List<Finding> {
    as_label: List<Finding> = if holds_values<Self>() { [] } else { place.check_label() }
    left_out: List<Finding> = if is_left_out(self) { place.check_left_out() } else { [] }
    as_label + in_field(case_name(self), left_out + place.check_case(self))
  }
}

fn case_name<V: variant of Checked>(value: V) -> Str {
  match value {
    for case(_) => case.name
  }
}

// A case that holds nothing, or only empty things, lacks the value that an outer range is for.
fn is_left_out<V: variant of Checked>(value: V) -> Bool {
  match value {
    for case(values) => {
      for part<F> in case {
        if not values[part].is_empty_throughout() { return false }
      }
    }
  }

  holds_values<V>()
}

fn Place.check_case<V: variant of Checked>(self, value: V) -> List<Finding> {
  var findings = List<Finding>()
  match value {
    for case(values) => {
      // With no values, the case's own range would limit nothing.
      if case.size == 0 { return Place {}.part(case.note).check_label() }

      inner = @part(case.note)
      for part<F> in case {
        found = inner.check(values[part])
        findings.append(if case.size == 1 { found } else { in_part(part.name, part.index, found) })
      }
    }
  }

  findings
}

// These are constants, so that a `where` is read once, when the program is built.
const wraps_range<W: wrapper of Checked>: Bool = has_range_on_it(W.facts.rules)
const ranged_fields<R: record of Checked>: List<Str> = find_ranged_fields<R>()

fn find_ranged_fields<R: record of Checked>() -> List<Str> {
  var fields = copy R.facts.skipped
  for part<F> in R { fields.push(part.name) }
  fields.filter(field => has_range_on_field(R.facts.rules, field, fields))
}

// If none of its cases holds a value, a variant is just a choice of names.
fn holds_values<V: variant of Checked>() -> Bool {
  for case in V {
    if case.size > 0 { return true }
  }

  false
}
