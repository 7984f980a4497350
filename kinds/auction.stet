// How the walk checks this package's own types: tables, Bands and collars.

part of walk

// A table needs no range. If it has one, that limits the sizes of its ticks.
TickTable is Checked {
  fn is_empty_throughout(self) -> Bool { @bands.is_empty() }

  fn visit(self, place: Place) -> List<Finding> {
    claim result.is_empty()
      == (@is_well_formed() and every band in @bands {
        every range in place.ranges { range.allows_steps(steps_in(band.tick)) }
      })

    findings = check_table(self)
    if place.ranges.is_empty() { return findings }
    findings + in_field("bands", place.check_ticks(@bands))
  }
}

// Only a whole table can be checked for its form, so a Band on its own would pass with a zero tick.
Band is Checked {
  is_band = true

  fn as_band(self) -> Band? { self }

  fn visit(self, place: Place) -> List<Finding> { [Finding.of_kept(self)] + place.check_band(self) }
}

Collar is Checked {
  fn visit(self, place: Place) -> List<Finding> {
    side = place.part()
    in_field("below", side.check_side(@below)) + in_field("above", side.check_side(@above))
  }
}

fn Place.check_band(self, band: Band) -> List<Finding> {
  inner = @part()
  var findings = in_field("from", inner.check(band.from))

  // An open end is part of a table's form, and not a setting that's left out.
  if band.to is some(end) { findings.append(in_field("to", @check(end))) }
  findings + in_field("tick", inner.check(band.tick))
}

fn Place.check_ticks(self, bands: [Band]) -> List<Finding> {
  inner = @part()
  var findings = List<Finding>()
  for at, band in bands {
    findings.append(at_index(at, in_field("tick", inner.check(band.tick))))
  }

  findings
}

// A negative percentage gives no prices, so it doesn't pass whatever its range allows.
fn Place.check_side(self, percent: Percent) -> List<Finding> {
  findings = @check_amount(Amount.of_decimal(percent))
  if percent < 0 { [Finding.of(:negative_percent)] + findings } else { findings }
}
