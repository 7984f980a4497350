// How the walk checks this package's own types: tables, Bands and collars.

part of walk

// A table needs no range. If it has one, that limits the sizes of its ticks.
TickTable is Checked {
  fn has_nothing_to_check(self) -> Bool { @bands.is_empty() }

  fn visit(self, place: Place) -> List<Finding> {
    claim result.is_empty()
      == (@is_well_formed() and every band in @bands {
        every range in place.ranges { range.allows_steps(steps_in(band.tick)) }
      })

    var findings = place.check_table(self)
    if place.ranges.is_empty() { return findings }
    for at, band in @bands { findings.append(place.check_tick(at, band.tick)) }
    findings
  }
}

// Only a whole table can be checked for its form, so a Band on its own would pass with a zero tick.
Band is Checked {
  is_band = true

  fn as_band(self) -> Band? { self }

  fn visit(self, place: Place) -> List<Finding> {
    [Finding { ..place.finding(:band_outside_table), band: self }] + place.check_band(self)
  }
}

Collar is Checked {
  fn visit(self, place: Place) -> List<Finding> {
    place.field("below", none).check_side(@below) + place.field("above", none).check_side(@above)
  }
}

fn Place.check_band(self, band: Band) -> List<Finding> {
  var findings = @field("from", none).check(band.from)

  // An open end is part of a table's form, and not a setting that's left out.
  if band.to is some(end) { findings.append(@field("to", none).check(end)) }
  findings + @field("tick", none).check(band.tick)
}

fn Place.check_tick(self, at: Int, tick: Int) -> List<Finding> {
  @field("bands", none).item(at).field("tick", none).check(tick)
}

// A negative percentage gives no prices, so it doesn't pass whatever its range allows.
fn Place.check_side(self, percent: Percent) -> List<Finding> {
  findings = @check_amount(Amount.of_decimal(percent))
  if percent < 0 { [@finding(:negative_percent)] + findings } else { findings }
}
