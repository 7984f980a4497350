// How a table that a type gives accounts for the Bands that are kept inside that type.

part of findings

// Each of a table's bands clears the first finding on an equal Band, and no other. The tables
// inside this one have had their turn, so a Band belongs to the nearest table that has it to spare.
internal fn account_for(take findings: List<Finding>, bands: [Band]) -> List<Finding> {
  claim every band: Band {
    count_on(result, band) == max(0, count_on(findings, band) - bands.count(given => given == band))
  }

  claim count_on(result, none) == count_on(findings, none)
  claim result.is_empty()
    == (count_on(findings, none) == 0 and every band: Band {
      count_on(findings, band) <= bands.count(given => given == band)
    })

  var spare = Map<Band, Int>()
  for at, band in bands {
    invariant every other: Band {
      (spare.get(other) else 0) == bands[..at].count(given => given == other)
    }

    spare.increment(band)
  }

  standing = use_up(edit spare, findings)
  proof if standing.size > 0 { something_is_counted(standing) }
  standing
}

// Crosses each kept Band off the spare ones, and returns the findings that still stand.
fn use_up(edit spare: Map<Band, Int>, take findings: List<Finding>) -> List<Finding> {
  proved require every band: Band { spare_count(spare, band) >= 0 }
  claim terminates
  claim every band: Band {
    spare_count(spare, band) == max(0, spare_count(old spare, band) - count_on(findings, band))
  }

  claim every band: Band {
    count_on(result, band) == max(0, count_on(findings, band) - spare_count(old spare, band))
  }

  claim count_on(result, none) == count_on(findings, none)

  var standing = List<Finding>()
  for at, finding in take findings {
    invariant every band: Band {
      spare_count(spare, band)
        == max(0, spare_count(old spare, band) - count_on((old findings)[..at], band))
    }

    invariant every band: Band {
      count_on(standing, band)
        == max(0, count_on((old findings)[..at], band) - spare_count(old spare, band))
    }

    invariant count_on(standing, none) == count_on((old findings)[..at], none)

    if finding.found is :kept_band(band) and edit spare.get(band) is some(count) and count > 0 {
      count -= 1
    } else if finding.found is :group(_) {
      Finding { path, found } = take finding
      :group(inner) = take found else never

      // allow(deep-input): groups nest no deeper than the walk that made them.
      rest = use_up(edit spare, inner)
      if not rest.is_empty() { standing.append(behind(path, rest)) }
    } else {
      standing.push(finding)
    }
  }

  standing
}

spec fn spare_count(spare: Map<Band, Int>, band: Band) -> Int { spare.get(band) else 0 }

// The number of findings on this kept Band, in any group. With none, it's the number of faults.
internal spec fn count_on(findings: [Finding], band: Band?) -> Int {
  findings.sum(finding => finding.count_on(band))
}

spec fn Finding.count_on(self, band: Band?) -> Int {
  claim result >= 0

  match @found {
    :group(findings) => findings.sum(finding => finding.count_on(band))
    :kept_band(kept) => Int(band == kept)
    :no_range | :bad_table(_) | :other_fault(_) => Int(band is none)
  }
}

// No group is empty, so each finding has a fault or a kept Band somewhere in it.
proof fn something_is_counted(findings: [Finding]) {
  require findings.size > 0
  claim any band: Band? { count_on(findings, band) > 0 }

  match findings[0].found {
    :group(inner) => something_is_counted(inner)
    :kept_band(band) => prove count_on(findings, band) > 0
    else => prove count_on(findings, none) > 0
  }
}
