// What the walk finds, and the paths that lead to it.
//
// A path is only built on the way back out: each value puts its own step in front of whatever was
// found inside it. So a good setting costs no path, and a key, whose name may hold a whole table,
// isn't printed unless something was found under it.

part kept_bands

import ./names { Named }
import ./problems { Fault, Problem }
import ./ticks { Band, TableFault }

// The path starts at the value that's being checked, as in ".bands[1].tick".
internal type Finding { path: Text, found: Found }
  claim if @found is :group(findings) { findings.size > 0 }

// A Fault is large, since it may hold a Range. So it's boxed, except for the small ones that a
// report can have by the million.
type Found =
  | no_range
  | bad_table(TableFault)
  | other_fault(Box<Fault>)
  | kept_band(Band)       // This is a problem unless a table further out accounts for it.
  | group(List<Finding>)  // Their paths go on from the group's.

internal fn Finding.of(take fault: Fault) -> Finding {
  found: Found = match fault {
    :no_range => :no_range
    :bad_table(table_fault) => :bad_table(table_fault)
    else => :other_fault(Box.of(fault))
  }

  Finding { path: "", found }
}

internal fn Finding.of_kept(band: Band) -> Finding { Finding { path: "", found: :kept_band(band) } }

internal fn in_field(name: Str, take findings: List<Finding>) -> List<Finding> {
  if findings.is_empty() { findings } else { behind(".{name}", findings) }
}

// The parts of a tuple, and often those of a case, have no names, so they go by their positions.
internal fn in_part(name: Str, at: Int, take findings: List<Finding>) -> List<Finding> {
  if findings.is_empty() { return findings }
  behind(if name.is_empty() { ".{at}" } else { ".{name}" }, findings)
}

internal fn at_index(at: Int, take findings: List<Finding>) -> List<Finding> {
  if findings.is_empty() { findings } else { behind("[{at}]", findings) }
}

// A Set's item is its own key.
internal fn at_key(key: any Named, take findings: List<Finding>) -> List<Finding> {
  if findings.is_empty() { findings } else { behind("[{key.name_in_path()}]", findings) }
}

// Up to this size, copying a path costs less than making a group.
const short_path = 200

// Several findings, or one with a long path, become a group that holds the steps just once. So a
// step costs the same however much is behind it. A lone "." is a need with no name, which stays
// apart because at the top of a sheet it leaves the path empty.
fn behind(take steps: Text, take findings: List<Finding>) -> List<Finding> {
  proved require findings.size > 0
  claim result.size == 1
  claim every band: Band? { count_on(result, band) == count_on(findings, band) }

  if findings.size > 1 or findings[0].path.size > short_path or steps == "." {
    return [Finding { path: steps, found: :group(findings) }]
  }

  findings[0].path = "{steps}{findings[0].path}"
  findings
}

internal fn problems_of(take findings: List<Finding>) -> List<Problem> {
  claim result.is_empty() == findings.is_empty()

  var problems = List<Problem>()
  add_problems(edit problems, "", findings)
  problems
}

fn add_problems(edit problems: List<Problem>, outer_path: Str, take findings: List<Finding>) {
  claim terminates
  claim problems.size >= (old problems).size + findings.size
  claim if findings.is_empty() { problems.size == (old problems).size }

  for finding in take findings {
    path = joined(outer_path, finding.path)
    match take finding.found {
      :no_range => problems.push(Problem { path, fault: :no_range })
      :bad_table(fault) => problems.push(Problem { path, fault: :bad_table(fault) })
      :other_fault(fault) => problems.push(Problem { path, fault: take fault.value })
      :kept_band(_) => problems.push(Problem { path, fault: :band_outside_table })
      // allow(deep-input): groups nest no deeper than the walk that made them.
      :group(inner) => add_problems(edit problems, path, inner)
    }
  }
}

// A whole path has no dot before its first field.
fn joined(outer_path: Str, path: Str) -> Text {
  if outer_path.is_empty() { path.trim_prefix(".") } else { "{outer_path}{path}" }
}
