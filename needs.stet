// The needs that a sheet states, and how a survey of each becomes findings.

import ./collar { Collar, Need, SideSurvey }
import ./findings { Finding, in_field }
import ./ticks { TickTable }

// A need as a record states it, with the collar and the table that have to meet it.
pub data StatedNeed { name: Text, collar: Collar, table: TickTable, need: Need }

pub spec fn StatedNeed.is_met(self) -> Bool {
  @table.is_well_formed()
    and @collar.below >= 0
    and @collar.above >= 0
    and @need.is_sound()
    and not @collar.contains(@need.last, Int.max_value() + 1)
    and @collar.meets(@table, @need)
}

internal fn check_needs(needs: [StatedNeed]) -> List<Finding> {
  claim result.is_empty() == every stated in needs { stated.is_met() }

  var findings = List<Finding>()
  for stated in needs { findings.append(in_field(stated.name, check_need(stated))) }
  findings
}

fn check_need(stated: StatedNeed) -> List<Finding> {
  claim result.is_empty() == stated.is_met()

  survey = stated.collar.survey(stated.table, stated.need) catch error {
    return [Finding.of(:survey_refused(error))]
  }

  in_field("below", check_room(survey.below, stated.need))
    + in_field("above", check_room(survey.above, stated.need))
}

fn check_room(side: SideSurvey, need: Need) -> List<Finding> {
  side.stretches.map(
    stretch => Finding.of(:too_little_room(stretch, need.ticks, side.least_percent))
  )
}
