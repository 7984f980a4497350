// What a report can say about a setting, and in what words.

import ./collar { CollarError, Percent, Stretch, SurveyError }
import ./ranges { Amount, Range }
import ./ticks { TableFault }

// The path leads from the record to the setting, as in "extension.longest".
pub data Problem { path: Text, fault: Fault }

pub type Fault =
  | out_of_range(value: Text, range: Range)
  | left_out(Range)
  | no_range
  | unsuitable_range(Range)
  | bad_table(TableFault)
  | negative_percent
  | band_outside_table
  | too_little_room(stretch: Stretch, ticks: Int, least_percent: Percent?)
  | survey_refused(SurveyError)

Problem is Shown {
  fn text(self) -> Text {
    reason = match @fault {
      :out_of_range(value, range) => "{value} is outside its range ({range})"
      :left_out(range) => "it's left out, which its range ({range}) doesn't allow"
      :no_range => "no range is declared"
      :unsuitable_range(range) => "its range ({range}) is for another kind of value"
      :bad_table(fault) => "{fault}"
      :negative_percent => "{CollarError.negative_percent}"
      :band_outside_table => "this band isn't in a tick table"
      :too_little_room(stretch, ticks, least_percent) => {
        least = if least_percent is some(percent) { "{Amount.of_decimal(percent)}" } else { "none" }
        "too little room at references {stretch.first} to {stretch.last} "
          + "(ticks needed: {ticks}, least percentage: {least})"
      }
      :survey_refused(error) => "{error}"
    }

    if @path.is_empty() { reason } else { "{@path}: {reason}" }
  }
}
