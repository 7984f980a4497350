// Checks a venue's auction settings, and rounds its collars inward to valid ticks.

pub module

must be proved
must only panic explicitly
must terminate

import ./collar
import ./names
import ./needs
import ./problems
import ./ranges
import ./ticks
import ./walk

pub type Band = ticks.Band
pub type TickTable = ticks.TickTable
pub type TableFault = ticks.TableFault
pub type Prices = ticks.Prices

pub type Percent = collar.Percent
pub type Collar = collar.Collar
pub type CollarError = collar.CollarError
pub type DayLimits = collar.DayLimits
pub type LimitsError = collar.LimitsError

pub type Need = collar.Need
pub type Survey = collar.Survey
pub type SideSurvey = collar.SideSurvey
pub type Stretch = collar.Stretch
pub type SurveyError = collar.SurveyError
pub type Side = collar.Side  // For a venue's own claims about room.

pub type Range = ranges.Range
pub type StatedNeed = needs.StatedNeed
pub type Problem = problems.Problem
pub type Fault = problems.Fault
pub trait Checked = walk.Checked
pub trait Named = names.Named  // For a venue's code that's generic in a Set's item or a Map's key.

// Walks a venue's whole record, and lists all that's wrong with it in the order of its fields,
// and then of its needs. The settings pass if the list is empty.
pub fn check(settings: any Checked) -> List<Problem> { walk.problems_in(settings) }
