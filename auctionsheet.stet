// Checks a venue's auction settings, and rounds its collars inward to valid ticks.

pub module

must be proved
must only panic explicitly
must terminate

import ./collar
import ./ranges
import ./ticks

pub type Band = ticks.Band
pub type TickTable = ticks.TickTable
pub type TableFault = ticks.TableFault
pub type Prices = ticks.Prices

pub type Percent = collar.Percent
pub type Collar = collar.Collar
pub type CollarError = collar.CollarError

pub type Range = ranges.Range
