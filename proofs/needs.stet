// What a need gives a venue, from one call to the next.

part of proved

// This states whatever it's told to, and has nothing else to check.
pub data Stating { stated: List<StatedNeed> }

Stating is Checked {
  skip stated

  fn needs(self) -> List<StatedNeed> { @stated }
}

pub proof fn a_sheet_passes_just_when_its_needs_are_met(sheet: Stating) {
  claim check(sheet).is_empty() == every stated in sheet.stated { stated.is_met() }
}
