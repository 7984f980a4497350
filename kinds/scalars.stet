// How the walk checks a value that has no parts: a number, a Duration, or a label such as a name.

part of walk

Int is Checked {
  fn visit(self, place: Place) -> List<Finding> { place.check_amount(Amount.of_whole(self)) }
}

i32 is Checked {
  fn visit(self, place: Place) -> List<Finding> { place.check_amount(Amount.of_whole(self)) }
}

i16 is Checked {
  fn visit(self, place: Place) -> List<Finding> { place.check_amount(Amount.of_whole(self)) }
}

i8 is Checked {
  fn visit(self, place: Place) -> List<Finding> { place.check_amount(Amount.of_whole(self)) }
}

u64 is Checked {
  fn visit(self, place: Place) -> List<Finding> { place.check_amount(Amount.of_whole(self)) }
}

u32 is Checked {
  fn visit(self, place: Place) -> List<Finding> { place.check_amount(Amount.of_whole(self)) }
}

u16 is Checked {
  fn visit(self, place: Place) -> List<Finding> { place.check_amount(Amount.of_whole(self)) }
}

u8 is Checked {
  fn visit(self, place: Place) -> List<Finding> { place.check_amount(Amount.of_whole(self)) }
}

// Without this line, Size's own `where` would count as a range that the venue had declared.
Size is Checked {
  fn visit(self, place: Place) -> List<Finding> { place.check_amount(Amount.of_whole(self)) }
}

every Decimal is Checked {
  fn visit(self, place: Place) -> List<Finding> { place.check_amount(Amount.of_decimal(self)) }
}

F64 is Checked {
  fn visit(self, place: Place) -> List<Finding> { place.check_amount(Amount.of_float(self)) }
}

F32 is Checked {
  fn visit(self, place: Place) -> List<Finding> { place.check_amount(Amount.of_f32(self)) }
}

Duration is Checked {
  fn visit(self, place: Place) -> List<Finding> { place.check_amount(Amount.of_duration(self)) }
}

Bool is Checked {
  fn visit(self, place: Place) -> List<Finding> { place.check_label() }
}

Char is Checked {
  fn visit(self, place: Place) -> List<Finding> { place.check_label() }
}

Text is Checked {
  fn visit(self, place: Place) -> List<Finding> { place.check_label() }
}

Str is Checked {
  fn visit(self, place: Place) -> List<Finding> { place.check_label() }
}

Moment is Checked {
  fn visit(self, place: Place) -> List<Finding> { place.check_label() }
}

// Without these lines, a date would be walked as a record, and a range would apply to its parts.
Date is Checked {
  fn visit(self, place: Place) -> List<Finding> { place.check_label() }
}

YearMonth is Checked {
  fn visit(self, place: Place) -> List<Finding> { place.check_label() }
}

TimeOfDay is Checked {
  fn visit(self, place: Place) -> List<Finding> { place.check_label() }
}
