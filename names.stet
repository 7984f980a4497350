// How a path says which of a Set's items or a Map's keys it means.

import type_parts { Optional }

// A value is named as it prints. An optional doesn't print by itself, so it's named by its case.
pub trait Named reads {
  internal name_in_path(self) -> Text uses nothing

  else "A Set's item or a Map's key is printed in a path, so give it a line for Shown or use a List."
}

Optional<T: Named> is Named {
  fn name_in_path(self) -> Text {
    if self is some(value) { "some({value.name_in_path()})" } else { "none" }
  }
}

// This comes first, so that a distinct type with its own line isn't named by what's beneath it.
every Shown is Named {
  fn name_in_path(self) -> Text { "{self}" }
}

every wrapper of Named is Named {
  fn name_in_path(self) -> Text {
    var name = ""
    for part<F> in Self { name = self[part].name_in_path() }
    name
  }
}

every other Printable is Named {
  fn name_in_path(self) -> Text { "{self}" }
}

// A block for Shown only fits a type that has a line. This is for those that print by their parts.
trait Printable: Shown {}

every other type is Printable {}
