// Which conditions in a `where` are ranges.

import type_parts { Rule }

// True if one of a wrapper's rules is a range on the value that it wraps.
internal fn has_range_on_it(rules: [Rule]) -> Bool {
  rules.any(rule => match rule.range {
    some(range) => range.part.is_empty() and range.unit == :number  // It names no field.
    none => spells_range(rule.source, "it", [])
  })
}

// True if one of a record's rules is a range on this field. `fields` has to list them all, even
// those that are skipped.
internal fn has_range_on_field(rules: [Rule], field: Str, fields: [Str]) -> Bool {
  rules.any(rule => match rule.range {
    some(range) => range.part == field and range.unit == :number
    none => spells_range(rule.source, field, fields)
  })
}

// Stet only reports a range if it can work out the ends early, as it can't for `Percent(0.5)`. So
// the others are read from their source, and each word of it has to be accounted for.
fn spells_range(source: Str, setting: Str, fields: [Str]) -> Bool {
  source.split_text(" and ").all(clause => {
    words = clause.words().map(word => kind_of(word, setting, fields))
    words[..] is [:setting, :sign, :constant]
      | [:constant, :sign, :setting]
      | [:constant, :sign, :setting, :sign, :constant]
      | [:setting, :matches, :span]
  })
}

type Word = setting | sign | constant | matches | span | other

fn kind_of(word: Str, setting: Str, fields: [Str]) -> Word {
  if word.trim_prefix("@") == setting { return :setting }
  if word is "<" | "<=" | ">" | ">=" { return :sign }
  if word == "is" { return :matches }
  if word.cut_text("..") is (low, some(high)) {
    return if is_number(low) and is_number(high.trim_prefix("=")) { :span } else { :other }
  }

  if is_constant(word, fields) { :constant } else { :other }
}

// A `where` can't use a port, so a call that's given nothing of the setting always has one answer.
fn is_constant(word: Str, fields: [Str]) -> Bool {
  (name, some(rest)) = word.cut('(') else return is_number(word) or is_outer_name(word, fields)
  argument = rest.strip_suffix(")") else return false
  is_outer_name(name, fields)
    and (argument.is_empty() or is_number(argument) or is_outer_name(argument, fields))
}

// This includes a duration, such as 1.5s.
fn is_number(word: Str) -> Bool {
  digits = word.trim_prefix("-")
  digits.get(0) is some('0'..='9') and (is_one_word(digits) or digits.to_float() is not none)
}

// A name such as `top` or `Int.max_value`, which doesn't lead into the value that's being tested.
fn is_outer_name(word: Str, fields: [Str]) -> Bool {
  (first, _) = word.cut('.')
  first.get(0) is some('a'..='z' | 'A'..='Z')
    and is_one_word(word)
    and first is not "it" | "self"
    and not fields.has(first)
}

fn is_one_word(word: Str) -> Bool {
  word.bytes.all(byte => byte.is_letter() or byte.is_digit() or byte is '_' | '.')
}
