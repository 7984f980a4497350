// These tests see the package as a venue's program does.
import auctionsheet { Checked, Percent, Problem, Range }
import time
import ./helpers { report }

data Extension { most: Int = 2, length: Duration = 2m }

Extension is Checked {
  most as Range.between(0, 5)
  length as Range.between(30s, 5m)
}

data Venue { name: Text = "North", trigger: Percent = 3, extension: Extension = Extension {} }

Venue is Checked { trigger as Range.between(Percent(0.5), Percent(10)) }

expect report(Venue {}) == []

test "every setting that's out of range is reported, by its path" {
  expect report(Venue { trigger: 0.4999, extension: Extension { most: 6, length: 29s } }) == [
    "trigger: 0.4999 is outside its range (0.5 to 10)",
    "extension.most: 6 is outside its range (0 to 5)",
    "extension.length: 29s is outside its range (30s to 300s)",
  ]
}

test "a problem can be read as data" {
  expect auctionsheet.check(Extension { most: -1 })
    == [Problem { path: "most", fault: :out_of_range("-1", Range.between(0, 5)) }]
}

test "a record passes just when each setting is in range" (venue: Venue) {
  is_right = 0.5 <= venue.trigger <= 10
    and 0 <= venue.extension.most <= 5
    and 30s <= venue.extension.length <= 5m
  expect report(venue).is_empty() == is_right
}

data Forgetful { id: Int = 7, most: Int = 1, pause: Duration = 1s }

Forgetful is Checked { id as Range.unlimited() }

test "a number whose range was forgotten doesn't pass" {
  expect report(Forgetful {}) == ["most: no range is declared", "pause: no range is declared"]
}

data Muddled { name: Text = "North", pause: Duration = 1s, most: Int = 1, is_open: Bool = true }

Muddled is Checked {
  name as Range.between(1, 12)
  pause as Range.at_most(60)
  most as Range.at_most(60s)
  is_open as Range.unlimited()
}

test "a range that can't be applied doesn't pass" {
  expect report(Muddled {}) == [
    "name: its range (1 to 12) is for another kind of value",
    "pause: its range (60 or less) is for another kind of value",
    "most: its range (60s or less) is for another kind of value",
  ]
}

type Count = Int where 0 <= it <= 9
type Even = Int where it % 2 == 0
type Lots = distinct Int

data Refined { count: Count, pause: Duration, even: Even, tighter: Count, lots: Lots }
  where 1s <= pause <= 1m

Refined is Checked { tighter as Range.at_most(3), lots as Range.at_least(1) }

test "a range in a where counts as declared, and a note may tighten it" {
  expect report(Refined { count: 9, pause: 5s, even: 2, tighter: 4, lots: 0 }) == [
    "even: no range is declared",
    "tighter: 4 is outside its range (3 or less)",
    "lots: 0 is outside its range (1 or more)",
  ]
}

type Few = Size where it <= 3

data Counts { any_count: Size, few: Few, noted: Size }

Counts is Checked { noted as Range.at_most(3) }

test "a Size needs a range, as any other integer does" {
  expect report(Counts { any_count: 1, few: 1, noted: 4 })
    == ["any_count: no range is declared", "noted: 4 is outside its range (3 or less)"]
}

data Widths { signed: (i8, i16, i32, Int), unsigned: (u8, u16, u32, u64), float: F64 }

Widths is Checked {
  signed as Range.at_least(0)
  unsigned as Range.at_most(0)
  float as Range.at_most(0)
}

test "each type of number is checked" {
  widths = Widths { signed: (-1, -2, -3, -4), unsigned: (1, 2, 3, u64.max_value()), float: 0.5 }
  expect report(widths) == [
    "signed.0: -1 is outside its range (0 or more)",
    "signed.1: -2 is outside its range (0 or more)",
    "signed.2: -3 is outside its range (0 or more)",
    "signed.3: -4 is outside its range (0 or more)",
    "unsigned.0: 1 is outside its range (0 or less)",
    "unsigned.1: 2 is outside its range (0 or less)",
    "unsigned.2: 3 is outside its range (0 or less)",
    "unsigned.3: 18446744073709551615 is outside its range (0 or less)",
    "float: 0.5 is outside its range (0 or less)",
  ]
}

data Labels { code: Char, name: Str, day: time.Date, opens: time.TimeOfDay, changed: Moment }

test "names, dates and times need no range" (day: time.Date, opens: time.TimeOfDay, at: Moment) {
  expect report(Labels { code: 'N', name: "North", day, opens, changed: at }) == []
  expect report(day.year_month()) == []
}

data Calendar { day: time.Date, month: time.YearMonth, opens: time.TimeOfDay }

Calendar is Checked {
  day as Range.between(1, 3000)
  month as Range.between(1, 3000)
  opens as Range.between(0, 23)
}

test "a limit on a date or a time of day is a problem, and isn't applied to its parts" {
  day = time.Date { year: 2027, month: 1, day: 7 }
  opens = time.TimeOfDay { hour: 9, minute: each(0, 30), second: 0, ms: 0 }
  expect report(Calendar { day, month: day.year_month(), opens }) == [
    "day: its range (1 to 3000) is for another kind of value",
    "month: its range (1 to 3000) is for another kind of value",
    "opens: its range (0 to 23) is for another kind of value",
  ]
}

type Private { most: Int, cache: Int }

Private is Checked {
  may read
  most as Range.at_most(5)
  skip cache
}

test "a record may lend its private fields, and skip some" {
  expect report(Private { most: 6, cache: 1 }) == ["most: 6 is outside its range (5 or less)"]
}

data Narrow { share: F32 }

Narrow is Checked { share as Range.between(Percent(0), Percent(0.1)) }

test "an F32 is checked as it's written" (share: F32) {
  expect report(Narrow { share }).is_empty() == (0.0 <= share <= 0.1)
  expect report(Narrow { share: 0.1 }) == []
  expect report(Narrow { share: 0.11 }) == ["share: 0.11 is outside its range (0 to 0.1)"]
  expect report(Narrow { share: each<F32>(1.0 / 0.0, 0.0 / 0.0) }).size == 1
}

data Large { at_least: F32, at_most: F32 }

Large is Checked {
  at_least as Range.at_least(16_777_217)
  at_most as Range.at_most(1_073_741_800)
}

test "an F32 counts as the decimal that it prints as, even where it has too few digits" {
  expect report(Large { at_least: 16_777_216.0, at_most: 1_073_741_824.0 })
    == ["at_least: 16777216 is outside its range (16777217 or more)"]
}

data Stamps { since: time.UnixSeconds, pause: time.NanoDuration }

Stamps is Checked { since as Range.at_least(10), pause as Range.at_least(10) }

test "a UnixSeconds needs no range, since its own where has one" {
  expect report(time.UnixSeconds(9)) == []
  expect report(time.NanoDuration { ns: 9 }) == ["ns: no range is declared"]
}

test "a time that's kept as a count is checked as that count" {
  expect report(Stamps { since: 9, pause: time.NanoDuration { ns: 9 } }) == [
    "since: 9 is outside its range (10 or more)",
    "pause.ns: 9 is outside its range (10 or more)",
  ]
}
