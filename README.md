# auctionsheet
A Stet package that checks a venue's auction settings before a change is approved. It walks a record of the venue's own design, checks each field against its declared range and each tick table for its form, refuses a collar that leaves an auction too little room, and rounds collars inward to valid ticks.

Add it to your program with `stet add PATH/TO/THIS/FOLDER venue/auctionsheet`.

```stet
import venue/auctionsheet { Band, Checked, Collar, Percent, Range, TickTable }

data Settings { ticks: TickTable, collar: Collar, most_extensions: Int, extension: Duration }

Settings is Checked {
  collar as Range.between(Percent(0.5), Percent(20))
  most_extensions as Range.between(0, 3)
  extension as Range.between(30s, 10m)
}

fn main() -> u8 {
  settings = Settings {
    ticks: TickTable {
      bands: [Band { from: 0, to: 10_000, tick: 5 }, Band { from: 10_000, tick: 50 }],
    },
    collar: Collar { below: 5, above: 5 },
    most_extensions: 2,
    extension: 2m,
  }

  // With most_extensions: 4, this prints "most_extensions: 4 is outside its range (0 to 3)".
  problems = auctionsheet.check(settings)
  for problem in problems { Console.print("{problem}") }
  if not problems.is_empty() { return 1 }

  // The unrounded collar is from 9,509.5 to 10,510.5, so this prints "9510 to 10500".
  prices = settings.collar.prices(settings.ticks, 10_010)
  Console.print("{prices.lower} to {prices.upper}")
  0
}
```
demo/main.stet is a longer example.

## Calls
| Call | What it does |
|-|-|
| `check(settings)` | Lists every `Problem` in the record, each with a `path` and a `fault`. The settings pass if there are none. |
| `ticks.faults()` | Lists what's wrong with one `TickTable`. |
| `collar.prices(ticks, reference)` | Returns the `lower` and `upper` valid prices inside the collar, or fails with `:no_valid_tick`. Bad input fails with `:bad_table`, `:negative_percent`, `:negative_reference` or `:too_large` (the collar's top doesn't fit an Int). |
| `collar.limited_prices(ticks, reference, limits)` | Returns the `lower` and `upper` valid prices inside both the collar and the day's limits. It fails whenever `prices` does, with the same `CollarError`. If the collar has valid prices and none is within the limits, it fails with the `LimitsError` `:none_within_limits`. A negative limit, or a floor above the ceiling, fails with the `LimitsError` `:bad_limits`, which comes after `:negative_reference` and before `:too_large`. |
| `collar.survey(ticks, need)` | Returns, for `below` and `above`, the `stretches` of references that lack room and the `least_percent` that would leave none. Bad input fails with the first that applies of `:bad_table`, `:negative_percent`, `:bad_need` (the span is negative or backwards, or the count is under 1) and `:too_large` (at the span's end). |

Prices are Ints, in the venue's smallest unit. A `Band` runs from `from` up to but not including `to`, and the last may leave `to` out. Its valid prices are the multiples of its `tick`. A `Percent` has four decimal places, and 2.5 means 2.5%.

## Declaring ranges
A record's `is Checked` line gives each field `Range.between(low, high)`, `Range.at_least(low)`, `Range.at_most(high)` or `Range.unlimited()`. Both ends are included. Bounds are Ints, Durations or Decimals, so write a fraction as `Percent(0.5)` or with a Decimal of your own.

- **Every number and Duration needs a range,** and is a problem without one. A range in a `where`, such as `Int where 0 <= it <= 9`, counts too if it's spelled as below, though a value outside it can't be made at all, so it never shows in a report.
- **A range covers all that's inside its field:** a list's items, a Map's values, both sides of a `Collar`, or the tick sizes of a `TickTable` (which needs no range). A value has to meet every range that covers it. A Map's keys have to meet just the ranges that their own types declare.
- **The walk goes through** records, tuples, variants, optionals, lists, arrays, Sets, Maps, Boxes, and refined and distinct types. It checks integers of up to 64 bits, Decimals, floats and Durations. Texts, Bools, Chars, dates, times of day and Moments need no range, and a limit on one is a problem.
- **Any other field stops the build.** Write `skip field` in the line to have the walk pass over it. A record with private fields also says `may read` there.

### Ranges in a `where`
A condition counts as a range on `it`, or on one of the record's own fields, in just these spellings:
- **The setting is compared with one end or two,** by `<`, `<=`, `>` or `>=`, as in `it <= top` or `Percent(0.5) <= it <= Percent(20)`. Put a space on each side of a sign, and none inside an end. Each end is one of these:
  - a number or a duration that's written out
  - a constant's name, such as `top` or `limits.top`
  - a call that's given nothing or one of those two, such as `Int.max_value()` or `Percent(0.5)`
- **`it is 1..=5` or `it is 1..6`,** with both numbers written out.
- **Several of those on the same setting,** joined by `and`.
- **A comparison whose ends Stet works out by itself,** in which `==`, parentheses and any spacing count too. Each end has to be written out, or be whole-number arithmetic such as `most + 1`, or a constant that's set to one of those.

Any other condition isn't counted, even if it does amount to a range. Declaring the range on the field always works, or else:

| Instead of | Write |
|-|-|
| `it <= 2 * 5m` or `it <= Percent(most + 1)` | `it <= longest`, after `const longest = 2 * 5m` |
| `0 <= low <= high <= 9` | `0 <= low <= 9, 0 <= high <= 9, low <= high` |
| `0 <= it <= 9 and it != 7` | `0 <= it <= 9, it != 7` |
| `0 <= it.most <= 3` | `0 <= most <= 3`, on the record that has `most` |
| `0 <= collar.below <= 20` | `collar as Range.between(0, 20)`, in the record's line |

### Sets and Maps
A path names a Set's item or a Map's key as it prints, as in `limits[close]` or `segments[Segment { name: "small", … }].collar.above`. Tables and optionals can be items and keys too, and an optional is named `none` or `some(close)`. For shorter paths, give your record a line for `Shown` whose text tells it from the others.

These kinds of item or key can't be printed, so they stop the build, though a List of them works:

| Item or key | What to write instead |
|-|-|
| A record with private fields, a library's record or variant that holds text or a collection, or anything that holds one of those | Give it a line such as `Segment is Shown { fn text(self) -> Text { @name } }`. If the type isn't yours, as with `StatedNeed`, put it in a record that has such a line. |
| A list or an array of `u8`s | Put it in a `data` record. |
| A type parameter that's only known to be `Shown` | Ask for this package's `Named` instead, as in `T: Checked + Key + Named`. |

### Settings that are left out
A setting is *left out* when it's an absent optional, or a case that holds nothing in a variant whose other cases hold values, such as `:uncapped` in `uncapped | capped(Int)`. So is a case whose values hold nothing to check, such as `:waived([])`: at any depth, they have only empty lists, Sets and Maps, and records with nothing else in them, not even a skipped field or a Map's key. That may mean "no limit", so it breaks each range that covers it, with the fault `:left_out`: "most_extensions: it's left out, which its range (0 to 3) doesn't allow". An empty list, Set or Map isn't left out anywhere else, and nor is the open end of a `Band`.

- **Allow it range by range,** as in `Range.between(0, 3).or_left_out()`. That still limits a value that's there, and excuses nothing from any other range. `Range.unlimited()` allows it already.
- **A setting that's left out passes if no range covers it.** A range that's declared inside an absent record, on a case of the variant, or in a `where` doesn't cover it. So to refuse `none` or `:uncapped`, put the range on the field that holds the optional or the variant, or on a field around that.

### Tick tables of other kinds
A bare list, array or slice of `Band`s is checked as a tick table too. Unlike a `TickTable` it needs a range, which covers its prices as well as its ticks.

A venue whose tick table has its own design says how to read it as bands. Its fields are still checked as usual, and any `Band` that it keeps has to be in that table. An optional end in a row of its own is like any other optional, so the range has to allow leaving it out.

```stet
data Row { start: Int, end: Int?, step: Int }
data Ladder { rows: List<Row> }

Ladder is Checked {
  rows as Range.at_least(0).or_left_out()  // The last row may have no end.

  fn tick_table(self) -> TickTable? {
    TickTable { bands: @rows.map(row => Band { from: row.start, to: row.end, tick: row.step }) }
  }
}
```

**Each band of the table that's given accounts for one kept `Band`, and no more.** Each later equal Band is reported at its own path, with "this band isn't in a tick table". A Band may belong to any table around it, the nearest first. A bare list of Bands accounts for its own.

**To keep two tables,** make each a `TickTable` or a bare list, or put each in a record of its own that gives it:

```stet
data Session { bands: Map<Text, Band> }
data Day { opening: Session, closing: Session }

Session is Checked {
  bands as Range.at_least(0)

  fn tick_table(self) -> TickTable? { TickTable { bands: @bands.values() } }
}
```

If one record keeps both and gives just the first, the second is never checked as a table. Its Bands are reported, but these can't be noticed:
- A second Map that's empty.
- A second table that's kept as rows of your own, and not as `Band`s.
- A second Map whose Bands are all in the table that's given, if the first table hasn't used them up. It doesn't when it's kept as a `TickTable`, a bare list, rows of your own, a skipped field or an inner record that gives it too. So give a `tick_table` only from the type that keeps it, and never for a `TickTable` or a bare list, which are checked already.

## Room to move
A collar can be in range and still hold hardly any valid prices. With a tick of 50, a 0.2% collar around 10,050 holds just that price, and around 10,025 it holds none.

A `Need` is a span of reference prices from `first` to `last`, both included, and a count of `ticks`. A collar has *room below* a reference if at least that many valid prices, of any band, are inside the unrounded collar and strictly below the reference. *Room above* is alike.

A survey looks at the span's two ends, on a tick or not, and each valid price between them. If those all have room, so does every other price in the span. For each side it gives:
- **Every `Stretch` of those references that lack room,** lowest first, as its `first` and `last` reference. Neighbors that both lack room are in one stretch.
- **The least percentage that gives room at all of them,** whether or not they have it now. There's none if no percentage would do, as when the table runs out of prices, or the collar's top would become too large.

**`check` only surveys the needs that a sheet states.** A sheet that states none can pass with a collar that leaves no room, as the `Settings` at the top would with a collar of 0.5% if its coarser tick were 500. So give each collar a need, in the record that has it or in one around that:

```stet
import venue/auctionsheet { Checked, Collar, Need, Range, StatedNeed, TickTable }

data Segment { ticks: TickTable, opening: Collar, closing: Collar }

Segment is Checked {
  opening as Range.at_most(20)
  closing as Range.at_most(20)

  fn needs(self) -> List<StatedNeed>? {
    need = Need { first: 5_000, last: 50_000, ticks: 1 }
    [
      StatedNeed { name: "opening", collar: @opening, table: @ticks, need: Need { ..need, ticks: 2 } },
      StatedNeed { name: "closing", collar: @closing, table: @ticks, need },
    ]
  }
}
```

Each stretch is a problem with the fault `:too_little_room`, such as "segments[1].closing.below: too little room at references 10050 to 24950 (ticks needed: 1, least percentage: 0.4976)". A survey that's refused is one problem, with `:survey_refused`. These follow the record's other problems, in the order of its needs, with below before above. No range applies to the numbers of a need that's stated.

## The day's limits
`DayLimits` has a `floor` and a `ceiling`, outside which nothing trades that day. Trading at a limit is allowed, and either may be absent. They're no part of a sheet, so `check` and surveys don't see them.

```stet
// With the settings at the top, and no limits, this would be 9,510 to 10,500.
limits = auctionsheet.DayLimits { floor: 9_800, ceiling: 10_200 }
limited = settings.collar.limited_prices(settings.ticks, 10_010, limits)
Console.print("{limited.lower} to {limited.upper}")  // This prints "9800 to 10200".
```

- **A limit that's off a tick is rounded inward,** so a floor of 9,801 there gives 9,805.
- **The reference price needn't be within the limits.** But if none of the collar's valid prices is, as with a floor of 11,000 there, the call fails with `:none_within_limits`: "none of the collar's valid prices is within the day's limits". That can happen even to a sheet whose needs are met. If the collar itself has no valid price, the failure is `:no_valid_tick`, whatever the limits cut off.

## What's proved
For every table, collar and reference price:
- `faults` finds nothing exactly when a table's bands start at zero, rise strictly, leave no gaps and have positive ticks. In such a table, each price from zero to the table's end is in exactly one band.
- Both reported prices are on a valid tick of the band that contains them, neither is outside the unrounded collar, and the lower never exceeds the upper.
- No valid price inside the unrounded collar is left outside the reported ones.
- `prices` refuses just the bad input that's listed above. On any other, it fails with `:no_valid_tick` exactly when no valid tick fits.

With any day's limits as well:
- `limited_prices` never reports a price under the floor or over the ceiling. Both prices are valid and inside the unrounded collar, and the lower never exceeds the upper.
- No valid price inside both the collar and the limits is left outside the reported ones.
- If the limits are accepted, it fails with the same case whenever `prices` fails. If they also cut nothing off, it gives the same prices.
- When it gives prices, a price that was within its limit is unchanged. A price that was past its limit becomes that limit, if the limit is a valid price.
- It refuses just the bad input that's listed above, in that order. On any other, it fails with `:no_valid_tick` exactly when the collar has no valid price, and with `:none_within_limits` exactly when it has some and none is within the limits.

For every table, collar and need:
- Each reference that a survey looks at is in a stretch exactly when it lacks room on that side. Stretches are listed lowest first, and start and end on such references. A reference with room lies between any two stretches.
- With the least percentage, that side has no stretch, and with any less it has one. There's no least percentage exactly when every percentage would either leave a stretch or be too large.
- `survey` refuses just the bad input that's listed above, in that order. It always ends, and never overflows.
- A survey has no stretches exactly when every whole price in the span, on a tick or not, has room on both sides. With any of those as the reference, `prices` then gives a lower price below it and an upper price above it.

For every range and value:
- An integer, a `Percent` or a Duration is inside a range of its own type exactly when it's between the ends.
- A range with `or_left_out` gives the same verdict on a value as it does without.
- A range lets a setting be left out if it says `or_left_out`, or is `Range.unlimited()`. Any other range of Ints doesn't.
- A Set passes exactly when each of its items does, and a Map when each of its keys and values does.
- `check` passes a `TickTable` exactly when it's well formed, and each of its ticks is inside every range that covers it.

The rest is proved just for the sample records in proofs/, with their own ranges, whatever values they hold:
- `check` passes the sample venue exactly when each setting is in range, none is left out under a range, no collar is negative, and each table is well formed. That record nests lists, a Map, a Set, an optional, a variant, a distinct type, tables and collars.
- If one of its segments passes, that segment's collar gives prices or `:no_valid_tick`, for any reference from zero to half of the largest Int. The sample allows a collar of up to 20.5%.
- A record with nothing else to check passes exactly when, for each need that it states, the survey isn't refused and the whole span has room.
- If a list of auctions passes, each with an opening and a closing need, then both collars give prices on both sides of every reference in their spans.
- A list, a slice, an array of five, a Set or a Map passes exactly when each record in it is in range, a Map's keys included. A range on a Map covers just its values.
- A setting that's left out doesn't pass under `Range.between`, `Range.at_least` or `Range.at_most`. Under `Range.between`, that also goes for each item of a list, a slice, an array of five or a Set, and each value of a Map.
- Under `Range.at_most(5)`, a case that holds a list, a Set, a Map or a record of those passes exactly when it has at least one number, and each is in range.
- A list of sessions that's covered by `Range.at_most(5)` passes only if each session has its collar and both of its extension limits.
- A setting that's left out passes under `or_left_out`, unless another range covers it and refuses it. It also passes under `Range.unlimited()`, and where the only range is inside the absent record, on another case or in a `where`. A `Band`'s open end passes too.
- A range is applied to each type of integer up to 64 bits, to Decimals with 0 and 18 places, and inside tuples and Boxes.
- A bare list of `Band`s passes only as a well-formed table, with its prices and ticks in range.
- A record, a variant, a distinct or refined type or a Decimal that gives a `tick_table` passes only if that table is well formed. A `Band` kept in a record passes only if it's in the table that's given, and that's well formed. Two Bands in one record pass only if they're two different bands of that table.
- An Int, a Size or a Duration with no range doesn't pass. Nor does a Text, a Bool, a Char, a choice of names, a Moment, a date or a time of day under a range of numbers.

**Where the proofs stop.** That `check` reaches every setting, with every range that covers it, is proved for those samples and not for your own types, though the same code walks them. To prove it for yours, write a claim like those in proofs/venue.stet. The proofs say what `check` answers, and not that it never panics, so see the note on floats below. They trust your `tick_table` and your `needs` to match your settings, and don't see a field that you skip.

## What's only tested
- That `check` refuses a float that's outside its range. Comparing two floats is proved, but not that a float setting gets compared, that each bound becomes the nearest float, or that an F32 is read as it prints. The last two steps panic if a number's own text doesn't parse.
- That a `Collar` with no range doesn't pass.
- That a range of `Percent`s or Durations refuses a setting that's left out.
- Decimals with other numbers of places than 0, 4 and 18.
- A slice or an array of `Band`s, and one table inside another.
- Which Bands are reported when they're kept in a Map or in nested records. It's proved that a table's band clears just one, but only tested that the walk brings each Band to the tables around it.
- A setting that's left out more deeply than in the samples, inside a Box or a distinct type, or in a Map's key.
- That a case with nothing to check passes under `or_left_out`, or under a range on the case itself.
- Needs that are stated by another kind of type than a record, or anywhere but at the top of a sheet or in a list.
- How long a survey takes. test/needs.sh times 100,000 bands, with a huge span and a huge count.
- Records that contain themselves, private and skipped fields, and which `where` conditions count as a range. Drawn conditions test that one which is counted from its spelling has an end, has no holes and depends on no other field.
- What a report says: its paths, its messages, their numbers and their order, and which faults a bad table is said to have.
- Which types can be a Set's items or a Map's keys, and that their paths tell them apart.
- The words of a refusal.
- That a field which the walk can't read stops the build. test/venue.sh tries that from another project, and runs a million bands.

## Limits
Time and memory grow with the square of a record's depth. A thousand levels take milliseconds, but ten thousand take a second, so limit the depth when you read a record that contains itself from a file. A problem deep inside nested Maps or Sets costs more: with one at each of a thousand levels, a report takes about a fifth of a second.

A survey's time depends on the number of bands, and not on the span's width or the count. 100,000 bands take about a fifth of a second, for each need.
