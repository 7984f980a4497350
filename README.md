# auctionsheet
This Stet package checks a venue's auction settings before a change to them is approved. You keep the settings in a record of your own design, and declare a range for each number. The package walks the whole record, and reports each setting that's out of range, each tick table that's malformed, and each collar that leaves less room than you say its auction needs. It also works out a collar's lower and upper prices, rounded inward to valid ticks.

## Check a sheet
Create a program, and add the package to it:

```sh
stet new venue tool empty
cd venue
stet add PATH/TO/THIS/FOLDER venue/auctionsheet
```

Save this as src/main.stet:

```stet
import venue/auctionsheet { Band, Checked, Collar, Percent, Range, TickTable }

data Settings { ticks: TickTable, collar: Collar, most_extensions: Int, extension: Duration }

Settings is Checked {
  collar as Range.between(Percent(0.5), Percent(20))
  most_extensions as Range.between(0, 3)
  extension as Range.between(30s, 10m)
}

fn main() {
  settings = Settings {
    ticks: TickTable {
      bands: [Band { from: 0, to: 10_000, tick: 5 }, Band { from: 10_000, tick: 50 }],
    },
    collar: Collar { below: 5, above: 5 },
    most_extensions: 2,
    extension: 2m,
  }

  proposed = Settings { ..settings, most_extensions: 4 }
  for problem in auctionsheet.check(proposed) { Console.print("{problem}") }

  if auctionsheet.check(settings).is_empty() {
    // The unrounded collar is from 9,509.5 to 10,510.5.
    prices = settings.collar.prices(settings.ticks, 10_010)
    Console.print("{prices.lower} to {prices.upper}")
  }
}
```

Then `stet run src/main.stet` prints:

```text
most_extensions: 4 is outside its range (0 to 3)
9510 to 10500
```

`check` lists every `Problem`, each with a `path` and a `fault`, and a sheet passes if there are none. Prices are Ints, in the venue's smallest unit. A `Band` runs from `from` up to but not including `to`, and the last may leave `to` out. Its valid prices are the multiples of its `tick`, counted from zero and not from the band's start. A `Percent` has four decimal places, and 2.5 means 2.5%.

A collar can be in range and still hold no valid price, so a real sheet should also state the [room](#room-to-move) that each collar needs. demo/main.stet is a longer example that does.

## What's proved
**Tables.** For every table, `ticks.faults()` finds nothing exactly when the bands start at zero, rise strictly, leave no gaps and have positive ticks. Each price from zero to such a table's end is in exactly one band. `check` passes a `TickTable` exactly when it's well formed, and its ticks are inside every range that covers it.

**Prices.** These hold for every table, collar and reference price, with or without the day's limits:
- The reported prices are the lowest and the highest valid price inside both the unrounded collar and the limits. So each is on a tick of the band that contains it, and the lower never exceeds the upper.
- A call fails just in the cases, and the order, that are listed under [Prices](#prices).
- If the limits are accepted, `limited_prices` fails with the same case whenever `prices` fails. If it gives prices, one that was within its limit is unchanged, and one that was past a limit that's a valid price becomes that limit. Limits that cut nothing off make no difference.

**Room.** These hold for every table, collar and need:
- A survey has no stretches exactly when every whole price in the span, on a tick or not, has room on both sides. With any of those as the reference, `prices` then gives a lower price below it and an upper price above it.
- Each reference that a survey looks at is in a stretch exactly when it lacks room on that side. Stretches are listed lowest first, start and end on such references, and have a reference with room between them.
- With the least percentage, that side has no stretch, and with any less it has one. There's none exactly when every percentage would leave a stretch or be too large.
- `survey` refuses just the input that's listed under [Room to move](#room-to-move), in that order. It always ends, and never overflows.

**Ranges.** An integer, a `Percent` or a Duration is inside a range of its own type exactly when it's between the ends. `or_left_out` doesn't change a range's verdict on a value. It lets a setting be left out, as `Range.unlimited()` does, and no other range of Ints does.

**Whole sheets.** The rest is proved just for the sample records in proofs/, with their own ranges, whatever values they hold.
- *No setting gets past its range.* The sample venue passes exactly when each setting is in range, none is left out under a range, no collar is negative, and each table is well formed. Other samples show that a range reaches integers of up to 64 bits, Decimals with 0 and 18 places, and what's in tuples, Boxes, lists, slices, short arrays, Sets and Maps. A Map's keys meet their own ranges, and not the Map's. An Int, a Size or a Duration with no range doesn't pass, and nor does a name, a flag, a date or a time under a range of numbers.
- *No limit is dropped unnoticed.* An absent optional or a case that holds nothing doesn't pass under `Range.between`, `Range.at_least` or `Range.at_most`, nor inside a collection under `Range.between`. A case that holds a list, a Set, a Map or a record of those passes under `Range.at_most(5)` exactly when it has a number and each is in range. A list of sessions passes under that range only if each has its collar and both extension limits.
- *What may be left out passes.* That's a Band's open end, a setting that no limit covers, and one whose ranges all allow it. `or_left_out` excuses nothing from another range.
- *Other kinds of table are checked.* A bare list of Bands passes only as a well-formed table, with its prices and ticks in range. A record, a variant, a distinct or refined type or a Decimal that gives a `tick_table` passes only if that's well formed. A kept Band passes only if it's in that table, and two only if they're different bands of it.
- *An approved collar gives prices.* A record with nothing else to check passes exactly when each need that it states is met. If a list of auctions passes, both collars of each give prices on both sides of every reference in their spans. A segment that passes with no need, and a collar of up to 20.5%, gives prices or `:no_valid_tick` for any reference from zero to half of the largest Int.

The same code walks your own types, but that it reaches each of their settings isn't proved. To prove that for a type that your program checks, write a claim like those in proofs/venue.stet. The proofs say what `check` answers, and not that it never panics. They trust your `tick_table` and your `needs` to match your settings, and don't see a field that you skip.

## What's only tested
- **What a report says.** That's its paths, words, numbers and order, the faults that a bad table is said to have, and the words of a refusal.
- **Floats.** Comparing two is proved, but not that a float setting gets compared, that each bound becomes the nearest float, or that an F32 is read as it prints. The last two steps panic if a number's own text doesn't parse.
- **Other ranges.** Tests cover Decimals with other than 0, 4 or 18 places, a `Collar` with no range, and which `where` conditions count as a range. Drawn conditions test that one which is counted from its spelling has an end, has no holes and depends on no other field.
- **Other ways to leave a setting out.** It may be under a range of `Percent`s or Durations, deeper than in the samples, or in a Box, a distinct type or a Map's key. That an empty case passes under `or_left_out`, or under its own range, is only tested too.
- **Other ways to keep Bands.** They may be in a slice, an array, a Map, nested records or nested tables. It's proved that a table's band clears just one, but only tested that the walk brings each Band to the tables around it.
- **Other records.** Tests cover those that contain themselves or have private or skipped fields, and needs that are stated by another kind of type, or anywhere but at the top of a sheet or in a list.
- **What builds.** That's which fields the walk can read, and which types can be a Set's items or a Map's keys, each with a path of its own.
- **Speed.** The scripts in test/ run a million bands from a venue's own project, and time a survey and deeply nested Maps.

## Declaring ranges
A record's `is Checked` line gives each field `Range.between(low, high)`, `Range.at_least(low)`, `Range.at_most(high)` or `Range.unlimited()`, which allows any value. Both ends are included. Bounds are Ints, Durations or Decimals, so write a fraction as `Percent(0.5)` or with a Decimal of your own.

- **Every number and Duration needs a range,** and is a problem without one. A range in a `where` counts if it's spelled as below, though a value outside it can't be made, and so never shows in a report.
- **A range covers all that's inside its field,** such as a list's items, a Map's values, both sides of a `Collar`, or the tick sizes of a `TickTable` (which needs no range). A value has to meet every range that covers it. A Map's keys have to meet just the ranges that their own types declare.
- **The walk goes through** records, tuples, variants, optionals, lists, arrays, Sets, Maps, Boxes, and refined and distinct types. It checks integers of up to 64 bits, Decimals, floats and Durations. Texts, Bools, Chars, dates, times of day and Moments need no range, and a limit on one is a problem.
- **Any other field stops the build.** Write `skip field` in the line to have the walk pass over it. A record with private fields also says `may read` there.

### Ranges in a `where`
A condition counts as a range on `it`, or on one of the record's own fields, in just these spellings:
- **The setting is compared with one end or two,** by `<`, `<=`, `>` or `>=`, as in `it <= top` or `Percent(0.5) <= it <= Percent(20)`. Put a space on each side of a sign, and none inside an end. Each end is one of these:
  - a number or a duration that's written out
  - a constant's name, such as `top` or `limits.top`
  - a call that's given nothing or one of those two, such as `Int.max_value()` or `Percent(0.5)`
- **`it is 1..=5` or `it is 1..6`,** with both numbers written out.
- **Several of those on the same setting,** joined by `and`.
- **A comparison whose ends Stet works out by itself,** in which `==`, parentheses and any spacing count too. Each end has to be written out, or be whole-number arithmetic such as `most + 1`, or a constant that's set to one of those.

Any other condition isn't counted, even if it does amount to a range. Declaring the range on the field always works, or else:

| Instead of | Write |
|-|-|
| `it <= 2 * 5m` or `it <= Percent(most + 1)` | `it <= longest`, after `const longest = 2 * 5m` |
| `0 <= low <= high <= 9` | `0 <= low <= 9, 0 <= high <= 9, low <= high` |
| `0 <= it <= 9 and it != 7` | `0 <= it <= 9, it != 7` |
| `0 <= it.most <= 3` | `0 <= most <= 3`, on the record that has `most` |
| `0 <= collar.below <= 20` | `collar as Range.between(0, 20)`, in the record's line |

### Settings that are left out
A setting is *left out* when it's an absent optional, or an empty case of a variant that has a case with values. That may mean "no limit", so it breaks each range that covers it, with the fault `:left_out`.

A case is empty if it holds nothing, like `:uncapped` in `uncapped | capped(Int)`, or only empty lists, Sets, Maps and records at any depth, like `:waived([])` or `:stepped([[]])`. A Map's key or a skipped field counts as something. So a case that holds a Map from names to empty lists, or a record whose only field is skipped, passes with no number checked. Outside a case, an empty list, Set or Map isn't left out, and nor is the open end of a `Band`.

- **Allow it range by range,** as in `Range.between(0, 3).or_left_out()`. That still limits a value that's there, and excuses nothing from any other range. `Range.unlimited()` allows it already.
- **A setting that's left out passes if no range covers it.** A range that's declared inside an absent record, on a case of the variant, or in a `where` doesn't cover it. So to refuse `none` or `:uncapped`, even for a `TickTable?`, put the range on the field that holds it, or on a field around that.

### Sets and Maps
A path names a Set's item or a Map's key as it prints, as in `limits[close]` or `segments[Segment { name: "small", … }].collar.above`. Tables and optionals can be items and keys too, and an optional is named `none` or `some(close)`.

- **Each problem inside an item or a key repeats that whole name.** A segment with 2,000 bad ticks gave about 200 MB of paths. For short paths, give your record a line for `Shown` whose text tells it from the others.
- **A key's line breaks go into a report as they are,** so whoever writes a sheet can put lines of their own in its report.

These kinds of item or key can't be printed, so they stop the build, though a List of them works:

| Item or key | What to write instead |
|-|-|
| A record with private fields, a library's record or variant that holds text or a collection, or anything that holds one of those | Give it a line such as `Segment is Shown { fn text(self) -> Text { @name } }`. If the type isn't yours, as with `StatedNeed`, put it in a record that has such a line. |
| A list or an array of `u8`s | Put it in a `data` record. |
| A type parameter that's only known to be `Shown` | Ask for this package's `Named` instead, as in `T: Checked + Key + Named`. |

## Tick tables of other kinds
A bare list, array or slice of `Band`s is checked as a tick table too. Unlike a `TickTable` it needs a range, which covers its prices as well as its ticks.

A table of your own design is only checked for its form if its type gives a `tick_table`, which says how to read it as bands. Its fields are still checked as usual, so if a row has an optional end, the range has to allow leaving it out.

```stet
data Row { start: Int, end: Int?, step: Int }
data Ladder { rows: List<Row> }

Ladder is Checked {
  rows as Range.at_least(0).or_left_out()  // The last row may have no end.

  fn tick_table(self) -> TickTable? {
    TickTable { bands: @rows.map(row => Band { from: row.start, to: row.end, tick: row.step }) }
  }
}
```

A `Band` that's kept anywhere but in a `TickTable` or a bare list has to be in a table that's given around it, the nearest first. **Each band of that table accounts for one kept Band, and no more.** Any other is reported at its own path, with "this band isn't in a tick table".

**To keep two tables,** make each a `TickTable` or a bare list, or put each in a record of its own that gives it:

```stet
data Session { bands: Map<Text, Band> }
data Day { opening: Session, closing: Session }

Session is Checked {
  bands as Range.at_least(0)

  fn tick_table(self) -> TickTable? { TickTable { bands: @bands.values() } }
}
```

If one record keeps both and gives just the first, the second is never checked as a table. Its Bands are reported, but these pass unnoticed:
- The second table is an empty Map, or is kept as rows of your own.
- The second is a Map whose Bands are all in the table that's given, even if it's missing some, and the first hasn't used them up. It doesn't when it's kept as a `TickTable`, a bare list (which accounts for its own), rows of your own, a skipped field or an inner record that gives it too. So give a `tick_table` only from the type that keeps it, and never for a `TickTable` or a bare list, which are checked already.

## Prices
`collar.prices(ticks, reference)` returns the `lower` and `upper` valid prices inside the collar. `collar.limited_prices(ticks, reference, limits)` keeps them within the day's limits too.

`DayLimits` has a `floor` and a `ceiling`, and either may be absent. Trading at a limit is allowed, one that's off a tick is rounded inward, and the reference needn't be within them. In the first example, `DayLimits { floor: 9_801, ceiling: 10_200 }` would give 9,805 to 10,200. The limits are no part of a sheet, so `check` and surveys don't see them, and they can shut out every price even if a sheet's needs are met.

A call fails with the first of these that applies. Each is a `CollarError`, except for the two `LimitsError`s, which only `limited_prices` has.

| Failure | When |
|-|-|
| `:bad_table` | The table isn't well formed. `ticks.faults()` lists why. |
| `:negative_percent` | A side of the collar is negative. |
| `:negative_reference` | The reference price is negative. |
| `LimitsError.bad_limits` | A limit is negative, or the floor is above the ceiling. |
| `:too_large` | The collar's top doesn't fit an Int. |
| `:no_valid_tick` | The collar has no valid price, whatever the limits cut off. |
| `LimitsError.none_within_limits` | The collar has valid prices, and none is within the limits. |

## Room to move
With a tick of 50, a 0.2% collar around 10,050 holds just that price, and around 10,025 it holds none. So a sheet can say how much room it needs.

A `Need` is a span of reference prices from `first` to `last`, both included, and a count of `ticks`. A collar has *room below* a reference if at least that many valid prices, of any band, are inside the unrounded collar and strictly below the reference. *Room above* is alike.

`collar.survey(ticks, need)` looks at the span's two ends, on a tick or not, and each valid price between them. For `below` and for `above`, it returns:
- **The `stretches` of those references that lack room,** lowest first, each as its `first` and `last` reference. Neighbors that both lack room are in one stretch.
- **The `least_percent` that gives room at all of them,** whether or not they have it now. There's none if no percentage would do, as when the table runs out of prices, or the collar's top would become too large.

It fails with the first that applies of `:bad_table`, `:negative_percent`, `:bad_need` (the span is negative or backwards, or the count is under 1) and `:too_large` (at the span's end).

**`check` only surveys the needs that a sheet states.** The first example states none, so it would pass with a collar of 0.5% and a coarser tick of 500, which leave no room. Give each collar a need, in the record that has it or in one around that:

```stet
import venue/auctionsheet { Checked, Collar, Need, Range, StatedNeed, TickTable }

data Segment { ticks: TickTable, opening: Collar, closing: Collar }

Segment is Checked {
  opening as Range.at_most(20)
  closing as Range.at_most(20)

  fn needs(self) -> List<StatedNeed>? {
    need = Need { first: 5_000, last: 50_000, ticks: 1 }
    [
      StatedNeed { name: "opening", collar: @opening, table: @ticks, need: Need { ..need, ticks: 2 } },
      StatedNeed { name: "closing", collar: @closing, table: @ticks, need },
    ]
  }
}
```

Each stretch is a problem with the fault `:too_little_room`, such as "segments[1].closing.below: too little room at references 10050 to 24950 (ticks needed: 1, least percentage: 0.4976)". A survey that's refused is one problem, with `:survey_refused`. These follow the record's other problems, in the order of its needs, with below before above. No range applies to the numbers of a need that's stated.

## Time and memory
These times are for a built program.
- **A million Ints** take about 30 ms, and a report of a million problems takes about a third of a second.
- **A survey** of 100,000 bands takes about 0.15 s for each need, whatever the span's width or the count.
- **A deep record** can cost the square of its depth, so limit the depth when you read one that contains itself from a file. One that's deep enough overflows the stack, which is a panic.

| A record that's nested | 1,000 levels | 10,000 levels |
|-|-|-|
| Under one range, with no problem | under 1 ms | 1 ms |
| With a problem at each level, in lists or Maps | 1 ms | 0.15 s, and 400 MB of paths |
| With a problem and a `tick_table` at each level | 30 ms | 5 s |
| With a range on each level | 40 ms and 100 MB | 5 s and 12 GB |

## Where things are
auctionsheet.stet lists the public names. `check` runs walk.stet, which has a line in kinds/ for each kind of type, and findings.stet turns what it finds into paths. Prices and surveys start in collar.stet. A claim about one call is on its function, and the other laws are in proved.stet and proofs/. NOTES.md has the rules that must always hold, and the fine points that this page leaves out.

To check a change, run `stet prove --thorough` and then `stet test --thorough --scripts`.
