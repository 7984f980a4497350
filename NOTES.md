# Notes

## Rules that must always hold
1. A sheet never passes with a setting outside its declared range, however deep in the record that setting is, and whether or not the range says `or_left_out`. For a float, see its rule below.
2. A sheet never passes with a setting left out, unless every range that covers that setting allows it.
3. A condition that isn't a range never counts as one.
4. A tick table passes exactly when its bands start at zero, rise strictly, leave no gaps and have positive ticks.
5. One band of a table never accounts for two kept Bands.
6. The reported prices are the lowest and the highest valid price inside both the unrounded collar and any day's limits. So each is on a tick of the band that contains it, the lower never exceeds the upper, no price that could trade is shut out, and accepted limits that cut nothing off make no difference.
7. If there's no such price, the call says so and gives no prices. It blames the day's limits exactly when the collar has a valid price and none is within them.
8. If a sheet passes, then at every whole reference price in each need's span, on a tick or not, the collar has room on both sides and gives prices.
9. A reference that a survey looks at is in a stretch exactly when it lacks room on that side. With the least percentage that side has no stretch, and with 0.0001 less it has one.
10. A survey's time doesn't grow with the span's width or the count, and a table of 100,000 bands takes under a second.

## Other rules
These are the rules that neither SPEC.md nor README.md gives.

### Tables and prices
- A band needn't start on a multiple of its tick, and passes even if it has no valid price at all.
- Bands that overlap or are out of order don't pass, and nor does a table with no bands. Nothing is sorted first.
- The last band may end. No price from there on is valid, so a collar that reaches past it is rounded in to the table's highest price.
- A Band that's a Map's key is a kept Band.
- A list of Bands inside a type that gives a `tick_table` still has to be a table by itself, so a fault may be listed for both.
- Zero is a valid price, and none is negative. A collar that reaches 100% or more below its reference has a lower price of zero.
- A reference price needn't be on a tick, or inside the table, and so may lie outside the reported prices.
- A collar whose top doesn't fit an Int fails with `:too_large`, even if the table ends lower and so has a highest valid price, or the day has a ceiling.
- `prices` doesn't know a collar's declared range. Only `check` tests that.

### Ranges
- A collar with a negative percentage doesn't pass, whatever its range allows.
- A range of the wrong kind is a problem, such as seconds on a count, a number on a Duration, or any limit on a month, a variant whose cases all hold nothing, or one case that holds nothing. `or_left_out` doesn't make a range suit anything more.
- A value, or a setting that's left out, is reported once for each range that it breaks, the outermost first. A range whose ends are the wrong way round allows no value.
- A Map's key needs no range. It's checked in every other way, under a path such as `limits.keys[KEY].level`, so a key that the walk can't read stops the build.
- The bounds of an integer type such as u8 or Size aren't a declared range, unless a `where` spells them out.
- Integers and Decimals are compared exactly. A float is compared with the F64 nearest to each bound, an F32 counts as the decimal that it prints as, and NaN meets no bound. So a float that prints as its bound is inside the range, even if it's beyond it by less than one step of its precision, as the F32 1,073,741,824 is under "1,073,741,800 or less".
- A time that's kept as a count, such as a `UnixSeconds` or a `NanoDuration`, is a number, and its range is in that count's unit. A `UnixSeconds` or a `UnixMilliseconds` passes with no range, since its own `where` counts as one.

### Settings that are left out
- A setting that's left out is reported as `:left_out`, whatever its type, so an absent `Text?` under a limit is left out, and not of the wrong kind. A case's path ends with the case's name.
- Whether a case is left out doesn't depend on a Box, a distinct type or a present optional around what it holds. An absent optional or another variant inside it is reported at its own path, and the case isn't. A case that holds a table with no bands is both left out and a bad table.

### Needs
- There's no least percentage if the one that's needed is too large for a `Percent`, even though the collar's top would fit an Int.
- A variant or a distinct type may state needs, as a record does. A need in a skipped field isn't surveyed.
- A `Need` that's kept in a field is a field like any other: its numbers need a range, and it's surveyed only if the record's `needs` states it.
- Two needs may have the same name, and each is reported.
