# Notes

## Open questions about the spec
- A record gives a bare list as its table, and also keeps a Map with some of the same Bands. Should that pass? For now it does: the list "accounts for its own", so the record's table has its bands to spare for the Map, which may be missing one. README.md warns of this. If the list used those up too, the Map's Bands would be reported, but so would those of a Map that's the real table and comes after an equal list.
- Does a case "hold nothing to check" if it has a list of empty lists, a Map from names to empty lists, or a record whose only field is skipped? For now the first is left out, since there's nothing in it at any depth. The others aren't, since a key or a skipped field is something else than an empty collection or record, so they pass with no number checked.

## Rules that must always hold
1. A sheet never passes with a setting outside its declared range, however deep in the record that setting is. For a float, see its rule below.
2. A tick table passes exactly when its bands start at zero, rise strictly, leave no gaps and have positive ticks.
3. A reported collar price is always on a valid tick of the band that contains it.
4. A reported collar price is never outside the unrounded collar, and the lower never exceeds the upper.
5. Rounding never shuts out a valid price that the unrounded collar allows.
6. If no valid tick fits inside a collar, I'm told so, and get no prices.
7. A sheet never passes with a setting left out, unless every range that covers that setting allows it.
8. `or_left_out` never lets through a value that's outside its range, and the rule on what's left out adds no problem to a sheet with nothing left out.
9. If a sheet passes, then at every whole reference price in each need's span, on a tick or not, the collar has room on both sides and gives prices.
10. A reference that counts is in a stretch exactly when it lacks room on that side.
11. With the least percentage, that side has no stretch. With 0.0001 less, it has one.
12. A survey's time doesn't grow with the span's width or the count, and a table of 100,000 bands takes under a second.
13. `limited_prices` never reports a price under the day's floor or over its ceiling. Rules 3 to 6 hold for it too, and it leaves out a valid price of the collar only if that's outside the limits.
14. Where the day's limits are accepted and cut nothing off, `limited_prices` gives the same answer as `prices`.
15. One band of a table never accounts for two kept Bands.
16. Pricing within the day's limits blames the limits exactly when the collar has a valid price and none is within them.
17. A condition that isn't a range never counts as one.

## Other rules
- Ticks count from zero: a band from 102 with a tick of 5 has the prices 105, 110 and so on, and not 102 or 107. A band that doesn't start on a multiple of its tick passes, even if it has no valid price at all.
- The last band may end. No price from there on is valid, so a collar that reaches past it is rounded in to the table's highest price.
- A bare list, array or slice of Bands is a tick table. A Band that's kept any other way doesn't pass, unless a type around it gives a `tick_table` that has an equal band to spare. A Band that's a Map's key is kept too.
- Bands that overlap or are out of order don't pass, and nor does a table with no bands. Nothing is sorted first.
- Zero is a valid price, and none is negative. A collar that reaches 100% or more below its reference has a lower price of zero.
- A reference price needn't be on a tick, or inside the table, and so may lie outside the reported prices.
- A collar with a negative percentage doesn't pass, whatever its range allows.
- A collar whose top doesn't fit an Int fails with `:too_large`, even if the table ends lower and so has a highest valid price, or the day has a ceiling.
- `prices` doesn't know a collar's declared range. Only `check` tests that.
- A number with no declared range doesn't pass. A venue that means to allow any value declares `Range.unlimited()`.
- A range of the wrong kind is a problem, such as seconds on a count, a number on a Duration, or any limit on a Text, a Bool, a Char, a Moment, a date, a month, a time of day, a variant whose cases all hold nothing, or one such case. `or_left_out` doesn't make it suit them.
- A list of Bands inside a type that gives a `tick_table` still has to be a table by itself, so a fault may be listed for both.
- A Map's key needs no range, and a range on the Map doesn't cover it. It's checked in every other way, under a path such as `limits.keys[KEY].level`, so a key that the walk can't read stops the build.
- The bounds of an integer type such as u8 or Size aren't a declared range. A `where` that spells them out is, as in `it <= Int.max_value()`.
- Integers and Decimals are compared exactly. A float is compared with the F64 nearest to each bound, and NaN meets no bound. An F32 counts as the decimal that it prints as.
- A float that's written as its bound is inside the range. So a float can pass while it's beyond a bound by less than one step of its precision, as the F32 1,073,741,824 does under "1,073,741,800 or less".
- A time that's kept as a count, such as a `UnixSeconds` or a `NanoDuration`, is a number, and its range is in that count's unit. A `UnixSeconds` or a `UnixMilliseconds` passes with no range, since its own `where` counts as one.
- A setting that's left out is reported as `:left_out`, whatever its type, so an absent `Text?` under a limit is left out, and not of the wrong kind. A case's path ends with the case's name.
- Whether a case has anything to check doesn't depend on a Box, a distinct type or a present optional around it. An absent optional or another variant inside it is reported at its own path, and the case isn't. A case that holds a table with no bands is both left out and a bad table.
- A value, or a setting that's left out, is reported once for each range that it breaks, the outermost first. A range whose ends are the wrong way round allows no value.
- There's no least percentage if the one that's needed is too large for a `Percent`, even though the collar's top would fit an Int.
- A variant or a distinct type may state needs, as a record does. A need in a skipped field isn't surveyed.
- A `Need` that's kept in a field is a field like any other: its numbers need a range, and it's surveyed only if the record's `needs` states it.
- Two needs may have the same name, and each is reported.
