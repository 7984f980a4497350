# Notes

## Open questions about the spec
- **Where do a band's ticks count from?** From zero: a band from 102 with a tick of 5 has the prices 105, 110 and so on, and not 102 or 107. The two readings agree whenever a band starts on a multiple of its tick. A band that doesn't still passes, even if it has no valid price at all.
- **May the last band have an end?** Yes. No price from there on is valid, so a collar that reaches past it is rounded in to the table's highest price.
- **Does a number with no declared range pass?** No, since a forgotten range would otherwise approve any value. A venue that means it declares `Range.unlimited()`.

## Rules that must always hold
1. A sheet never passes with a setting outside its declared range, however deep in the record that setting is.
2. A tick table passes exactly when its bands start at zero, rise strictly, leave no gaps and have positive ticks.
3. A reported collar price is always on a valid tick of the band that contains it.
4. A reported collar price is never outside the unrounded collar, and the lower never exceeds the upper.
5. Rounding never shuts out a valid price that the unrounded collar allows.
6. If no valid tick fits inside a collar, I'm told so, and get no prices.
