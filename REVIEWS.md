# Reviews

## 2027-01-07, at 4a21b8a
I found one bug, a small one that refuses a good sheet. I found no bad sheet that passes against the stated rules, and no wrong price.

### What I tried
All of it ran from a venue's own project, which isn't committed.
- `prices`, `limited_prices` and `survey` against a brute-force model in Python, on 30,000 generated cases. They had bands with no valid price, tables that end, limits off a tick or backwards, and prices up to the largest Int. Every answer agreed.
- Ways to lose a range or a table unnoticed: a range on a wrapper or on a case's value, two ranges on one field, a range on a skipped field, a line that's private to another module, and a `tick_table` outside its line. Each stops the build.
- Refined and distinct Collars, tables, Decimals and dates, a refined type's `tick_table` inside each kind of container, and some forty forms of `where`.
- The edges of ranges: a Duration a microsecond out, Decimals with 0, 4 and 18 places, NaN, and the largest and smallest F32s.
- Sizes. A million Bands, a Map of a million floats and 100,000 needs each took under a second, and 20 surveys of 100,000 bands each took under 0.2 s. Ten thousand levels with a range on every level took 3.4 s, where README.md says a second.
- README.md's examples, which build and print what it says.

### Bugs
**1. Some ranges in a `where` aren't counted, so a good sheet is refused.**
```stet
type Trigger = Percent where Percent(0.5) <= it <= Percent(20)
data Settings { trigger: Trigger }

// auctionsheet.check(Settings { trigger: 5 })
```
- **The right answer** is no problems. README.md says that a range in a `where` counts, just after it says to write a fraction as `Percent(0.5)`. The exceptions in NOTES.md, an integer type's bounds and an `and`, don't apply.
- **The program** reports "trigger: no range is declared". The same range passes if it's spelled `0.5 <= it <= 20`.

These are refused in the same way:
- `where c <= top` after `const top = Percent(20)`, though it passes after `const top: Percent = 20`.
- `where a <= longest` after `const longest = 2 * 5m`, though it passes after `const longest = 10m`.
- `Int where 0 <= it <= Int.max_value()`, and `Int where it is 1..=5`.
- `type Few = Ext where 0 <= it.most <= 3`, with `data Ext { most: Int }`.
- `data W { collar: Collar } where 0 <= collar.below <= 20, 0 <= collar.above <= 20`.

### For the owner to decide
README.md or NOTES.md allows each of these, so none is a bug. I ran them all, and each could hurt a user.
1. **A sheet with no table, no collar and no extension limits can pass.** `data A { ticks: TickTable?, collar: Collar?, extensions: Extensions? }` passes with all three absent, even though `Extensions` declares ranges on its fields. A table needs no range, so nothing prompts a venue to put one on `TickTable?`. An empty `Map<Text, Collar>` passes even under a range.
2. **A sheet that states no need can pass and then give no prices.** With a tick of 500 from 10,000 and a collar of 0.5 / 0.5, it passes, and a reference of 10,250 fails with "no valid tick fits inside the collar".
3. **A band with no valid price passes.** So does the slip in 0 to 102 by 1, 102 to 1,000 by 5,000, and from 1,000 by 5, though nothing from 102 to 999 can trade.
4. **A table that ends cuts a collar short, with no warning.** With one band, 0 to 10,000 by 5, a collar of 5 / 5 around 10,400 gives 9,880 to 9,995, all of it below the reference.
5. **A venue's own table isn't checked for its form if the venue forgets `tick_table`.** Without that function, README.md's `Ladder` passes with the one row `{ start: 5, end: 3, step: 0 }`. And a `Map<Int, Int>` of ticks by price passes with a key of -5 under `Range.at_least(0)`.
6. **An F32 with too few digits for its bound can fall on either side.** 1,073,741,824 passes under "1,073,741,800 or less", as NOTES.md says. But 99,999,999.0 is refused under "99,999,999 or less", since it's stored as 100,000,000. That's safe, but NOTES.md's "A float that's written as its bound is inside the range" only holds if "written" means printed.

## 2027-01-07, at 38b3fed
A second review, of what the first didn't try. I found one more bug, a small one that stops a good sheet from building. I found no bad sheet that passes against the stated rules. The code hasn't changed, so the bug above is still open.

### What I tried
All of it ran from a venue's own project, which isn't committed. I read the pricing and the survey, but didn't repeat the comparison with a model.
- Sets, and Map keys, of Collars, tables, optionals, dates, Durations and long lists, and keys with odd text.
- A `Size` behind an alias, a distinct or refined type, an optional, a Box and a list, and a `where` with `not`, `or`, `!=` or `abs`. None counts as a range by mistake.
- A Decimal with its own `Shown` as a setting and as a float's bound, -0.0, the floats nearest to zero, and the largest and smallest Durations. Every verdict was right.
- Lists of refined and distinct Bands, cases that hold nothing to check, and the same Band kept twice.
- A `read` field, a `Timestamp` and a skipped case. Each stops the build.
- A sheet read from JSON. A fifth decimal place or a fractional tick is refused, and not rounded into range.
- `stet release` and `stet prove deps` for a venue under `must only panic explicitly`, whose record contains itself, states needs, and has floats and a type with its own `==`. Both pass.

### Bugs
**1. A Set of records that hold a `TickTable` stops the build.**
```stet
data Segment { name: Text, ticks: TickTable, collar: Collar }
Segment is Checked { collar as Range.at_most(20) }
data Settings { segments: Set<Segment> }

// auctionsheet.check on one segment, with one band from 0 by 1 and a collar of 5 / 5
```
- **The right answer** is no problems. README.md says that the walk goes through Sets, records and optionals, and that only "any other field stops the build". Neither it nor NOTES.md asks more of a Set's items.
- **The program** doesn't build: "`segments` is a `Segment`, which lacks a built-in trait that `Checked` asks for. It has to be Shown."

So do `Set<TickTable>`, `Map<TickTable, Int>`, `Set<Int?>` and `Map<Text?, Bool>`, though a Set of records that hold a `List<Band>` builds. The example builds, and is checked correctly, if the venue adds `Segment is Shown`. It can't add such a line for `TickTable` or an optional.

**More forms of the first review's bug.** `data Span { lo: Int, hi: Int } where 0 <= lo <= hi <= 9` gets "no range is declared" for both fields. It passes as `where 0 <= lo <= 9, 0 <= hi <= 9, lo <= hi`.

### For the owner to decide
I ran each of these. I don't count them as bugs, but each could hurt a user.
1. **A second table that's missing a band can pass, if it shares its other bands with the first.** Take a record with `opening` and `closing`, each a `Map<Text, Band>` under `Range.at_least(0)`, whose `tick_table` gives just `opening`: 0 to 100 by 1, and from 100 by 5. It passes when `closing` has only the band from 100, or has it twice, though that table doesn't start at zero. NOTES.md's "that very Band" means any equal Band.
2. **A limit can be switched off without `or_left_out`, by a case that holds something empty.** With `type Cap = waived(reasons: List<Text>) | capped(Int)` under `Range.between(0, 3)`, `:waived([])` passes. So does a case that holds a record with no fields. README.md counts only a case that holds nothing as left out.
3. **Time grows with the square of the size of a Set's item or a Map's key.** For `data Group { names: List<Text>, collar: Collar }`, a `Set<Group>` of one group takes 15 ms with 10,000 names of 12 letters, 3.4 s with 100,000 and 93 s with 500,000. In a `List<Group>`, 500,000 take 9 ms. A `Map<List<Text>, Collar>` also takes 3.4 s for 100,000. Few venues would have a group that large, but README.md's "Limits" warns only of depth.
4. **A Map's key goes into a report as it is, line breaks included.** The key `"a]: fine\nb[é"` splits one problem over two lines, of which the first reads "x[a]: fine". The verdict is right, but whoever writes a sheet can put lines of their own in its report.
