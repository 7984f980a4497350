#!/bin/sh
# Uses the package from a venue's own project, for what no test inside the package can show.
. test/venue_project.sh

# The package's claims mustn't get in the way of a venue's proofs, even if its record is wide and
# contains itself. Then the built program has to find one slip at the end of each huge list.
cat >src/main.stet <<END
import venue/auctionsheet { Band, Checked, Percent, Range, TickTable }

data Wide {
$(seq -f '  limit%g: Int = 1,' 100)
}

type Cap = uncapped | capped(Int)
type Trigger = Percent where Percent(0.5) <= it <= Percent(20)

data Kept { opening: Map<Int, Band>, closing: Map<Int, Band> }

Kept is Checked {
  fn tick_table(self) -> TickTable? { TickTable { bands: @opening.values() } }
}

data Settings {
  ticks: TickTable,
  kept: Kept,
  counts: List<Int>,
  caps: List<Cap>,
  pauses: List<Int?>,
  wide: Wide,
  others: Map<Text, Settings>,
  trigger: Trigger = 5,
}

Settings is Checked {
  kept as Range.at_least(0)
  counts as Range.at_most(5)
  caps as Range.at_most(5)
  pauses as Range.at_most(5).or_left_out()
  wide as Range.at_most(5)
}

fn main() {
  var bands = List.filled_by(1_000_000, at => Band { from: at, to: at + 1, tick: 1 })
  kept = Kept { opening: Map.of(bands, band => (band.from, band)), closing: Map.of_pairs([(7, bands[7])]) }
  bands.push(Band { from: 1_000_001, tick: 1 })
  var counts = List.filled(1_000_000, 5)
  counts.push(6)
  var caps = List.filled(1_000_000, Cap.capped(5))
  caps.push(:uncapped)
  var pauses = List.filled<Int?>(1_000_000, none)
  pauses.push(6)
  wide = Wide { limit100: 7 }
  settings = Settings { ticks: TickTable { bands }, kept, counts, caps, pauses, wide, others: Map() }
  for problem in auctionsheet.check(settings) { Console.print("{problem}") }
}
END
expect_output <<END
ticks: there's a gap before bands[1000000]
kept.closing[7]: this band isn't in a tick table
counts[1000000]: 6 is outside its range (5 or less)
caps[1000000].uncapped: it's left out, which its range (5 or less) doesn't allow
pauses[1000000]: 6 is outside its range (5 or less, or left out)
wide.limit100: 7 is outside its range (5 or less)
END

# Expects the declarations on standard input to stop the build, with the words given.
refused() {
  {
    echo 'import venue/auctionsheet { Checked, Range }'
    cat
    echo 'pub fn count(settings: Settings) -> Int { auctionsheet.check(settings).size }'
    echo 'fn main() {}'
  } >src/main.stet
  if stet check src/main.stet >said 2>&1 || ! grep -qF "$1" said; then
    echo "This should have been refused with \"$1\":"
    cat src/main.stet said
    exit 1
  fi
}

# A field that the walk can't read would otherwise pass unchecked.
for type in i128 'List<i128>' 'Deque<Int>' 'Map<i128, Int>'; do
  refused 'or else `skip` the field' <<END
pub data Settings { most: $type }
Settings is Checked { most as Range.at_most(5) }
END
done

# So would private fields that aren't lent, whether or not they have ranges.
refused 'may read' <<END
pub type Settings { most: Int }
END

refused 'type-shape' <<END
pub type Settings { most: Int }
Settings is Checked { most as Range.at_most(5) }
END

refused 'A bound is an Int, a Duration or a Decimal' <<END
pub data Settings { most: F64 }
Settings is Checked { most as Range.at_most(F64(0.5)) }
END
