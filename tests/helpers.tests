// The tables and sample records that several files of tests use. No model belongs here.
import auctionsheet { Band, Checked, Collar, Percent, Range, TickTable }

// The demo's table.
pub const stepped = TickTable {
  bands: [
    Band { from: 0, to: 1_000, tick: 1 },
    Band { from: 1_000, to: 10_000, tick: 5 },
    Band { from: 10_000, tick: 50 },
  ],
}

pub const every_unit = TickTable { bands: [Band { from: 0, tick: 1 }] }

// These two bands make a well-formed table.
pub const low = Band { from: 0, to: 100, tick: 1 }
pub const high = Band { from: 100, tick: 5 }

pub type Width = Int where 1 <= it <= 40
pub type Tick = Int where 1 <= it <= 25

// A test takes one of these to be given a small table that's well formed.
pub data DrawnTable { steps: List<(Width, Tick)>, last_tick: Tick }

pub fn DrawnTable.table(self, has_end: Bool) -> TickTable {
  var bands = List<Band>(), from = 0
  for (width, tick) in @steps {
    bands.push(Band { from, to: from + width, tick })
    from += width
  }

  bands.push(Band { from, to: if has_end { from + 30 } else { none }, tick: @last_tick })
  TickTable { bands }
}

pub fn around(percent: Percent) -> Collar { Collar { below: percent, above: percent } }

pub fn report(settings: any Checked) -> List<Text> {
  auctionsheet.check(settings).map(problem => "{problem}")
}

pub fn paths(settings: any Checked) -> List<Text> {
  auctionsheet.check(settings).map(problem => problem.path)
}

// This puts any value under a range.
pub data Holder<T> { held: T }

pub Holder<T: Checked> is Checked { held as Range.between(1, 5) }

pub fn held_paths<T: Checked>(take held: T) -> List<Text> { paths(Holder { held }) }

// So does this, with a range that any well-formed table meets.
pub data NotNegative<T> { ticks: T }

pub NotNegative<T: Checked> is Checked { ticks as Range.at_least(0) }

// A table of a venue's own design. Its rows have a setting that a Band doesn't.
pub data Row { start: Int, end: Int?, step: Int, lot: Int = 1 }
pub data Ladder { rows: List<Row> }

pub Row is Checked { lot as Range.between(1, 100) }

pub Ladder is Checked {
  rows as Range.at_least(0).or_left_out()

  fn tick_table(self) -> TickTable? { @as_table() }
}

pub fn Ladder.as_table(self) -> TickTable {
  TickTable { bands: @rows.map(row => Band { from: row.start, to: row.end, tick: row.step }) }
}

pub fn Ladder.of(bands: [Band]) -> Ladder {
  Ladder { rows: bands.map(band => Row { start: band.from, end: band.to, step: band.tick }) }
}
