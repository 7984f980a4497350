import auctionsheet { Band, Checked, Collar, Percent, TickTable }

// The demo's table.
pub const stepped = TickTable {
  bands: [
    Band { from: 0, to: 1_000, tick: 1 },
    Band { from: 1_000, to: 10_000, tick: 5 },
    Band { from: 10_000, tick: 50 },
  ],
}

pub fn around(percent: Percent) -> Collar { Collar { below: percent, above: percent } }

pub fn report(settings: any Checked) -> List<Text> {
  auctionsheet.check(settings).map(problem => "{problem}")
}
