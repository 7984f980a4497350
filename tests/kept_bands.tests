// Each band of a table that a type gives accounts for one kept Band, and no more.
import auctionsheet { Band, Checked, Range, TickTable }
import ./helpers { report }

const low = Band { from: 0, to: 100, tick: 1 }
const high = Band { from: 100, tick: 5 }
const both = Map.of_pairs<Text, Band>([("low", low), ("high", high)])
const just_high = Map.of_pairs<Text, Band>([("high", high)])

data Sessions { opening: Map<Text, Band>, closing: Map<Text, Band> }

Sessions is Checked {
  opening as Range.at_least(0)
  closing as Range.at_least(0)

  fn tick_table(self) -> TickTable? { TickTable { bands: @opening.values() } }
}

test "a second table can't borrow the bands of the first" {
  expect report(Sessions { opening: both, closing: just_high })
    == ["closing[high]: this band isn't in a tick table"]
  expect report(Sessions { opening: both, closing: both }) == [
    "closing[low]: this band isn't in a tick table",
    "closing[high]: this band isn't in a tick table",
  ]
}

data Session { bands: Map<Text, Band> }

Session is Checked {
  bands as Range.at_least(0)

  fn tick_table(self) -> TickTable? { TickTable { bands: @bands.values() } }
}

data Day { opening: Session, closing: Session }

test "two tables are both checked if each is in a record that gives it" {
  opening = Session { bands: both }
  expect report(Day { opening, closing: opening }) == []
  expect report(Day { opening, closing: Session { bands: just_high } })
    == ["closing: bands[0] doesn't start at zero"]
}

data Lists { opening: List<Band>, closing: List<Band> }

Lists is Checked {
  opening as Range.at_least(0)
  closing as Range.at_least(0)

  fn tick_table(self) -> TickTable? { TickTable { bands: @opening } }
}

test "a bare list accounts for its own Bands" {
  expect report(Lists { opening: [low, high], closing: [low, high] }) == []
}
