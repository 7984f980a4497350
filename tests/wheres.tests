// Which conditions in a `where` count as a declared range.
import auctionsheet { Checked, Percent, Range }
import ./helpers { report }

type Trigger = Percent where Percent(0.5) <= it <= Percent(20)
type PlainTrigger = Percent where 0.5 <= it <= 20
type NotSeven = Int where it != 7

data Settings<T> { setting: T }
data Noted { setting: Trigger }

Noted is Checked { setting as Range.between(Percent(0.5), Percent(20)) }

test "a range counts whichever way its fractions are written" {
  expect report(Settings<Trigger> { setting: 5 }) == []
  expect report(Settings<PlainTrigger> { setting: 5 }) == []
  expect report(Noted { setting: 5 }) == []
}

test "a condition that's no range doesn't count" {
  expect report(Settings<NotSeven> { setting: 2 }) == ["setting: no range is declared"]
}
