// Where a collar lacks room, and the least percentage that would give it some.
import auctionsheet { Band, Collar, Need, Percent, SideSurvey, Survey, SurveyError, TickTable }
import ./helpers { around, every_unit, stepped }

// The band from 101 has no valid price, so they go 0, 10 and on to 100, and then 120 to 180.
const ending = TickTable {
  bands: [
    Band { from: 0, to: 101, tick: 10 },
    Band { from: 101, to: 109, tick: 25 },
    Band { from: 109, to: 200, tick: 20 },
  ],
}

fn ends(side: SideSurvey) -> List<(Int, Int)> {
  side.stretches.map(stretch => (stretch.first, stretch.last))
}

fn least(survey: Survey) -> (Percent?, Percent?) {
  (survey.below.least_percent, survey.above.least_percent)
}

const wide = Need { first: 500, last: 50_000, ticks: 1 }

test "a narrow collar lacks room where each coarser band starts" {
  survey = around(0.2).survey(stepped, wide)
  expect ends(survey.below) == [(1_005, 2_495), (10_050, 24_950)]
  expect ends(survey.above) == [(1_000, 2_495), (10_000, 24_950)]
  expect least(survey) == (some(Percent(0.4976)), some(Percent(0.5)))
}

test "a collar that's just wide enough has no stretches" {
  survey = Collar { below: 0.4976, above: 0.5 }.survey(stepped, wide)
  expect ends(survey.below) == [] and ends(survey.above) == []
  expect least(survey) == (some(Percent(0.4976)), some(Percent(0.5)))
}

test "a collar that's just too narrow lacks room at single references" {
  survey = Collar { below: 0.4975, above: 0.4999 }.survey(stepped, wide)
  expect ends(survey.below) == [(1_005, 1_005), (10_050, 10_050)]
  expect ends(survey.above) == [(1_000, 1_000), (10_000, 10_000)]
}

test "ticks are counted across bands, and a stretch may cross them too" {
  survey = around(0.5).survey(stepped, Need { first: 9_000, last: 40_000, ticks: 3 })
  expect ends(survey.below) == [(10_050, 29_950)]
  expect ends(survey.above) == [(9_990, 29_950)]
  expect least(survey) == (some(Percent(1.4779)), some(Percent(1.5)))
}

test "a span's ends count, even if it has no valid price" {
  survey = around(0.2).survey(stepped, Need { first: 10_025, last: 10_030, ticks: 1 })
  expect ends(survey.below) == [(10_025, 10_030)]
  expect ends(survey.above) == [(10_025, 10_025)]
  expect least(survey) == (some(Percent(0.2992)), some(Percent(0.2494)))
}

test "there's no room past either end of a table" {
  survey = around(20).survey(ending, Need { first: 0, last: 210, ticks: 1 })
  expect ends(survey.below) == [(0, 40)]
  expect ends(survey.above) == [(0, 40), (180, 210)]
  expect least(survey) == (none, none)
}

test "a band with no valid price is passed over" {
  survey = around(20).survey(ending, Need { first: 100, last: 160, ticks: 1 })
  expect ends(survey.below) == [] and ends(survey.above) == []
  expect least(survey) == (some(Percent(16.6667)), some(Percent(20)))
}

test "a huge span and a huge count are surveyed at once" {
  (first, percent) = each<(Int, Percent?)>((10_000_000_000, Percent(10)), (1, none))
  need = Need { first, last: 1_000_000_000_000_000, ticks: 1_000_000_000 }
  survey = around(1).survey(every_unit, need)
  expect ends(survey.below) == [(first, 99_999_999_999)]
  expect ends(survey.above) == [(first, 99_999_999_999)]
  expect least(survey) == (percent, percent)
}

test "the largest span and the largest count don't overflow" {
  top = Int.max_value()
  survey =
    Collar { below: 100, above: 0 }.survey(every_unit, Need { first: 0, last: top, ticks: top })
  expect ends(survey.below) == [(0, top - 1)]
  expect ends(survey.above) == [(0, top)]
  expect least(survey) == (none, none)
}

test "there's no least percentage if it would make the collar's top too large" {
  // The reference 1 needs 100%, which doubles the span's end.
  half = Int.max_value() / 2
  expect around(0).survey(every_unit, Need { first: 1, last: half, ticks: 1 }).above.least_percent
    == Percent(100)
  expect least(around(0).survey(every_unit, Need { first: 1, last: half + 1, ticks: 1 }))
    == (some(Percent(100)), none)
}

test "nor if it's too large for a Percent" {
  most = Int.max_value() / 1_000_000
  expect around(0).survey(every_unit, Need { first: 1, last: 1, ticks: most }).above.least_percent
    == Percent.units(most * 1_000_000)
  expect around(0)
      .survey(every_unit, Need { first: 1, last: 1, ticks: most + 1 }).above.least_percent
    is none
}

test "a bad need is refused" {
  (first, last, ticks) = each((10, 9, 1), (-1, 9, 1), (0, 9, 0))
  expect around(0.2).survey(stepped, Need { first, last, ticks }) fails :bad_need
}

test "a collar whose top is too large at the span's end is refused" {
  expect around(0.2).survey(stepped, Need { ..wide, last: Int.max_value() }) fails :too_large
}

test "refusals come in order: the table, the percentages, the need and the top" {
  need = Need { first: 500, last: Int.max_value(), ticks: 0 }
  negative = each(Collar { below: -1, above: 5 }, Collar { below: 5, above: -0.0001 })
  expect negative.survey(TickTable { bands: [] }, need) fails :bad_table([:no_bands])
  expect negative.survey(stepped, need) fails :negative_percent
  expect around(5).survey(stepped, need) fails :bad_need
}

test "each refusal has its words" {
  expect "{SurveyError.bad_table([:no_bands])}"
    == "the tick table isn't well formed: the table has no bands"
  expect "{SurveyError.negative_percent}" == "a collar's percentage can't be negative"
  expect "{SurveyError.bad_need}"
    == "the need's span is negative or backwards, or its count is under 1"
  expect "{SurveyError.too_large}" == "the top of the collar is too large for an Int"
}
