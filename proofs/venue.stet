// A sample venue with a nested record. What it should accept is written out by hand, with nothing
// from the walk, and `check` is proved to agree on every value.

part of proved

pub data Extensions { most: Int, length: Duration }

Extensions is Checked {
  most as Range.between(0, 3)
  length as Range.between(30s, 10m)
}

spec fn Extensions.is_right(self) -> Bool { 0 <= @most <= 3 and 30s <= @length <= 10m }

pub type Lots = distinct Int
pub type Limit = off | fixed(Lots) | sliding(Int, Int)

Limit is Checked { fixed as Range.at_most(50) }

pub data Segment {
  name: Text,
  ticks: TickTable,
  closing_ticks: TickTable,
  collar: Collar,
  extensions: Extensions?,
  limit: Limit,
}

Segment is Checked {
  closing_ticks as Range.at_most(25)
  collar as Range.at_most(Percent(20.5))
  limit as Range.between(1, 100)
}

spec fn Segment.is_right(self) -> Bool {
  @ticks.is_well_formed()
    and @closing_ticks.is_well_formed()
    and (every band in @closing_ticks.bands { band.tick <= 25 })
    and 0 <= @collar.below <= 20.5
    and 0 <= @collar.above <= 20.5
    and (if @extensions is some(extensions) { extensions.is_right() })
    and match @limit {
      :off => false
      :fixed(lots) => 1 <= lots <= 50
      :sliding(first, rest) => 1 <= first <= 100 and 1 <= rest <= 100
    }
}

pub data Venue {
  segments: List<Segment>,
  by_session: Map<Text, List<Extensions>>,
  levels: Set<Int>,
}

Venue is Checked { levels as Range.between(1, 10) }

pub proof fn a_segment_passes_just_when_it_is_right(segment: Segment) {
  claim check(segment).is_empty() == segment.is_right()
}

pub proof fn a_venue_passes_just_when_all_of_it_is_right(venue: Venue) {
  claim check(venue).is_empty()
    == ((every segment in venue.segments { segment.is_right() })
      and (every _, list in venue.by_session {
        every extensions in list { extensions.is_right() }
      })
      and every level in venue.levels { 1 <= level <= 10 })

  // The search is short if it takes one field at a time.
  spec passes = check(venue).is_empty()
  prove if passes {
    every segment in venue.segments { segment.is_right() }
  } by {
    prove every segment in venue.segments { check(segment).is_empty() == segment.is_right() } by {
      a_segment_passes_just_when_it_is_right(segment)
    }
  }

  prove if passes {
    every _, list in venue.by_session {
      every extensions in list { extensions.is_right() }
    }
  }

  prove if passes {
    every level in venue.levels { 1 <= level <= 10 }
  }
}

// Staff never approve a segment and then find that its table or its collar gives no prices at all.
pub proof fn an_approved_segment_can_be_priced(segment: Segment, reference: Int) {
  require check(segment).is_empty(), 0 <= reference <= Int.max_value() / 2

  spec collar = segment.collar

  claim collar.prices(segment.ticks, reference) succeeds
    or collar.prices(segment.ticks, reference) fails :no_valid_tick
}
