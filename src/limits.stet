// A rule that limits the days in some countries, and which days of a trip it counts.
import json { Json }
import ./days { Day, Span }
import ./itineraries { Itinerary, Visit }
import ./periods { Period }
import ./places { Country }

pub type Counting = partial_days | midnights | whole_days

// How many days after the last one that counts the client may still leave.
pub table Counting.free_days_to_leave(self) -> Size {
  :partial_days             => 0
  :midnights or :whole_days => 1
}

// The days of a visit that count. A midnight belongs to the day that it ends.
pub fn Counting.span(self, visit: Visit) -> Span {
  claim every day: Int { (result.from <= day < result.until) == @counts(visit, day) }

  misses_first_day = self is :whole_days and not visit.starts_day
  Span {
    from: visit.first_day + Int(misses_first_day),
    until: visit.last_day + 1 - @free_days_to_leave(),
  }
}

spec fn Counting.counts(self, visit: Visit, day: Int) -> Bool {
  is_there = visit.first_day <= day <= visit.last_day
  is_there_at_start = is_there and (visit.first_day < day or visit.starts_day)
  is_there_at_end = is_there and day < visit.last_day
  match self {
    :partial_days => is_there
    :midnights => is_there_at_end
    :whole_days => is_there_at_start and is_there_at_end
  }
}

pub type RuleName = Text where 1 <= it.size <= 200
pub type Countries = List<Country> where 1 <= it.size <= 250
pub type MaxDays = Int where 0 <= it <= 3_660
pub type TransitHours = Int where 1 <= it <= 240

// At most `max_days` in all of `countries` together, in each window of `period`.
pub data Rule {
  name: RuleName,
  countries: Countries,
  max_days: MaxDays,
  period: Period,
  counts: Counting,
  counts_transit: Bool,
  transit_hours: TransitHours = 24,  // A connection this long is an ordinary stay.
}

pub Rule is Json

// The days of a visit that this rule counts.
pub fn Rule.span(self, visit: Visit) -> Span? {
  claim (result is none)
    == (not @counts_transit and visit.connection is some(length) and length < 1h * @transit_hours)
  claim if result is some(span) { span == @counts.span(visit) }

  is_transit = visit.connection is some(length) and length < 1h * @transit_hours
  if is_transit and not @counts_transit { none } else { @counts.span(visit) }
}

// The days of a trip that this rule counts.
pub fn Rule.spans(self, itinerary: Itinerary) -> List<Span> {
  itinerary.visits(@countries).filter_map(visit => @span(visit))
}
