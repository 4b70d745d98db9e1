// A rule that limits the days in some countries, and which days of a trip it counts.
import time
import server/store
import ./days { Day, Span, is_counted }
import ./itineraries { Itinerary, Visit }
import ./periods { Period }
import ./places { Country, TravelDay, Waypoint }

pub const max_rules = 20  // on one file

pub type Purpose = work | family

pub type Counting = partial_days | midnights | whole_days

// How many days after the last one that counts the client may still leave.
pub table Counting.free_days_to_leave(self) -> Size {
  :partial_days             => 0
  :midnights or :whole_days => 1
}

// The days of a visit that count. A midnight belongs to the day that it ends.
pub fn Counting.span(self, visit: Visit) -> Span {
  claim every day: Int { (result.from <= day < result.until) == @counts(visit, day) }

  misses_first_day = self is :whole_days and not visit.starts_day
  Span {
    from: visit.first_day + Int(misses_first_day),
    until: visit.last_day + 1 - @free_days_to_leave(),
  }
}

spec fn Counting.counts(self, visit: Visit, day: Int) -> Bool {
  is_there = visit.first_day <= day <= visit.last_day
  is_there_at_start = is_there and (visit.first_day < day or visit.starts_day)
  is_there_at_end = is_there and day < visit.last_day
  match self {
    :partial_days => is_there
    :midnights => is_there_at_end
    :whole_days => is_there_at_start and is_there_at_end
  }
}

pub type RuleName = Text where 1 <= it.size <= 200
pub type Countries = List<Country> where 1 <= it.size <= 250
pub type MaxDays = Int where 0 <= it <= 3_660
pub type MinDays = Int where 1 <= it <= 3_660
pub type TransitHours = Int where 1 <= it <= 240

// The days that a minimum counts are the dates that its passages lose.
pub type Bound = maximum(max_days: MaxDays, counts: Counting) | minimum(days_outside: MinDays)

// A bound on the days in all of `countries` together, in each window of `period`.
pub data Rule {
  name: RuleName,
  countries: Countries,
  bound: Bound,
  period: Period,
  counts_transit: Bool,
  transit_hours: TransitHours = 24,  // A connection this long is an ordinary stay.
  purpose: Purpose? = none,  // If it has one, it neither counts nor limits a trip with the other.
} where purpose is none or bound is :maximum(_, _)

pub Rule is store.Row {
  version = 2
  fn upgrade(take saved: RuleV1) -> Rule {
    Rule {
      name: saved.name,
      countries: saved.countries,
      bound: :maximum(saved.max_days, saved.counts),
      period: saved.period,
      counts_transit: saved.counts_transit,
      transit_hours: saved.transit_hours,
    }
  }
}

// A rule as it was saved when every rule was a maximum.
data RuleV1 {
  name: RuleName,
  countries: Countries,
  max_days: MaxDays,
  period: Period,
  counts: Counting,
  counts_transit: Bool,
  transit_hours: TransitHours = 24,
}

pub RuleV1 is store.Row

// Whether this rule counts and limits a trip with that purpose.
pub fn Rule.applies_to(self, purpose: Purpose) -> Bool {
  claim if @purpose is some(only) { result == (purpose == only) } else { result }
  claim if @bound is :minimum(_) { result }

  @purpose is none or @purpose == purpose
}

// How many days may count in the window that ends on `last`.
pub fn Rule.max_days(self, last: Day) -> Int {
  claim if @bound is :maximum(most, _) { result == most }
  claim if @bound is :minimum(days_outside) { @period.length(last) - result == days_outside }

  @max_days_from(@period.window_start(last), last)
}

// The same, for a caller who knows where that window starts.
pub fn Rule.max_days_from(self, first: time.DayNumber, last: Day) -> Int {
  proved require first == @period.window_start(last)

  match @bound {
    :maximum(max_days, _) => max_days
    :minimum(days_outside) => @period.length_from(first, last) - days_outside
  }
}

// Whether any window has more days than may count.
pub fn Rule.can_run_out(self) -> Bool {
  claim result == any last: Day { last - @period.window_start(last) + 1 > @max_days(last) }

  for last in 0..days.max_day + 1 {
    first = @period.window_start(last)
    if last - first + 1 > @max_days_from(first, last) { return true }
  }

  false
}

// Whether this rule counts a day for one of a trip's visits.
spec fn Rule.counts(self, trip: Itinerary, visit: Visit, day: Int) -> Bool {
  match @bound {
    :maximum(_, counts) => {
      is_short = visit.connection is some(length) and length < 1h * @transit_hours
      (@counts_transit or not is_short) and counts.counts(visit, day)
    }
    :minimum(_) => @loses(trip, visit.first_stop, visit.last_stop + 1, day)
  }
}

// Whether a passage loses a day, given its first leg and its last.
spec fn Rule.loses(self, trip: Itinerary, way_in: Int, way_out: Int, day: Int) -> Bool {
  0 <= way_in < way_out < trip.legs.size
    and not (way_out == way_in + 1 and @lets_off_passage(trip, way_in))
    and (any at in way_in..way_out + 1 {
      trip.legs[at].departure.day() <= day or trip.legs[at].arrival.day() <= day
    })
    and any at in way_in..way_out + 1 {
      day <= trip.legs[at].departure.day() or day <= trip.legs[at].arrival.day()
    }
}

spec fn Rule.lets_off_passage(self, trip: Itinerary, stop: Int) -> Bool {
  not @counts_transit
    and trip.connects_at(stop)
    and trip.legs[stop + 1].arrival.at - trip.legs[stop].departure.at < 1h * @transit_hours
}

// The days of a visit that this rule counts.
fn Rule.span(self, trip: Itinerary, visit: Visit) -> Span? {
  proved require trip.is_visit(@countries, visit)
  claim every day: Int {
    (result is some(span) and span.from <= day < span.until) == @counts(trip, visit, day)
  }

  (counted, connection) = match @bound {
    :maximum(_, counts) => (counts.span(visit), visit.connection)
    :minimum(_) => {
      passage = trip.passage(visit)
      (passage.dates, passage.connection)
    }
  }

  is_short_connection = connection is some(length) and length < 1h * @transit_hours
  if is_short_connection and not @counts_transit { none } else { counted }
}

// The days of some legs that this rule would count. It ignores the rule's purpose, so for a trip's
// days, call `Trip.spans`.
pub fn Rule.spans(self, itinerary: Itinerary) -> List<Span> {
  claim every day: Int {
    is_counted(result, day)
      == any visit in itinerary.visits(@countries) { @counts(itinerary, visit, day) }
  }

  // No day of a stop goes uncounted, whatever comes before or after it.
  claim every stop in 0..itinerary.legs.size - 1, day: Int {
    (leg, departure) = (itinerary.legs[stop], itinerary.legs[stop + 1].departure)
    is_short_connection =
      itinerary.connects_at(stop) and departure.at - leg.arrival.at < 1h * @transit_hours
    if @bound is :maximum(_, counts)
        and @countries.has(leg.arrival.country)
        and (@counts_transit or not is_short_connection)
        and counts.spends(leg.arrival, departure, day) {
      is_counted(result, day)
    }
  }

  // A date that's spent partly at a stop, or on the way to or from it, isn't a full day outside.
  claim every stop in 0..itinerary.legs.size - 1, day: Int {
    (way_in, way_out) = (itinerary.legs[stop], itinerary.legs[stop + 1])
    if @bound is :minimum(_)
        and @countries.has(way_in.arrival.country)
        and not @lets_off_passage(itinerary, stop)
        and min(way_in.first_day(), way_out.first_day()) <= day
        and day <= max(way_in.last_day(), way_out.last_day()) {
      is_counted(result, day)
    }
  }

  // No day is counted for a trip that's elsewhere, or that isn't on that date.
  claim every day: Int {
    if is_counted(result, day) {
      itinerary.dates().from <= day < itinerary.dates().until
        and any leg in itinerary.legs { @countries.has(leg.arrival.country) }
    }
  }

  visits = itinerary.visits(@countries)
  prove every visit in visits {
    itinerary.dates().from <= visit.first_day
      and visit.last_day < itinerary.dates().until
      and any leg in itinerary.legs { @countries.has(leg.arrival.country) }
  } by {
    visit_is_on_trip(itinerary, @countries, visit)
  }

  prove every visit in visits, stop in visit.first_stop..visit.last_stop + 1, day: Int {
    if @bound is :maximum(_, counts)
        and counts.spends(itinerary.legs[stop].arrival, itinerary.legs[stop + 1].departure, day) {
      counts.counts(visit, day)
    }
  }

  visits.filter_map(visit => @span(itinerary, visit))
}

// The days that this rule counts of the visits that are over before a stop.
pub fn Rule.spans_before(self, itinerary: Itinerary, stop: Size) -> List<Span> {
  claim every day: Int {
    is_counted(result, day) == any visit in itinerary.visits(@countries) {
      visit.last_stop < stop and @counts(itinerary, visit, day)
    }
  }

  itinerary.visits(@countries)
    .filter_map(visit => if visit.last_stop < stop { @span(itinerary, visit) } else { none })
}

// The days that this rule would count of the visit that a stop is part of, if the client left that
// stop for home on a date. A connection is taken as a stay.
pub fn Rule.stay(self, trip: Itinerary, stop: Size, leaves: TravelDay) -> Span {
  require stop < trip.legs.size - 1
  claim every day: Int {
    if @bound is :maximum(_, counts) {
      (result.from <= day < result.until)
        == counts.counts(trip.visit_so_far(@countries, stop).until(leaves), day)
    }
  }

  // A passage has lost its dates so far, and lands as long after it leaves as its last leg does.
  claim every first in 0..stop + 1, last in stop..trip.legs.size - 1 {
    if @bound is :minimum(_) and trip.is_run(@countries, first, last) {
      (so_far, way_out) = (trip.dates_of_legs(first, stop), trip.legs[last + 1])
      lands = leaves + way_out.arrival.day() - way_out.departure.day()
      result.from == so_far.from and result.until == max(so_far.until, max(leaves, lands) + 1)
    }
  }

  visit = trip.visit_so_far(@countries, stop)
  match @bound {
    :maximum(_, counts) => counts.span(visit.until(leaves))
    :minimum(_) => {
      so_far = trip.dates_of_legs(visit.first_stop, stop)
      Span { ..so_far, until: max(so_far.until, leaves + @days_past_leaving(trip, stop) + 1) }
    }
  }
}

// How long after the date of leaving a stop the last day that counts is. It may be the day before.
pub fn Rule.days_past_leaving(self, trip: Itinerary, stop: Size) -> Int {
  require stop < trip.legs.size - 1

  match @bound {
    :maximum(_, counts) => -counts.free_days_to_leave()
    :minimum(_) => {
      way_out = trip.legs[trip.way_out(@countries, stop)]
      max(way_out.arrival.day() - way_out.departure.day(), 0)
    }
  }
}

// Whether a day counts for someone who stays from `arrival` until `departure`.
spec fn Counting.spends(self, arrival: Waypoint, departure: Waypoint, day: Int) -> Bool {
  match self {
    :partial_days => arrival.day() <= day <= departure.day()
    :midnights => arrival.day() <= day < departure.day()
    :whole_days => (arrival.day() < day or (arrival.day() == day and arrival.starts_day))
      and day < departure.day()
  }
}

proof fn visit_is_on_trip(trip: Itinerary, countries: [Country], visit: Visit) {
  require trip.is_visit(countries, visit)
  claim trip.dates().from <= visit.first_day and visit.last_day < trip.dates().until
  claim any leg in trip.legs { countries.has(leg.arrival.country) }
}
