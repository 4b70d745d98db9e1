// A rule that limits the days in some countries, and which days of a trip it counts.
import server/store
import ./days { Day, Span, is_counted }
import ./itineraries { Itinerary, Visit }
import ./periods { Period }
import ./places { Country, Waypoint }

pub type Counting = partial_days | midnights | whole_days

// How many days after the last one that counts the client may still leave.
pub table Counting.free_days_to_leave(self) -> Size {
  :partial_days             => 0
  :midnights or :whole_days => 1
}

// The days of a visit that count. A midnight belongs to the day that it ends.
pub fn Counting.span(self, visit: Visit) -> Span {
  claim every day: Int { (result.from <= day < result.until) == @counts(visit, day) }

  misses_first_day = self is :whole_days and not visit.starts_day
  Span {
    from: visit.first_day + Int(misses_first_day),
    until: visit.last_day + 1 - @free_days_to_leave(),
  }
}

spec fn Counting.counts(self, visit: Visit, day: Int) -> Bool {
  is_there = visit.first_day <= day <= visit.last_day
  is_there_at_start = is_there and (visit.first_day < day or visit.starts_day)
  is_there_at_end = is_there and day < visit.last_day
  match self {
    :partial_days => is_there
    :midnights => is_there_at_end
    :whole_days => is_there_at_start and is_there_at_end
  }
}

pub type RuleName = Text where 1 <= it.size <= 200
pub type Countries = List<Country> where 1 <= it.size <= 250
pub type MaxDays = Int where 0 <= it <= 3_660
pub type TransitHours = Int where 1 <= it <= 240

pub type Bound = maximum(max_days: MaxDays, counts: Counting)

// A bound on the days in all of `countries` together, in each window of `period`.
pub data Rule {
  name: RuleName,
  countries: Countries,
  bound: Bound,
  period: Period,
  counts_transit: Bool,
  transit_hours: TransitHours = 24,  // A connection this long is an ordinary stay.
}

pub Rule is store.Row {
  version = 2
  fn upgrade(take saved: RuleV1) -> Rule {
    Rule {
      name: saved.name,
      countries: saved.countries,
      bound: :maximum(saved.max_days, saved.counts),
      period: saved.period,
      counts_transit: saved.counts_transit,
      transit_hours: saved.transit_hours,
    }
  }
}

// A rule as it was saved when every rule was a maximum.
data RuleV1 {
  name: RuleName,
  countries: Countries,
  max_days: MaxDays,
  period: Period,
  counts: Counting,
  counts_transit: Bool,
  transit_hours: TransitHours = 24,
}

pub RuleV1 is store.Row

// How many days may count in the window that ends on `last`.
pub fn Rule.max_days(self, _last: Day) -> Int {
  match @bound {
    :maximum(max_days, _) => max_days
  }
}

// Whether any window has more days than may count.
pub fn Rule.can_run_out(self) -> Bool {
  claim result == any last: Day { last - @period.window_start(last) + 1 > @max_days(last) }

  for last in 0..days.max_day + 1 {
    if last - @period.window_start(last) + 1 > @max_days(last) { return true }
  }

  false
}

pub fn Rule.counting(self) -> Counting {
  match @bound {
    :maximum(_, counts) => counts
  }
}

spec fn Rule.lets_off(self, visit: Visit) -> Bool {
  not @counts_transit and visit.connection is some(length) and length < 1h * @transit_hours
}

// The days of a visit that this rule counts.
pub fn Rule.span(self, visit: Visit) -> Span? {
  claim (result is none) == @lets_off(visit)
  claim if result is some(span) { span == @counting().span(visit) }

  is_transit = visit.connection is some(length) and length < 1h * @transit_hours
  if is_transit and not @counts_transit { none } else { @counting().span(visit) }
}

// The days of a trip that this rule counts.
pub fn Rule.spans(self, itinerary: Itinerary) -> List<Span> {
  claim every day: Int {
    is_counted(result, day) == any visit in itinerary.visits(@countries) {
      not @lets_off(visit) and @counting().counts(visit, day)
    }
  }

  // No day of a stop goes uncounted, whatever comes before or after it.
  claim every stop in 0..itinerary.legs.size - 1, day: Int {
    (leg, departure) = (itinerary.legs[stop], itinerary.legs[stop + 1].departure)
    is_short_connection = leg.is_transit and departure.at - leg.arrival.at < 1h * @transit_hours
    if @countries.has(leg.arrival.country)
        and (@counts_transit or not is_short_connection)
        and @counting().spends(leg.arrival, departure, day) {
      is_counted(result, day)
    }
  }

  // No day is counted for a trip that's elsewhere, or that isn't on that date.
  claim every day: Int {
    if is_counted(result, day) {
      itinerary.dates().from <= day < itinerary.dates().until
        and any leg in itinerary.legs { @countries.has(leg.arrival.country) }
    }
  }

  visits = itinerary.visits(@countries)
  prove every visit in visits {
    itinerary.dates().from <= visit.first_day
      and visit.last_day < itinerary.dates().until
      and any leg in itinerary.legs { @countries.has(leg.arrival.country) }
  } by {
    visit_is_on_trip(itinerary, @countries, visit)
  }

  prove every visit in visits, stop in visit.first_stop..visit.last_stop + 1, day: Int {
    if @counting().spends(itinerary.legs[stop].arrival, itinerary.legs[stop + 1].departure, day) {
      @counting().counts(visit, day)
    }
  } by {
    visit_has_stop(itinerary, @countries, visit, stop)
  }

  visits.filter_map(visit => @span(visit))
}

// The days that this rule counts of the visits that are over before a stop.
pub fn Rule.spans_before(self, itinerary: Itinerary, stop: Size) -> List<Span> {
  claim every day: Int {
    is_counted(result, day) == any visit in itinerary.visits(@countries) {
      visit.last_stop < stop and not @lets_off(visit) and @counting().counts(visit, day)
    }
  }

  itinerary.visits(@countries)
    .filter_map(visit => if visit.last_stop < stop { @span(visit) } else { none })
}

// Whether a day counts for someone who stays from `arrival` until `departure`.
spec fn Counting.spends(self, arrival: Waypoint, departure: Waypoint, day: Int) -> Bool {
  match self {
    :partial_days => arrival.day() <= day <= departure.day()
    :midnights => arrival.day() <= day < departure.day()
    :whole_days => (arrival.day() < day or (arrival.day() == day and arrival.starts_day))
      and day < departure.day()
  }
}

proof fn visit_is_on_trip(trip: Itinerary, countries: [Country], visit: Visit) {
  require trip.is_visit(countries, visit)
  claim trip.dates().from <= visit.first_day and visit.last_day < trip.dates().until
  claim any leg in trip.legs { countries.has(leg.arrival.country) }
}

proof fn visit_has_stop(trip: Itinerary, countries: [Country], visit: Visit, stop: Int) {
  require trip.is_visit(countries, visit) and visit.first_stop <= stop <= visit.last_stop

  spec arrival = trip.legs[stop].arrival
  claim visit.first_day <= arrival.day() and trip.legs[stop + 1].departure.day() <= visit.last_day
  claim if arrival.day() == visit.first_day and arrival.starts_day { visit.starts_day }
}
