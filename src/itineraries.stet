// The legs of one trip, and the stops between them.
part steady_clocks

import server/store
import ./days { Day, Span }
import ./places { Country, TravelDay, Waypoint }

// `is_transit` is the caller's mark on the stop after this leg. `Itinerary.connects_at` says when
// that makes it a connection, and each rule says whether that's short enough to be let off.
pub data Leg { departure: Waypoint, arrival: Waypoint, is_transit: Bool = false }

// A leg that goes west may land on an earlier date than it leaves.
pub fn Leg.first_day(self) -> TravelDay { min(@departure.day(), @arrival.day()) }
pub fn Leg.last_day(self) -> TravelDay { max(@departure.day(), @arrival.day()) }

// A round trip from home, with no gap in it, so the client's whereabouts are known throughout.
pub type Itinerary { pub readonly legs: List<Leg> } where legs.size >= 2
pub Itinerary is store.Row

pub type ItineraryError =
  | not_a_round_trip
  | arrives_too_soon(leg: Size)
  | leaves_too_soon(leg: Size)
  | leaves_elsewhere(leg: Size)

pub fn Itinerary.new(take legs: List<Leg>, home: Country) -> Itinerary {
  claim succeeds == is_round_trip(old legs, home)
  claim if succeeds { result.legs == old legs }

  if legs.size < 2
      or legs[0].departure.country != home
      or legs[legs.size - 1].arrival.country != home {
    fail ItineraryError.not_a_round_trip
  }

  for at, leg in legs {
    if leg.arrival.at < leg.departure.at { fail ItineraryError.arrives_too_soon(at) }
    if at == 0 { continue }

    landed = legs[at - 1].arrival
    if leg.departure.at <= landed.at { fail ItineraryError.leaves_too_soon(at) }
    if leg.departure.country != landed.country { fail ItineraryError.leaves_elsewhere(at) }
  }

  Itinerary { legs }
}

spec fn is_round_trip(legs: [Leg], home: Country) -> Bool {
  legs.size >= 2
    and legs[0].departure.country == home
    and legs[legs.size - 1].arrival.country == home
    and (every leg in legs { leg.departure.at <= leg.arrival.at })
    and every at in 1..legs.size {
      legs[at - 1].arrival.at < legs[at].departure.at
        and legs[at - 1].arrival.country == legs[at].departure.country
    }
}

pub fn Itinerary.start(self) -> read Waypoint { @legs[0].departure }
pub fn Itinerary.end(self) -> read Waypoint { @legs[@legs.size - 1].arrival }

pub fn Itinerary.has_begun(self, now: Moment) -> Bool { @start().at <= now }

// Every date that the trip is on, by any of its clocks.
pub fn Itinerary.dates(self) -> Span {
  claim every leg in @legs {
    result.from <= leg.departure.day() < result.until
      and result.from <= leg.arrival.day() < result.until
  }

  claim any leg in @legs { result.from == min(leg.departure.day(), leg.arrival.day()) }
  claim any leg in @legs {
    result.until == max(leg.departure.day(), leg.arrival.day()) + 1
  }

  @dates_of_legs(0, @legs.size - 1)
}

// From the earliest local date of these legs' departures and arrivals to the latest.
pub fn Itinerary.dates_of_legs(self, first_leg: Size, last_leg: Size) -> Span {
  require first_leg <= last_leg < @legs.size
  claim every at in first_leg..last_leg + 1 {
    result.from <= @legs[at].first_day() and @legs[at].last_day() < result.until
  }

  claim any at in first_leg..last_leg + 1 { result.from == @legs[at].first_day() }
  claim any at in first_leg..last_leg + 1 { result.until == @legs[at].last_day() + 1 }

  var first = @legs[first_leg].first_day(), last = @legs[first_leg].last_day()
  for next in first_leg + 1..last_leg + 1 {
    first = min(first, @legs[next].first_day())
    last = max(last, @legs[next].last_day())
  }

  Span { from: first, until: last + 1 }
}

// The trip with the same local times, some days later. It's none if a clock change leaves no such
// time, or puts two of them out of order.
pub fn Itinerary.delayed(self, delay: Int) -> Itinerary? {
  claim if result is some(later) {
    later.legs.size == @legs.size and every at, leg in @legs {
      leg.departure.delayed(delay) == later.legs[at].departure
        and leg.arrival.delayed(delay) == later.legs[at].arrival
        and leg.is_transit == later.legs[at].is_transit
    }
  }

  var legs = List<Leg>()
  for leg in @legs {
    (departure, arrival) = (try leg.departure.delayed(delay), try leg.arrival.delayed(delay))
    legs.push(Leg { ..leg, departure, arrival })
  }

  Itinerary(legs, @start().country) catch _ { none }
}

// Whether changing this trip to `legs` leaves what has happened on it just as it is. A trip that
// hasn't begun has no past to keep.
pub fn Itinerary.past_is_kept_by(self, legs: [Leg], now: Moment) -> Bool {
  spec has_begun = @legs[0].departure.at <= now
  claim result
    == (not has_begun or every at in 0..max(@legs.size, legs.size) {
      past_departure(@legs, at, now) == past_departure(legs, at, now)
        and finished_leg(@legs, at, now) == finished_leg(legs, at, now)
    })

  // The client is taken out of no country that they've been in, and put in no other.
  claim every country: Country, moment: Moment {
    if result and has_begun and moment <= now {
      is_stopped_in(@legs, country, moment) == is_stopped_in(legs, country, moment)
    }
  }

  not @has_begun(now) or (has_past_of(legs, @legs, now) and has_past_of(@legs, legs, now))
}

// Whether `legs` has each of the departures and arrivals in `others` that has happened. The transit
// mark goes with an arrival, since it can stop a stay from being counted.
fn has_past_of(legs: [Leg], others: [Leg], now: Moment) -> Bool {
  claim result == every at in 0..others.size {
    (left, finished) = (past_departure(others, at, now), finished_leg(others, at, now))
    (left is none or left == past_departure(legs, at, now))
      and (finished is none or finished == finished_leg(legs, at, now))
  }

  for at, other in others {
    if other.departure.at <= now and legs.get(at)?.departure != other.departure { return false }
    if other.arrival.at <= now and legs.get(at) != other { return false }
  }

  true
}

spec fn past_departure(legs: [Leg], at: Size, now: Moment) -> Waypoint? {
  if at < legs.size and legs[at].departure.at <= now { legs[at].departure } else { none }
}

spec fn finished_leg(legs: [Leg], at: Size, now: Moment) -> Leg? {
  if at < legs.size and legs[at].arrival.at <= now { legs[at] } else { none }
}

// The client has arrived in the country, and hasn't yet set off again.
spec fn is_stopped_in(legs: [Leg], country: Country, moment: Moment) -> Bool {
  any at in 0..legs.size {
    legs[at].arrival.country == country
      and legs[at].arrival.at <= moment
      and (at + 1 == legs.size or moment < legs[at + 1].departure.at)
  }
}

// One trip may leave at the very moment that another gets home.
pub fn Itinerary.overlaps(self, other: Itinerary) -> Bool {
  claim every moment: Moment {
    if @is_away(moment) and other.is_away(moment) { result }
  }

  // They're only found to overlap if one leaves while the client is away on the other.
  claim if result {
    @is_away(other.legs[0].departure.at) or other.is_away(@legs[0].departure.at)
  }

  @start().at < other.end().at and other.start().at < @end().at
}

pub spec fn Itinerary.is_away(self, moment: Moment) -> Bool {
  @legs[0].departure.at <= moment < @legs[@legs.size - 1].arrival.at
}

// An unbroken time in a group of countries. Stop n is the one between leg n and the next.
pub data Visit {
  first_stop: Size,
  last_stop: Size,
  first_day: TravelDay,
  last_day: TravelDay,
  starts_day: Bool,       // The client was there at the first instant of `first_day`.
  connection: Duration?,  // Its length, if it's a single stop that's a connection.
}

// The trip has such a stop, and it's in one of the countries.
pub spec fn Itinerary.stops_in(self, countries: [Country], stop: Int) -> Bool {
  0 <= stop < @legs.size - 1 and countries.has(@legs[stop].arrival.country)
}

// A marked stop is a connection, unless the client comes to it from home and goes straight back.
pub spec fn Itinerary.connects_at(self, stop: Int) -> Bool {
  home = @legs[0].departure.country
  0 <= stop < @legs.size - 1
    and @legs[stop].is_transit
    and not (@legs[stop].departure.country == home and @legs[stop + 1].arrival.country == home)
}

// These stops are all in the countries, with no other such stop on either side.
pub spec fn Itinerary.is_run(self, countries: [Country], first: Int, last: Int) -> Bool {
  0 <= first <= last < @legs.size - 1
    and (every stop in first..last + 1 { @stops_in(countries, stop) })
    and not @stops_in(countries, first - 1)
    and not @stops_in(countries, last + 1)
}

pub spec fn Itinerary.is_visit(self, countries: [Country], visit: Visit) -> Bool {
  (first, last) = (visit.first_stop, visit.last_stop)
  @is_run(countries, first, last)
    and visit.has_dates_of(@waypoints(first, last) + [@legs[last + 1].departure])
    and @has_connection(visit)
}

// The arrivals and departures from landing at `first_stop` until landing at `last_stop`.
pub spec fn Itinerary.waypoints(self, first_stop: Int, last_stop: Int) -> [Waypoint] {
  claim if 0 <= first_stop <= last_stop < @legs.size {
    (every at in first_stop..last_stop + 1 { result.has(@legs[at].arrival) })
      and every at in first_stop + 1..last_stop + 1 { result.has(@legs[at].departure) }
  }

  claim every each in result {
    any leg in @legs { each == leg.arrival or each == leg.departure }
  }

  decreases max(last_stop - first_stop, 0)

  if not (0 <= first_stop <= last_stop < @legs.size) { return [] }
  leg = @legs[last_stop]
  if first_stop == last_stop { return [leg.arrival] }
  @waypoints(first_stop, last_stop - 1) + [leg.departure] + [leg.arrival]
}

// The visit runs from the earliest of these local dates to the latest.
pub spec fn Visit.has_dates_of(self, waypoints: [Waypoint]) -> Bool {
  (every each in waypoints { @first_day <= each.day() <= @last_day })
    and (any each in waypoints { each.day() == @first_day })
    and (any each in waypoints { each.day() == @last_day })
    and @starts_day == any each in waypoints { each.day() == @first_day and each.starts_day }
}

spec fn Itinerary.has_connection(self, visit: Visit) -> Bool {
  stop = visit.first_stop
  if stop == visit.last_stop and @connects_at(stop) {
    visit.connection == @legs[stop + 1].departure.at - @legs[stop].arrival.at
  } else {
    visit.connection is none
  }
}

// A leg from one of the countries to another doesn't end a visit, so a night train is part of it.
pub fn Itinerary.visits(self, countries: [Country]) -> List<Visit> {
  claim every visit in result { @is_visit(countries, visit) }

  // No stop is dropped.
  claim every stop in 0..@legs.size {
    if @stops_in(countries, stop) {
      any visit in result { visit.first_stop <= stop <= visit.last_stop }
    }
  }

  var visits = List<Visit>(), first_stop = 0
  for stop, leg in @legs {
    // The stops since `first_stop` are a visit that's still open, and earlier ones are done.
    invariant 0 <= first_stop <= stop and not @stops_in(countries, first_stop - 1)
    invariant every at in first_stop..stop { @stops_in(countries, at) }
    invariant every at in 0..first_stop {
      if @stops_in(countries, at) {
        any visit in visits { visit.first_stop <= at <= visit.last_stop }
      }
    }

    if stop < @legs.size - 1 and countries.has(leg.arrival.country) { continue }

    if first_stop < stop { visits.push(@whole_visit(first_stop, stop - 1)) }
    first_stop = stop + 1
  }

  visits
}

// The visit that a stop is part of, as it stands when the client arrives there.
pub fn Itinerary.visit_so_far(self, countries: [Country], stop: Size) -> Visit {
  require stop < @legs.size - 1
  claim result.first_stop <= stop and not @stops_in(countries, result.first_stop - 1)
  claim every earlier in result.first_stop..stop { @stops_in(countries, earlier) }
  claim result.has_dates_of(@waypoints(result.first_stop, stop))

  outside = @legs[..stop].find_last_where(leg => not countries.has(leg.arrival.country))
  @visit_on_arrival(if outside is some(at) { at + 1 } else { 0 }, stop)
}

// The leg that ends the visit that a stop is part of.
pub fn Itinerary.way_out(self, countries: [Country], stop: Size) -> Size {
  require stop < @legs.size - 1
  claim stop < result < @legs.size and not @stops_in(countries, result)
  claim every later in stop + 1..result { @stops_in(countries, later) }

  var at = stop + 1
  while at < @legs.size - 1 and countries.has(@legs[at].arrival.country) { at += 1 }
  at
}

// The same visit, if the client stays until that date.
pub fn Visit.until(self, day: TravelDay) -> Visit {
  claim every departure: Waypoint {
    if departure.day() == day and day >= @first_day and not departure.starts_day {
      result == @including(departure)
    }
  }

  Visit { ..self, last_day: max(@last_day, day) }
}

fn Itinerary.whole_visit(self, first_stop: Size, last_stop: Size) -> Visit {
  require first_stop <= last_stop < @legs.size - 1
  claim result.first_stop == first_stop and result.last_stop == last_stop
  claim result.has_dates_of(@waypoints(first_stop, last_stop) + [@legs[last_stop + 1].departure])
  claim @has_connection(result)

  (last_leg, departure) = (@legs[last_stop], @legs[last_stop + 1].departure)
  var visit = @visit_on_arrival(first_stop, last_stop).including(departure)
  if first_stop == last_stop and last_leg.is_transit and not @is_there_and_back(last_stop) {
    visit.connection = departure.at - last_leg.arrival.at
  }

  visit
}

// The client comes to this stop from home, and goes straight back.
fn Itinerary.is_there_and_back(self, stop: Size) -> Bool {
  require stop < @legs.size - 1

  home = @start().country
  @legs[stop].departure.country == home and @legs[stop + 1].arrival.country == home
}

// A visit as it stands when the client arrives at `last_stop`.
fn Itinerary.visit_on_arrival(self, first_stop: Size, last_stop: Size) -> Visit {
  require first_stop <= last_stop < @legs.size - 1
  claim result.first_stop == first_stop and result.last_stop == last_stop
  claim result.has_dates_of(@waypoints(first_stop, last_stop)) and result.connection is none

  arrival = @legs[first_stop].arrival
  var visit = Visit {
    first_stop,
    last_stop,
    first_day: arrival.day(),
    last_day: arrival.day(),
    starts_day: arrival.starts_day,
    connection: none,
  }

  for at in first_stop + 1..last_stop + 1 {
    invariant visit.has_dates_of(@waypoints(first_stop, at - 1))
    invariant visit.first_stop == first_stop
      and visit.last_stop == last_stop
      and visit.connection is none

    visit = visit.including(@legs[at].departure).including(@legs[at].arrival)
  }

  visit
}

// Someone who crosses time zones may reach an earlier date than the one they came on.
fn Visit.including(self, waypoint: Waypoint) -> Visit {
  day = waypoint.day()
  first_day = min(@first_day, day)
  Visit {
    ..self,
    first_day,
    last_day: max(@last_day, day),
    starts_day: (@starts_day and @first_day == first_day)
      or (waypoint.starts_day and day == first_day),
  }
}

// A visit with its legs in and out. `connection` is the length of all that, if it has a single stop
// that's a connection.
pub data Passage { dates: Span, connection: Duration? }

pub fn Itinerary.passage(self, visit: Visit) -> Passage {
  require visit.first_stop <= visit.last_stop < @legs.size - 1

  (way_in, way_out) = (visit.first_stop, visit.last_stop + 1)
  Passage {
    dates: @dates_of_legs(way_in, way_out),
    connection: visit.connection.map(_ => @legs[way_out].arrival.at - @legs[way_in].departure.at),
  }
}
