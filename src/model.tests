// A slow, plain account of how days are counted, written from README.md and NOTES.md. Tests compare
// the real code with it, so it mustn't call any of that code.
import time { Date }
import tzdata
import zone { LocalTime }
import ./booking { Trip }
import ./itineraries { Itinerary, Leg }
import ./limits { Purpose, Rule }
import ./periods { Period }
import ./places { Waypoint }

pub fn day_of(waypoint: Waypoint) -> Int { waypoint.local.date.day_number() }

fn is_connection(legs: [Leg], stop: Size) -> Bool {
  far_ends = [legs[stop].departure.country[..], legs[stop + 1].arrival.country[..]]
  legs[stop].is_transit and far_ends.any(country => country != legs[0].departure.country)
}

// Each unbroken time in a rule's countries, as its arrivals and departures in order. For a minimum,
// that's the whole passage. A connection that the rule lets off is left out.
pub fn stays(rule: Rule, legs: [Leg]) -> List<List<Waypoint>> {
  runs = List
    .filled_by(legs.size - 1, stop => stop)
    .split_where(stop => not rule.countries.has(legs[stop].arrival.country))
  var found = List<List<Waypoint>>()
  for stops in runs {
    if stops.is_empty() { continue }

    var stay = stops.flat_map(stop => [copy legs[stop].arrival, copy legs[stop + 1].departure])
    if rule.bound is :minimum(_) {
      stay.insert(0, legs[stops[0]].departure)
      stay.push(legs[stops[stops.size - 1] + 1].arrival)
    }

    if stops is [only] and is_connection(legs, only) and not rule.counts_transit {
      if stay[stay.size - 1].at < stay[0].at + 1h * rule.transit_hours { continue }
    }

    found.push(stay)
  }

  found
}

pub fn days_of_stay(rule: Rule, stay: [Waypoint]) -> List<Int> {
  dates = stay.map(waypoint => day_of(waypoint)).sorted()
  List.filled_by(dates[dates.size - 1] - dates[0] + 1, at => dates[0] + at).filter(day => {
    saw_start = stay.any(each => day_of(each) < day or (day_of(each) == day and each.starts_day))
    saw_end = stay.any(each => day_of(each) > day)
    match rule.bound {
      :minimum(_) | :maximum(_, :partial_days) => true
      :maximum(_, :midnights) => saw_end
      :maximum(_, :whole_days) => saw_start and saw_end
    }
  })
}

// The days of some legs that a rule counts, in order and with none twice.
pub fn counted_days(rule: Rule, legs: [Leg]) -> List<Int> {
  Set.of(stays(rule, legs).flat_map(stay => days_of_stay(rule, stay))).keys().sorted()
}

fn is_for_the_other_purpose(rule: Rule, purpose: Purpose) -> Bool {
  (rule.purpose, purpose) is (some(:work), :family) | (some(:family), :work)
}

pub fn days_of_trip(rule: Rule, trip: Trip) -> List<Int> {
  if is_for_the_other_purpose(rule, trip.purpose) { return [] }

  counted_days(rule, trip.itinerary.legs)
}

// The rules that have a say in a stay in this country, on a trip with this purpose.
fn rules_for(rules: [Rule], purpose: Purpose, country: Str) -> List<Rule> {
  rules.filter(rule => {
    rule.countries.any(each => each == country) and not is_for_the_other_purpose(rule, purpose)
  })
}

pub fn is_in_window(period: Period, day: Int, last: Int) -> Bool {
  if day > last { return false }

  match period {
    :days(count) => last - day < count
    :months(count) => {
      (date, end) = (Date.from_day_number(day), Date.from_day_number(last))
      (date.year * 12 + date.month + count, date.day) > (end.year * 12 + end.month, end.day)
    }
    :year_from(first) => {
      years = [day, last].map(each => {
        date = Date.from_day_number(each)
        date.year - Int((date.month, date.day) < (first.month, first.day))
      })

      years[0] == years[1]
    }
    :dates(chosen) =>
      [day, last].all(each => { chosen.from <= Date.from_day_number(each) <= chosen.through })
  }
}

// How many dates the window that ends on `last` has, with the rest of its year or its chosen dates.
pub fn window_length(period: Period, last: Int) -> Int {
  match period {
    :days(count) => count
    :months(_) => {
      var count = 1
      while is_in_window(period, last - count, last) { count += 1 }
      count
    }
    :year_from(first) => {
      year = Date.from_day_number(last).year
      starts = [year - 1, year, year + 1].map(each => {
        Date { year: each, month: first.month, day: first.day }.day_number()
      })

      if starts[1] <= last { starts[2] - starts[1] } else { starts[1] - starts[0] }
    }
    :dates(chosen) => chosen.from.through(chosen.through).size
  }
}

// How many days may count in the window that ends on `last`.
pub fn most_days(rule: Rule, last: Int) -> Int {
  match rule.bound {
    :maximum(max_days, _) => max_days
    :minimum(days_outside) => window_length(rule.period, last) - days_outside
  }
}

// Whether the booked and wanted days together are within the limit, in each window that holds a
// wanted day. Tests that call this use no period of over a year.
pub fn is_within_limit(rule: Rule, booked: [Int], wanted: [Int]) -> Bool {
  all = Set.of(booked + wanted).keys()
  for last in (wanted.min() else return true)..(wanted.max() else return true) + 366 {
    if wanted.any(day => is_in_window(rule.period, day, last))
        and all.count(day => is_in_window(rule.period, day, last)) > most_days(rule, last) {
      return false
    }
  }

  true
}

pub fn booked_days(rule: Rule, trips: [Trip]) -> List<Int> {
  trips.flat_map(trip => days_of_trip(rule, trip))
}

// Whether the rules for a stop let the client stay there until a date, and then go home.
pub fn may_stay(rules: [Rule], trips: [Trip], wanted: Trip, stop: Size, until: Int) -> Bool {
  legs = wanted.itinerary.legs
  arrival = legs[stop].arrival
  rules_for(rules, wanted.purpose, arrival.country).all(rule => {
    out = legs[stop..].first_where(leg => not rule.countries.has(leg.arrival.country))
      else panic("no rule names the home country")
    lands = max(until, until + day_of(out.arrival) - day_of(out.departure))
    home = Leg { departure: on_day(arrival, until), arrival: on_day(out.arrival, lands) }
    cut_short = legs[..stop] + [Leg { ..legs[stop], is_transit: false }, home]
    stay = stays(rule, cut_short).last() else panic("the stop is in the rule's countries")
    is_within_limit(
      rule,
      booked_days(rule, trips) + counted_days(rule, cut_short),
      days_of_stay(rule, stay),
    )
  })
}

// The same place on another date, at some time after that date's first instant.
fn on_day(waypoint: Waypoint, day: Int) -> Waypoint {
  local = LocalTime { ..waypoint.local, date: Date.from_day_number(day) }
  Waypoint { ..waypoint, local, starts_day: false }
}

// The date at `arrival` on which the next of the trips leaves, or none if one is under way.
pub fn last_free_day(trips: [Trip], arrival: Waypoint) -> Int? {
  ahead = trips
    .filter(trip => trip.itinerary.end().at > arrival.at)
    .map(trip => trip.itinerary.start().at)
  next = ahead.min() else return Date { year: 2099, month: 12, day: 31 }.day_number()
  clock = tzdata.load(arrival.zone) else panic("not a zone")
  if next > arrival.at { clock.to_local(next).date.day_number() } else { none }
}

// Whether the trip is on that date, by any of its clocks.
pub fn is_on(trip: Itinerary, day: Int) -> Bool {
  dates = trip.legs.flat_map(leg => [day_of(leg.departure), day_of(leg.arrival)])
  dates.any(date => date <= day) and dates.any(date => date >= day)
}

// The first date that no trip is on, and on which every rule for such a stay has a day to spare. It
// gives up after five years, since a minimum may have to wait for a leap day.
pub fn first_free_day(
  rules: [Rule],
  trips: [Trip],
  purpose: Purpose,
  country: Str,
  from: Int,
) -> Int? {
  counted = rules_for(rules, purpose, country).map(rule => (copy rule, booked_days(rule, trips)))
  for day in from..from + 1_830 {
    if not trips.any(trip => is_on(trip.itinerary, day))
        and counted.all(((rule, booked)) => is_within_limit(rule, booked, [day])) {
      return day
    }
  }

  none
}

pub fn overlap(one: Itinerary, other: Itinerary) -> Bool {
  max(one.start().at, other.start().at) < min(one.end().at, other.end().at)
}

pub fn breaks_a_limit(rules: [Rule], trips: [Trip], wanted: Trip) -> Bool {
  rules.any(rule => not is_within_limit(rule, booked_days(rule, trips), days_of_trip(rule, wanted)))
}

// Whether changing `saved` to `wanted` adds a day to a window that's then over a limit.
pub fn adds_a_day_too_many(rules: [Rule], trips: [Trip], saved: Trip, wanted: Trip) -> Bool {
  rules.any(rule => {
    (had, has) = (days_of_trip(rule, saved), days_of_trip(rule, wanted))
    not is_within_limit(rule, booked_days(rule, trips) + has, has.filter(day => not had.has(day)))
  })
}

// Whether one of a confirmed trip's days ends a window that's over a limit and holds a wanted day.
pub fn is_at_risk(rules: [Rule], trips: [Trip], wanted: Trip, confirmed: Trip) -> Bool {
  rules.any(rule => {
    added = days_of_trip(rule, wanted)
    all = Set.of(booked_days(rule, trips) + added).keys()
    days_of_trip(rule, confirmed).any(last => {
      added.any(day => is_in_window(rule.period, day, last))
        and all.count(day => is_in_window(rule.period, day, last)) > most_days(rule, last)
    })
  })
}

// The trip with the same local times some days later, if someone could ask for that.
pub fn moved(trip: Trip, delay: Int) -> Trip? {
  legs = trip.itinerary.legs.map(leg => Leg {
    ..leg,
    departure: moved_waypoint(leg.departure, delay),
    arrival: moved_waypoint(leg.arrival, delay),
  }) catch _ {
    return none
  }

  itinerary = Itinerary(legs, trip.itinerary.start().country) catch _ { return none }
  Trip { ..trip, itinerary }
}

fn moved_waypoint(waypoint: Waypoint, delay: Int) -> Waypoint {
  date = Date.from_day_number(day_of(waypoint) + delay)
  Waypoint(waypoint.country, waypoint.zone, LocalTime { ..waypoint.local, date })
}

pub fn fits(rules: [Rule], trips: [Trip], wanted: Trip) -> Bool {
  not trips.any(trip => overlap(trip.itinerary, wanted.itinerary))
    and not breaks_a_limit(rules, trips, wanted)
}

// The departures and arrivals that have happened, with the transit mark of each arrival.
pub fn past_of(trip: Itinerary, now: Moment) -> List<(Waypoint, Bool)> {
  trip.legs
    .flat_map(leg => [(copy leg.departure, false), (copy leg.arrival, leg.is_transit)])
    .filter(((waypoint, _)) => waypoint.at <= now)
}

// Whether a rule counts one of the trip's days that it wouldn't count under that purpose.
pub fn frees_a_day(rules: [Rule], trip: Trip, purpose: Purpose) -> Bool {
  rules.any(rule => {
    kept = days_of_trip(rule, Trip { ..trip, purpose })
    days_of_trip(rule, trip).any(day => is_in_window(rule.period, day, day) and not kept.has(day))
  })
}

pub fn day_after(trip: Itinerary) -> Int {
  var day = day_of(trip.start())
  while is_on(trip, day) { day += 1 }
  day
}

pub fn share_a_date(one: Itinerary, other: Itinerary) -> Bool {
  [(one, other), (other, one)].any(((left, right)) => left.legs.any(leg => {
    is_on(right, day_of(leg.departure)) or is_on(right, day_of(leg.arrival))
  }))
}

// Whether one of the moved trip's connections is shorter than it would be, had the clocks stayed as
// they were when the trip that was asked for landed there.
pub fn has_shortened_connection(asked: Itinerary, later: Itinerary) -> Bool {
  List.filled_by(asked.legs.size - 1, stop => stop).any(stop => {
    (leg, leaves) = (asked.legs[stop], asked.legs[stop + 1].departure)
    lands = (tzdata.load(leaves.zone) else panic("not a zone")).to_local(leg.arrival.at)
    usual = leaves.local.date.at(leaves.local.time) - lands.date.at(lands.time)
    is_connection(asked.legs, stop)
      and later.legs[stop + 1].departure.at - later.legs[stop].arrival.at < usual
  })
}

// Whether one of the moved trip's connections, with its flights, is shorter than it would be on the
// clocks of the moment when it was asked to begin, and on those of the moment when it was to end.
pub fn has_shortened_passage(asked: Itinerary, later: Itinerary) -> Bool {
  List.filled_by(asked.legs.size - 1, stop => stop).any(stop => {
    (leaves, lands) = (asked.legs[stop].departure, asked.legs[stop + 1].arrival)
    length = later.legs[stop + 1].arrival.at - later.legs[stop].departure.at
    is_connection(asked.legs, stop) and [leaves.at, lands.at].all(moment => {
      length < time_until(lands, moment) - time_until(leaves, moment)
    })
  })
}

// How far a waypoint's clocks have to go from `moment`, if they don't change.
fn time_until(waypoint: Waypoint, moment: Moment) -> Duration {
  shown = (tzdata.load(waypoint.zone) else panic("not a zone")).to_local(moment)
  waypoint.local.date.at(waypoint.local.time) - shown.date.at(shown.time)
}
