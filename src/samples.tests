// Short ways to write travel in tests.
import time { Date }
import zone { LocalTime }
import ./booking { Calendar, Trip }
import ./itineraries { Itinerary, Leg }
import ./limits { Counting, MaxDays, Purpose, Rule }
import ./periods { ChosenDates, MonthAndDay, Period }
import ./places { Waypoint }

// Reads "FR 2027-06-01T09:00", which may have a zone's name after it.
pub fn waypoint(text: Str) -> Waypoint {
  words = text.words().list()
  Waypoint(copy words[0], words.get(2), LocalTime.read(words[1]) else panic("not a local time"))
}

// Reads two waypoints with " > " between them, and perhaps " transit" at the end.
pub fn leg(text: Str) -> Leg {
  ends = text.trim_suffix(" transit").split('>').list()
  Leg {
    departure: waypoint(ends[0]),
    arrival: waypoint(ends[1]),
    is_transit: text.ends_with(" transit"),
  }
}

// The client of the tests lives in the Emirates.
pub fn itinerary(legs: [Str]) -> Itinerary { Itinerary(legs.map(text => leg(text)), "AE") }

// A trip to a country that has one time zone. It arrives at 13:00 on `first`, and leaves at 10:00
// on `last`, or at 14:00 if that's the same date.
pub fn round_trip(country: Str, first: Str, last: Str) -> Itinerary {
  leaves = if first == last { "14:00" } else { "10:00" }
  itinerary([
    "AE {first}T02:00 > {country} {first}T13:00",
    "{country} {last}T{leaves} > AE {last}T23:00",
  ])
}

pub fn date(text: Str) -> Date { Date.parse(text) else panic("not a date") }

pub fn chosen_dates(from: Str, through: Str) -> Period {
  :dates(ChosenDates { from: date(from), through: date(through) })
}

// A rule for France and Italy together, which doesn't count transit.
pub fn europe(
  max_days: MaxDays = 90,
  period: Period = :days(180),
  counts: Counting = :partial_days,
) -> Rule {
  Rule {
    name: "Europe",
    countries: ["FR", "IT"],
    bound: :maximum(max_days, counts),
    period,
    counts_transit: false,
  }
}

pub fn in_france(
  max_days: MaxDays,
  period: Period = :days(180),
  counts: Counting = :partial_days,
) -> Rule {
  Rule { ..europe(max_days, period, counts), name: "France", countries: ["FR"] }
}

// 10 days of work in Europe in any 180.
pub fn work_in_europe() -> Rule { Rule { ..europe(10), name: "Work", purpose: :work } }

// 10 days of work in Britain in a tax year.
pub const work_rule = Rule {
  name: "UK work",
  countries: ["GB"],
  bound: :maximum(10, :partial_days),
  period: :year_from(MonthAndDay { month: 4, day: 6 }),
  counts_transit: false,
  purpose: :work,
}

// 330 full days outside the US.
pub fn presence(period: Period = :months(12)) -> Rule {
  Rule { name: "Presence", countries: ["US"], bound: :minimum(330), period, counts_transit: false }
}

pub fn trip_of(itinerary: Itinerary, purpose: Purpose = :work) -> Trip {
  Trip { itinerary, purpose, requested_by: "sam" }
}

pub fn trip_to(country: Str, first: Str, last: Str, purpose: Purpose = :work) -> Trip {
  trip_of(round_trip(country, first, last), purpose)
}

// A rule's id is its name, and a trip's is the date that it leaves.
pub fn calendar_of(rules: [Rule], trips: [Trip]) -> Calendar {
  Calendar {
    rules: rules.map(rule => (copy rule.name, copy rule)),
    trips: trips.map(trip => ("{trip.itinerary.start().local.date}", copy trip)),
  }
}
