import ./drawn { Tour }

// The ways to write a date in ISO 8601, each with a way to add a time of day to it.
table Spelling | date: Str   | time: Str {
  usual        | "%Y-%m-%d"  | "T%H:%M"
  spaced       | "%Y-%m-%d"  | " %H:%M"
  lower        | "%Y-%m-%d"  | "t%H:%M:%S"
  basic        | "%Y%m%d"    | "T%H%M"
  weeks        | "%G-W%V-%u" | "T%H:%M"
  ordinal      | "%Y%j"      | "T%H%M"
}

fn written(waypoint: Waypoint, pattern: Str) -> Text {
  time = zone.format(pattern, waypoint.local.date.at(waypoint.local.time))
  json.object()
    .put("country", waypoint.country)
    .put("zone", waypoint.zone)
    .put("time", time)
    .finish()
}

// A request's legs, or the field for which it's refused.
type Outcome = accepted(List<Leg>) | refused(Text)

// Reads a request for the legs. `pattern` says how to write the time in each field.
fn outcome(legs: [Leg], pattern: fn(Str, Waypoint) -> Text) -> Outcome {
  written_legs = List.filled_by(legs.size, at => {
    (leaves, lands) = (legs[at].departure, legs[at].arrival)
    departure = written(leaves, pattern("legs[{at}].departure.time", leaves))
    arrival = written(lands, pattern("legs[{at}].arrival.time", lands))
    "\{\"departure\":{departure},\"arrival\":{arrival},\"transit\":{legs[at].is_transit}}"
  })

  asked = json.decode<TripRequest>("\{\"purpose\":\"work\",\"legs\":[{written_legs.join(",")}]}")
  Outcome.accepted(asked.itinerary("AE").legs) catch refusal { :refused(error.field_of(refusal)) }
}

// How to write the first instant of a drawn waypoint's date. Only one such date has no 00:00.
fn first_instant(waypoint: Waypoint) -> Text {
  skips_midnight = waypoint.zone == "Atlantic/Azores" and "{waypoint.local.date}" == "2027-03-28"
  if skips_midnight { "%Y-%m-%dT01:00" } else { "%Y-%m-%dT00:00" }
}

type FieldNumber = Int where 0 <= it <= 11

test "a bare date is refused at a connection, and anywhere else means its first instant" (
  tour: Tour,
  spelling: Spelling,
  bare_fields: [FieldNumber; 2],
  ends_in_transit: Bool,
) {
  var legs = copy tour.itinerary().legs
  legs[legs.size - 1].is_transit = ends_in_transit  // There's no stop for this to mark.

  in_full = "{spelling.date}{spelling.time}"
  expect outcome(legs, (_, _) => copy in_full) == :accepted(legs)

  bare = bare_fields.map(number => {
    "legs[{number / 2 % legs.size}].{if number % 2 == 0 { "departure" } else { "arrival" }}.time"
  })

  needed = List
    .filled_by(tour.stops.size, stop => stop)
    .filter(stop => tour.stops[stop].is_transit)
    .flat_map(stop => ["legs[{stop}].arrival.time", "legs[{stop + 1}].departure.time"])
  expected: Outcome = if needed.first_where(field => bare.has(field)) is some(first) {
    :refused(first)
  } else {
    outcome(legs, (field, at) => if bare.has(field) { first_instant(at) } else { copy in_full })
  }

  expect outcome(legs, (field, _) => if bare.has(field) {
    copy spelling.date
  } else {
    copy in_full
  }) == expected
}
