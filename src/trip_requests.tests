import ./drawn { Tour }

// The ways to write a date in ISO 8601, each with a way to add a time of day to it.
table Spelling | date: Str   | time: Str {
  usual        | "%Y-%m-%d"  | "T%H:%M"
  spaced       | "%Y-%m-%d"  | " %H:%M"
  lower        | "%Y-%m-%d"  | "t%H:%M:%S"
  basic        | "%Y%m%d"    | "T%H%M"
  weeks        | "%G-W%V-%u" | "T%H:%M"
  ordinal      | "%Y%j"      | "T%H%M"
}

fn written(waypoint: Waypoint, pattern: Str) -> Text {
  time = zone.format(pattern, waypoint.local.date.at(waypoint.local.time))
  json.object()
    .put("country", waypoint.country)
    .put("zone", waypoint.zone)
    .put("time", time)
    .finish()
}

// A request's legs, or the field for which it's refused.
type Outcome = accepted(List<Leg>) | refused(Text)

// Reads a request for the legs. `pattern` says how to write the time in each field.
fn outcome(legs: [Leg], pattern: fn(Str) -> Text) -> Outcome {
  written_legs = List.filled_by(legs.size, at => {
    departure = written(legs[at].departure, pattern("legs[{at}].departure.time"))
    arrival = written(legs[at].arrival, pattern("legs[{at}].arrival.time"))
    "\{\"departure\":{departure},\"arrival\":{arrival},\"transit\":{legs[at].is_transit}}"
  })

  asked = json.decode<TripRequest>("\{\"purpose\":\"work\",\"legs\":[{written_legs.join(",")}]}")
  Outcome.accepted(asked.itinerary("AE").legs) catch refusal { :refused(error.field_of(refusal)) }
}

type FieldNumber = Int where 0 <= it <= 11

test "a bare date is refused at a connection, and anywhere else means 00:00" (
  tour: Tour,
  spelling: Spelling,
  bare_fields: [FieldNumber; 2],
  ends_in_transit: Bool,
) {
  var legs = copy tour.itinerary().legs
  legs[legs.size - 1].is_transit = ends_in_transit  // There's no stop for this to mark.

  in_full = "{spelling.date}{spelling.time}"
  expect outcome(legs, _ => copy in_full) == :accepted(legs)

  bare = bare_fields.map(number => {
    "legs[{number / 2 % legs.size}].{if number % 2 == 0 { "departure" } else { "arrival" }}.time"
  })

  needed = List
    .filled_by(tour.stops.size, stop => stop)
    .filter(stop => tour.stops[stop].is_transit)
    .flat_map(stop => ["legs[{stop}].arrival.time", "legs[{stop + 1}].departure.time"])
  expected: Outcome = if needed.first_where(field => bare.has(field)) is some(first) {
    :refused(first)
  } else {
    outcome(legs, field => if bare.has(field) { "%Y-%m-%dT00:00" } else { copy in_full })
  }

  expect outcome(legs, field => if bare.has(field) { copy spelling.date } else { copy in_full })
    == expected
}
