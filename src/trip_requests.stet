// What a caller sends to ask for a trip, and what they're told if it makes no sense.
import error
import json { Json }
import zone { LocalTime }
import ./bad_fields { invalid }
import ./booking { Trip }
import ./itineraries { Itinerary, Leg }
import ./limits { Purpose }
import ./places { Country, Waypoint }

// A local time as the caller wrote it. A bare date means that date's first instant.
pub data WrittenTime { local: LocalTime, is_bare_date: Bool = false }

pub WrittenTime is Shown, FromText {
  misfit = LocalTime.misfit

  fn text(self) -> Text {
    if @is_bare_date { "{@local.date}" } else { "{@local}" }
  }

  // However ISO 8601 spells a date, a time of day follows it after a T or a space.
  fn read(text: Str) -> WrittenTime? {
    is_bare_date = not text.bytes.any(byte => byte is 'T' | 't' | ' ')
    WrittenTime { local: try LocalTime.read(text), is_bare_date }
  }
}

pub data WaypointJson { country: Country, zone: Text?, time: WrittenTime }
pub data LegJson { departure: WaypointJson, arrival: WaypointJson, transit: Bool = false }
pub type Legs = List<LegJson> where 2 <= it.size <= 50

// The adviser's word that a trip may break a limit, with the ids of the trips that it puts at risk.
pub data Override { trips_at_risk: List<Text> }

pub data TripRequest { purpose: Purpose, legs: Legs, override: Override? }
pub TripRequest is Json

pub fn TripRequest.trip(self, home: Country, requested_by: Str) -> Trip {
  claim if succeeds {
    result.itinerary == @itinerary(home) and result.purpose == @purpose
  }

  Trip { itinerary: @itinerary(home), purpose: @purpose, requested_by }
}

pub fn TripRequest.itinerary(self, home: Country) -> Itinerary {
  @require_connection_times()

  var legs = List<Leg>()
  for at, leg in @legs {
    departure = leg.departure.resolve("legs[{at}].departure")
    arrival = leg.arrival.resolve("legs[{at}].arrival")
    legs.push(Leg { departure, arrival, is_transit: leg.transit })
  }

  Itinerary(legs, home) catch problem {
    fail match problem {
      :not_a_round_trip => invalid("legs", "must start and end in the home country")
      :arrives_too_soon(at) => invalid("legs[{at}].arrival.time", "is before the departure")
      :leaves_too_soon(at) => invalid("legs[{at}].departure.time", "must follow the last arrival")
      :leaves_elsewhere(at) => invalid("legs[{at}].departure.country", "must be the last arrival's")
    }
  }
}

// A connection's length decides whether its days count, so neither end of it may be guessed.
fn TripRequest.require_connection_times(self) {
  for at in 1..@legs.size {
    (landed, leaves) = (@legs[at - 1], @legs[at])
    if landed.transit {
      landed.arrival.require_time("legs[{at - 1}].arrival")
      leaves.departure.require_time("legs[{at}].departure")
    }
  }
}

fn WaypointJson.require_time(self, field: Str) {
  if @time.is_bare_date {
    fail invalid("{field}.time", "needs a time of day, since it's a connection")
  }
}

fn WaypointJson.resolve(self, field: Str) -> Waypoint {
  (if @time.is_bare_date {
    Waypoint.at_start_of(@country, @zone, @time.local.date)
  } else {
    Waypoint(@country, @zone, @time.local)
  }) catch problem {
    fail match problem {
      :zone_needed => invalid("{field}.zone", "is needed, since the country has several")
      :foreign_zone => invalid("{field}.zone", "must be the IANA name of a zone in that country")
      :skipped_time => invalid("{field}.time", "is skipped when the clocks go forward")
      :out_of_range => invalid("{field}.time", "must be in the years 2000 to 2099")
    }
  }
}
