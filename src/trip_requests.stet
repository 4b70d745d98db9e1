// What a caller sends to ask for a trip, and what they're told if it makes no sense.
import error
import json { Json }
import zone { LocalTime }
import ./booking { Purpose }
import ./itineraries { Itinerary, Leg }
import ./places { Country, Waypoint }

pub data WaypointJson { country: Country, zone: Text?, time: LocalTime }
pub data LegJson { departure: WaypointJson, arrival: WaypointJson, transit: Bool = false }
pub type Legs = List<LegJson> where 2 <= it.size <= 50

// The adviser's word that a trip may break a limit, with the ids of the trips that it puts at risk.
pub data Override { trips_at_risk: List<Text> }

pub data TripRequest { purpose: Purpose, legs: Legs, override: Override? }
pub TripRequest is Json

pub fn TripRequest.itinerary(self, home: Country) -> Itinerary {
  var legs = List<Leg>()
  for at, leg in @legs {
    departure = leg.departure.resolve("legs[{at}].departure")
    arrival = leg.arrival.resolve("legs[{at}].arrival")
    legs.push(Leg { departure, arrival, is_transit: leg.transit })
  }

  Itinerary(legs, home) catch problem {
    fail match problem {
      :not_a_round_trip => invalid("legs", "must start and end in the home country")
      :arrives_too_soon(at) => invalid("legs[{at}].arrival.time", "is before the departure")
      :leaves_too_soon(at) => invalid("legs[{at}].departure.time", "must follow the last arrival")
      :leaves_elsewhere(at) => invalid("legs[{at}].departure.country", "must be the last arrival's")
    }
  }
}

fn WaypointJson.resolve(self, field: Str) -> Waypoint {
  Waypoint(@country, @zone, @time) catch problem {
    fail match problem {
      :zone_needed => invalid("{field}.zone", "is needed, since the country has several")
      :foreign_zone => invalid("{field}.zone", "must be the IANA name of a zone in that country")
      :skipped_time => invalid("{field}.time", "is skipped when the clocks go forward")
      :out_of_range => invalid("{field}.time", "must be in the years 2000 to 2099")
    }
  }
}

fn invalid(field: Str, take reason: error.Sentence) -> error.Error {
  error.with_field(error.bad_request(reason), field)
}
