// A trip as it would be if no clocks changed during it, which is how it's counted on most dates.
// The search in earliest_departure.stet starts from this. Its dates and countries stay as they are,
// but its moments may be out of order, so it's only for counting.
part of itineraries

// Each stop is timed by the clocks as they were on landing.
pub fn Itinerary.on_steady_clocks(self) -> Itinerary {
  claim @has_dates_and_stops_of(result.legs)

  var legs = copy @legs
  for at in 1..legs.size {
    landed = legs[at - 1].arrival.at
    legs[at - 1].arrival = legs[at - 1].arrival.on_clocks_of(landed)
    legs[at].departure = legs[at].departure.on_clocks_of(landed)
  }

  Itinerary { legs }
}

// The same for a minimum, which times a stop with its flights. The clocks at the two ends may
// change on different dates, so a passage takes the shorter of its lengths before and after.
pub fn Itinerary.with_steady_passages(self) -> Itinerary {
  claim @has_dates_and_stops_of(result.legs)

  var legs = copy @legs
  for at in 1..legs.size {
    (leaves, lands) = (@legs[at - 1].departure, @legs[at].arrival)
    before = lands.on_clocks_of(leaves.at).at - leaves.at
    after = lands.at - leaves.on_clocks_of(lands.at).at
    legs[at].arrival.at = leaves.at + min(before, after)
  }

  Itinerary { legs }
}

pub spec fn Itinerary.has_dates_and_stops_of(self, legs: [Leg]) -> Bool {
  legs.size == @legs.size and every at, leg in legs {
    leg.departure.day() == @legs[at].departure.day()
      and leg.arrival.day() == @legs[at].arrival.day()
      and leg.arrival.country == @legs[at].arrival.country
  }
}
