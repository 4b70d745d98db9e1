import ./days { Tally }
import ./drawn { Group, Limit, Stop, Stops, Tour }
import ./model
import ./samples { europe, itinerary, round_trip }

fn Rule.total(self, trip: Itinerary) -> Int { Tally.of(@spans(trip)).count(0, 100_000) }

// A trip's partial days, midnights and whole days in Europe.
fn totals(trip: Itinerary) -> List<Int> {
  Counting.all.map(counts => europe(counts: counts).total(trip))
}

test "each rule counts by its own definition" {
  expect totals(round_trip("FR", "2027-06-01", "2027-06-04")) == [4, 3, 2]
  expect totals(round_trip("FR", "2027-06-01", "2027-06-02")) == [2, 1, 0]
  expect totals(round_trip("FR", "2027-06-01", "2027-06-01")) == [1, 0, 0]
  expect totals(round_trip("GB", "2027-06-01", "2027-06-04")) == [0, 0, 0]
}

test "midnight is the country's own, and not the one at home or in UTC" {
  trip = itinerary([
    "AE 2027-06-01T18:00 > FR 2027-06-01T23:50",
    "FR 2027-06-02T00:10 > AE 2027-06-02T09:00",
  ])
  expect totals(trip) == [2, 1, 0]
}

test "00:00 is part of the date that it begins" {
  trip = itinerary([
    "AE 2027-06-01T18:00 > FR 2027-06-02T00:00",
    "FR 2027-06-03T00:00 > AE 2027-06-03T09:00",
  ])
  expect totals(trip) == [2, 1, 1]
}

test "a night train between a rule's countries is time in them" {
  trip = itinerary([
    "AE 2027-06-01T08:00 > FR 2027-06-01T13:00",
    "FR 2027-06-02T20:00 > IT 2027-06-03T08:00",
    "IT 2027-06-04T08:00 > AE 2027-06-04T16:00",
  ])
  expect totals(trip) == [4, 3, 2]
}

fn connection_in_paris(leaves: Str) -> Itinerary {
  itinerary([
    "AE 2027-06-01T17:00 > FR 2027-06-01T22:00 transit",
    "FR {leaves} > GB 2027-06-02T23:00",
    "GB 2027-06-04T08:00 > AE 2027-06-04T19:00",
  ])
}

test "transit is let off only if the rule says so, and it's short enough" {
  (short, long) = (connection_in_paris("2027-06-02T21:59"), connection_in_paris("2027-06-02T22:00"))
  expect totals(short) == [0, 0, 0] and totals(long) == [2, 1, 0]
  expect Rule { ..europe(), counts_transit: true }.total(short) == 2
  expect Rule { ..europe(), transit_hours: 48 }.total(long) == 0
}

test "a chain of connections inside a rule's countries isn't transit" {
  trip = itinerary([
    "AE 2027-06-01T08:00 > FR 2027-06-01T13:00 transit",
    "FR 2027-06-02T08:00 > IT 2027-06-02T10:00 transit",
    "IT 2027-06-03T08:00 > AE 2027-06-03T16:00",
  ])
  expect totals(trip) == [3, 2, 1]
}

test "a day that begins as the client lands is whole, even after a stop further east" {
  trip = itinerary([
    "AE 2027-06-01T19:00 > FR 2027-06-02T00:05",
    "FR 2027-06-02T00:30 > PT 2027-06-02T00:00 Europe/Lisbon",
    "PT 2027-06-03T08:00 Europe/Lisbon > AE 2027-06-03T19:00",
  ])
  expect Rule { ..europe(counts: :whole_days), countries: ["PT"] }.total(trip) == 1
  expect Rule { ..europe(counts: :whole_days), countries: ["FR", "PT"] }.total(trip) == 1
}

test "every kind of rule counts the same days as the plain model" (
  tour: Tour,
  counts_transit: Bool,
) {
  trip = tour.itinerary()
  for group in Group.all {
    for (counts, is_minimum) in Counting.all.map(counts => (counts, false)) + [(:midnights, true)] {
      rule = Limit { group, max_days: 0, period: :month, counts, counts_transit, is_minimum }.rule()
      (tally, expected) = (Tally.of(rule.spans(trip)), model.counted_days(rule, trip.legs))
      expect tally.count(0, 100_000) == expected.size
      expect expected.all(day => tally.count(day, day + 1) == 1)
    }
  }
}

test "a visit from home and straight back is counted the same with or without a mark" (
  tour: Tour,
  visit: Stop,
  limit: Limit,
) {
  (rest, at_home) = (tour.stops.first_items(3), Stop { ..visit, place: :dubai })
  rule = Limit { ..limit, group: :everywhere }.rule()
  counted = [true, false].map(is_transit => {
    stop = Stop { ..visit, is_transit }
    tours: List<Stops> = [[stop], [stop, at_home] + rest, rest + [at_home, stop]]
    tours.map(stops => rule.spans(Tour { ..tour, stops }.itinerary()))
  })

  expect counted[0] == counted[1]
}
