import ./samples { itinerary, round_trip }

const to_paris = "AE 2027-06-01T08:00 > FR 2027-06-01T13:00"

test "a trip starts and ends at home" {
  expect itinerary([]) fails :not_a_round_trip
  expect itinerary([to_paris]) fails :not_a_round_trip
  expect itinerary([to_paris, "FR 2027-06-03T08:00 > GB 2027-06-03T09:00"]) fails :not_a_round_trip
}

test "each leg leaves from the country where the last one landed, and later" {
  expect itinerary([to_paris, "GB 2027-06-03T08:00 > AE 2027-06-03T19:00"]) fails :leaves_elsewhere(
    1
  )
  expect itinerary([to_paris, "FR 2027-06-01T13:00 > AE 2027-06-01T23:00"]) fails :leaves_too_soon(
    1
  )
}

test "order goes by real time, and not by what the clocks show" {
  expect itinerary([to_paris, "FR 2027-06-03T08:00 > AE 2027-06-03T09:00"]) fails :arrives_too_soon(
    1
  )

  across_date_line = itinerary([
    "AE 2027-06-01T03:00 > JP 2027-06-01T18:00",
    "JP 2027-06-03T00:30 > US 2027-06-02T13:00 Pacific/Honolulu",
    "US 2027-06-05T09:00 America/New_York > AE 2027-06-06T06:00",
  ])
  [america] = across_date_line.visits(["US"]) else panic("one visit")
  expect "{days.date_of(america.first_day)}" == "2027-06-02"
}

test "stops in a row make one visit to a group of countries" {
  tour = itinerary([
    to_paris,
    "FR 2027-06-03T20:00 > IT 2027-06-04T08:00",
    "IT 2027-06-06T08:00 > GB 2027-06-06T10:00",
    "GB 2027-06-08T08:00 > FR 2027-06-08T11:00",
    "FR 2027-06-09T08:00 > AE 2027-06-09T17:00",
  ])
  visits = tour.visits(["FR", "IT"])
  expect visits.map(visit => (visit.first_stop, visit.last_day - visit.first_day))
    == [(0, 5), (3, 1)]
}

test "a passage has the dates of its legs in and out, whichever end of them is earlier" {
  trip = itinerary([
    "AE 2027-06-01T03:00 > JP 2027-06-01T18:00",
    "JP 2027-06-03T00:30 > US 2027-06-02T13:00 Pacific/Honolulu",
    "US 2027-06-05T22:00 America/New_York > AE 2027-06-06T19:00",
  ])
  for (country, first, last) in [("JP", "06-01", "06-03"), ("US", "06-02", "06-06")] {
    passage = trip.passage(trip.visits([country])[0])
    expect "{days.date_of(passage.dates.from)}" == "2027-{first}"
    expect "{days.date_of(passage.dates.until - 1)}" == "2027-{last}"
    expect passage.connection is none
  }
}

test "a passage's connection includes its flights" {
  trip = itinerary([
    "{to_paris} transit",
    "FR 2027-06-01T15:00 > GB 2027-06-01T15:30",
    "GB 2027-06-03T08:00 > AE 2027-06-03T19:00",
  ])
  [visit] = trip.visits(["FR"]) else panic("one visit")
  expect visit.connection == 2h and trip.passage(visit).connection == 10h + 30m
}

test "two trips may share a date, but not a moment" {
  first = round_trip("FR", "2027-06-01", "2027-06-03")
  back = "GB 2027-06-05T08:00 > AE 2027-06-05T19:00"
  expect first.overlaps(itinerary(["AE 2027-06-03T22:59 > GB 2027-06-04T04:00", back]))
  expect not first.overlaps(itinerary(["AE 2027-06-03T23:00 > GB 2027-06-04T04:00", back]))
}
