import error
import ./samples { waypoint }
import ./trip_requests { LegJson, TripRequest, WaypointJson, WrittenTime }

test "every zone in the table has the clocks that tzdata gives it, all through the century" {
  expect country_zones.size > 240
  for name in country_zones.values().flat_map(names => copy names) {
    loaded = tzdata.load(name) else panic("not a zone")
    var moment = Date { year: 1999, month: 12, day: 30 }.start_of_day()
    while moment < Date { year: 2100, month: 1, day: 3 }.start_of_day() {
      for each in [moment - 1ms, moment] {
        expect clock_of(name).to_local(each) == loaded.to_local(each)
      }

      moment = loaded.next_change(moment) else break
    }
  }
}

test "a waypoint's day is the local date, and not the one in UTC" {
  tokyo = waypoint("JP 2027-06-02T01:00")
  expect "{tokyo.at}" == "2027-06-01T16:00:00.000Z"
  expect "{days.date_of(tokyo.day())}" == "2027-06-02"
}

test "a zone has to be the country's own" {
  expect waypoint("US 2027-06-01T09:00 America/Denver").zone == "America/Denver"
  expect waypoint("US 2027-06-01T09:00") fails :zone_needed
  expect waypoint("GB 2027-06-01T09:00 Asia/Tokyo") fails :foreign_zone
}

test "a time that the clocks skip is refused, and one that they repeat is the first" {
  expect waypoint("FR 2027-03-28T02:30") fails :skipped_time
  expect "{waypoint("FR 2027-10-31T02:30").at}" == "2027-10-31T00:30:00.000Z"
}

test "a day starts at midnight, unless the clocks skip that" {
  expect waypoint("FR 2027-06-01T00:00").starts_day
  expect not waypoint("FR 2027-06-01T00:01").starts_day
  expect waypoint("CU 2024-03-10T01:00").starts_day
}

test "travel is in this century" {
  expect waypoint("FR 1999-12-31T23:59") fails :out_of_range
  expect waypoint("FR 2100-01-01T00:00") fails :out_of_range
}

// Where a request's trip starts if it leaves on a bare date, or none if that date is refused.
fn start_on(country: Country, zone_name: Str, date: Date) -> Waypoint? {
  ends = ["{date}", "2099-12-30", "2099-12-31"].map(text => {
    WaypointJson { country, zone: zone_name, time: WrittenTime.read(text) else panic("not a date") }
  })

  way_out = LegJson { departure: ends[0], arrival: ends[1] }
  way_back = LegJson { departure: ends[2], arrival: ends[2] }
  asked = TripRequest { purpose: :work, legs: [way_out, way_back], override: none }
  trip = asked.itinerary(country) catch refusal {
    expect error.field_of(refusal) == "legs[0].departure.time"
    return none
  }

  copy trip.start()
}

// The dates of the century on which the clocks skip 00:00, or repeat it.
fn odd_dates(clock: Zone) -> List<Date> {
  var found = List<Date>(), moment = Date { year: first_year, month: 1, day: 2 }.start_of_day()
  while clock.next_change(moment) is some(change)
      and clock.to_local(change).date.year <= last_year {
    for days_before in [1, 0] {
      date = Date.from_day_number(clock.to_local(change).date.day_number() - days_before)
      midnight = LocalTime.read("{date}T00:00") else panic("not a time")
      if clock.to_moment(midnight) is not :unique(_) { found.push(date) }
    }

    moment = change
  }

  found
}

test "in every zone, a bare date is its first instant, and is refused only if it has none" {
  var refused = List<Text>()
  for country, names in country_zones {
    for name in names {
      clock = clock_of(name)
      for date in odd_dates(clock) {
        if start_on(copy country, name, date) is some(start) {
          expect start.local.date == date and start.starts_day
          expect clock.to_local(start.at) == start.local
          expect clock.to_local(start.at - 1ms).date < date
        } else {
          refused.push("{country} {date}")
        }
      }
    }
  }

  expect refused.size == 2 and refused == ["TK 2011-12-30", "WS 2011-12-30"]
}
