// Which stops are connections, through the server's routes.
import server/scenarios
import ./limits { Rule }
import ./samples { date, presence, work_rule }
import ./scenes { status_and_days, trip_body, with_file }

// A day's work in Britain that's marked as transit, some weeks after 2029-06-04.
fn day_trip(weeks: Int) -> Text {
  day = date("2029-06-04").plus_days(7 * weeks) else panic("not a date")
  next_day = day.plus_days(1) else panic("not a date")
  trip_body(["AE {day}T02:00 > GB {day}T07:00 transit", "GB {day}T22:00 > AE {next_day}T08:00"])
}

test "a day trip from home and straight back is counted, and keeps its mark" with scenarios {
  with_file([work_rule], file => {
    for week in 0..10 {
      expect status_and_days(file.book(day_trip(week))) == (201, [week + 1])
      expect file.trips().json_at("trips.{week}.legs.0.transit") == "true"
    }

    expect status_and_days(file.book(day_trip(10))) == (409, [11])

    bare = file.book(day_trip(10).replace("T22:00:00", ""))
    expect bare.status() == 400 and bare.text_at("field") == "legs[1].departure.time"
  })
}

test "day trips that were saved with a mark are counted" with scenarios {
  with_file([], file => {
    for week in 0..20 { expect file.book(day_trip(week)).status() == 201 }
    _ = file.add_rule(work_rule)

    count = file.assistant.get("{file.path}/days?on=2029-12-31")
    expect count.int_at("rules.0.days") == 20 and count.int_at("rules.0.days_left") == -10

    listed = file.trips()
    for week in 0..20 {
      expect listed.int_at("trips.{week}.over_limit.size") == Int(week >= 10)
    }
  })
}

test "a stop is a connection if either of its legs has its other end abroad" with scenarios {
  from_home: List<Str> = [
    "AE 2029-06-04T02:00 > GB 2029-06-04T07:00 transit",
    "GB 2029-06-04T22:00 > FR 2029-06-04T23:59",
    "FR 2029-06-08T10:00 > AE 2029-06-08T23:00",
  ]
  from_france_and_back: List<Str> = [
    "AE 2029-06-01T02:00 > FR 2029-06-01T13:00",
    "FR 2029-06-04T07:00 > GB 2029-06-04T07:30 transit",
    "GB 2029-06-04T10:00 > FR 2029-06-04T13:00",
    "FR 2029-06-08T10:00 > AE 2029-06-08T23:00",
  ]
  to_home: List<Str> = [
    "AE 2029-06-01T02:00 > FR 2029-06-01T13:00",
    "FR 2029-06-04T07:00 > GB 2029-06-04T07:30 transit",
    "GB 2029-06-04T10:00 > AE 2029-06-04T23:00",
  ]
  legs = each(from_home, from_france_and_back, to_home)
  with_file([work_rule], file => {
    booked = file.book(trip_body(legs))
    expect status_and_days(booked) == (201, [])
  })
}

test "a passage from home and straight back loses its dates" with scenarios {
  with_file([Rule { ..presence(), transit_hours: 48 }], file => {
    booked = file.book(trip_body([
      "AE 2029-06-01T23:00 > US 2029-06-02T06:00 America/New_York transit",
      "US 2029-06-02T09:00 America/New_York > AE 2029-06-03T06:00",
    ]))
    expect status_and_days(booked) == (201, [3])
  })
}
