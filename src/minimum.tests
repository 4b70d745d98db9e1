// A minimum of full days outside the US, through the server's routes.
import server/scenarios
import ./limits { Rule }
import ./periods { MonthAndDay }
import ./samples { chosen_dates, presence }
import ./scenes {
  in_fullest_windows, january_9, rule_body, status_and_days, to_america, trip_body, with_file,
}
import ./trip_requests { Override }

test "the dates of overnight flights are lost, and the longest stay allows for them"
    with scenarios {
  (last, by_day, status, days, leave_by) = each(
    ("2029-07-04", false, 201, 35, "2029-07-04"),
    ("2029-07-05", false, 409, 36, "2029-07-04"),
    ("2029-07-05", true, 201, 35, "2029-07-05"),
  )
  with_file([presence()], file => {
    reply = file.book(to_america("2029-06-02", last, by_day))
    expect status_and_days(reply) == (status, [days])
    expect in_fullest_windows(reply, "max_days") == [35]
    expect reply.text_at("stays.0.leave_by") == leave_by
    if status == 201 {
      expect reply.text_at("stays.0.earliest_return") == "2030-06-01"
    }
  })
}

test "a leap day allows one more lost date" with scenarios {
  (first, last, status, max_days, through) = each(
    ("2028-02-02", "2028-03-06", 201, 36, "2029-01-31"),
    ("2029-02-02", "2029-03-07", 409, 35, "2030-01-31"),
  )
  with_file([presence()], file => {
    reply = file.book(to_america(first, last))
    expect status_and_days(reply) == (status, [36])
    expect in_fullest_windows(reply, "max_days") == [max_days]
    expect reply.text_at("fullest_windows.0.through") == through
  })
}

test "the fullest window may be a shorter one, once a leap day has dropped out" with scenarios {
  with_file([presence()], file => {
    reply = file.book(to_america("2028-06-02", "2028-07-05"))
    expect status_and_days(reply) == (409, [36])
    expect in_fullest_windows(reply, "max_days") == [35]
    expect reply.text_at("stays.0.leave_by") == "2028-07-04"
    expect reply.text_at("fullest_windows.0.through") == "2029-05-31"
    expect reply.text_at("earliest_departure") == "2032-01-25"
  })
}

test "a fixed year's limit goes by the whole year, even before its leap day" with scenarios {
  (year, status, max_days) = each((2028, 201, 36), (2029, 409, 35))
  with_file([presence(:year_from(MonthAndDay { month: 1, day: 1 }))], file => {
    reply = file.book(to_america("{year}-01-02", "{year}-02-04"))
    expect status_and_days(reply) == (status, [36])
    expect in_fullest_windows(reply, "max_days") == [max_days]
  })
}

test "a connection loses nothing only if it's short with its flights" with scenarios {
  cases: List<(Str, Bool, List<Int>)> = [
    ("14:59", false, []),
    ("15:00", false, [2]),
    ("14:59", true, [2]),
  ]
  (lands, counts_transit, days) = each(cases)
  with_file([Rule { ..presence(), counts_transit }], file => {
    reply = file.book(trip_body([
      "AE 2029-06-01T23:00 > US 2029-06-02T06:00 America/New_York transit",
      "US 2029-06-02T09:00 America/New_York > BS 2029-06-02T{lands}",
      "BS 2029-06-10T10:00 > AE 2029-06-11T09:00",
    ]))
    expect status_and_days(reply) == (201, days)
    expect in_fullest_windows(reply, "max_days") == days.map(_ => 35)
  })
}

test "a trip that's short of a minimum needs an override, and may then lose no further date"
    with scenarios {
  (last, by_day, status, days) = each(
    ("2029-06-16", true, 200, 36),
    ("2029-06-17", true, 200, 37),
    ("2029-06-17", false, 409, 38),
  )
  with_file([presence()], file => {
    december = file.book(to_america("2029-12-12", "2029-12-29")).text_at("id")
    refused = file.book(to_america("2029-06-02", "2029-06-16"))
    expect status_and_days(refused) == (409, [37])
    expect in_fullest_windows(refused, "max_days") == [35]
    expect refused.text_at("stays.0.leave_by") == "2029-06-14"
    expect refused.text_at("trips_at_risk.0.trip") == december
    expect refused.text_at("trips_at_risk.0.window.through") == "2029-12-29"

    override = Override { trips_at_risk: [december] }
    june = file.adviser.post(
      "{file.path}/trips",
      to_america("2029-06-02", "2029-06-16", override: override),
    )
    expect june.status() == 201
    expect file.trips().text_at("trips.1.over_limit.0.through") == "2029-12-29"

    changed = file.assistant.put(
      "{file.path}/trips/{june.text_at("id")}",
      to_america("2029-06-02", last, by_day),
    )
    expect status_and_days(changed) == (status, [days])
    expect in_fullest_windows(changed, "max_days") == [35]
    expect changed.json_at("fits") == "false"
  })
}

test "a minimum on chosen dates counts just those" with scenarios {
  with_file([presence(chosen_dates("2029-07-01", "2030-06-30"))], file => {
    refused = file.book(to_america("2029-05-02", "2029-08-04"))
    expect status_and_days(refused) == (409, [36])
    expect in_fullest_windows(refused, "max_days") == [35]
    expect refused.text_at("earliest_departure") == "2030-05-27"

    booked = file.book(to_america("2029-05-02", "2029-08-03"))
    expect status_and_days(booked) == (201, [35])
    expect in_fullest_windows(booked, "max_days") == [35]
    expect booked.text_at("fullest_windows.0.from") == "2029-07-01"
    expect booked.text_at("fullest_windows.0.through") == "2030-06-30"
    expect booked.text_at("stays.0.leave_by") == "2029-08-03"
    expect booked.text_at("stays.0.earliest_return") == "2030-07-01"
  })
}

test "a new minimum names the confirmed trip that's short of it" with scenarios {
  with_file([], file => {
    id = file.book(to_america("2029-06-02", "2029-07-05")).text_at("id")
    saved = file.adviser.post("{file.path}/rules", rule_body(presence()))
    expect saved.status() == 201 and saved.text_at("trips_at_risk.0.trip") == id
    expect saved.text_at("trips_at_risk.0.window.through") == "2029-07-06"
  })
}

test "a minimum that's missed only after a trip shows in the count, and names no trip"
    with scenarios {
  with_file([], january_9, file => {
    expect file.book(to_america("2028-06-02", "2028-07-05")).status() == 201
    saved = file.adviser.post("{file.path}/rules", rule_body(presence()))
    expect saved.status() == 201 and saved.json_at("trips_at_risk") == "[]"
    expect file.trips().json_at("trips.0.over_limit") == "[]"

    count = file.assistant.get("{file.path}/days?on=2028-07-06")
    expect count.int_at("rules.0.days") == 36 and count.int_at("rules.0.max_days") == 36
    expect count.int_at("rules.0.days_left") == -1
  })
}

test "the longest stay holds for the way out that was entered" with scenarios {
  with_file([presence()], january_9, file => {
    way_in = "AE 2029-06-01T02:00 > US 2029-06-01T09:00 America/New_York"
    booked = file.book(trip_body([
      way_in,
      "US 2029-06-10T10:00 America/New_York > BS 2029-06-10T13:00",
      "BS 2029-06-12T10:00 > AE 2029-06-13T09:00",
    ]))
    expect status_and_days(booked) == (201, [10])
    expect booked.text_at("stays.0.leave_by") == "2029-07-05"

    straight_home =
      trip_body([way_in, "US 2029-07-05T11:00 America/New_York > AE 2029-07-06T08:00"])
    refused = file.assistant.put("{file.path}/trips/{booked.text_at("id")}", straight_home)
    expect status_and_days(refused) == (409, [36])
    expect refused.text_at("stays.0.leave_by") == "2029-07-04"
  })
}
