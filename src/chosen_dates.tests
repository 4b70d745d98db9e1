// Rules for chosen dates, through the server's routes.
import server/scenarios
import ./limits { Rule }
import ./samples { chosen_dates, europe }
import ./scenes {
  is_saved_over, january_9, no_risks, status_and_days, stay_in, trip_body, with_file,
}

test "a rule doesn't limit the days outside its chosen dates" with scenarios {
  june = Rule { ..europe(10, chosen_dates("2029-06-01", "2029-06-30")), countries: ["FR"] }
  (leaves, status, days, leave_by) =
    each(("2029-06-21", 201, 10, "2099-12-31"), ("2029-06-20", 409, 11, "2029-06-29"))
  with_file([june], january_9, file => {
    body = trip_body([
      "AE {leaves}T02:00 > FR {leaves}T13:00",
      "FR 2029-07-20T10:00 > AE 2029-07-20T23:00",
    ])
    reply = file.assistant.post("{file.path}/trips", body)
    expect status_and_days(reply) == (status, [days])
    expect reply.text_at("stays.0.leave_by") == leave_by
  })
}

test "a trip that's over a limit can be lengthened outside the chosen dates" with scenarios {
  with_file([europe(10, chosen_dates("2029-06-01", "2029-06-30"))], january_9, file => {
    trip = file.overridden_trip(stay_in("FR", "2029-06-15", "2029-06-30", override: no_risks))
    expect is_saved_over(file.assistant.put(trip, stay_in("FR", "2029-06-15", "2029-08-01")), 16)
    expect file.assistant.put(trip, stay_in("FR", "2029-06-14", "2029-08-01")).status() == 409
  })
}
