// How the adviser overrides a limit, through the server's routes.
import server/scenarios
import ./periods { MonthAndDay }
import ./samples { date, europe, in_france }
import ./scenes {
  is_left_to_adviser, is_saved_over, january_9, no_risks, status_and_days, stay_in, with_file,
}
import ./trip_requests { Override }

test "only the adviser overrides a limit, by naming each trip at risk" with scenarios {
  with_file([europe(10)], file => {
    trips = "{file.path}/trips"
    later = file.request("2027-06-01", "2027-06-08").text_at("id")
    blind = stay_in("FR", "2027-04-01", "2027-04-03", override: Override { trips_at_risk: [] })
    knowing =
      stay_in("FR", "2027-04-01", "2027-04-03", override: Override { trips_at_risk: [later] })
    expect file.assistant.post(trips, knowing).status() == 403
    expect file.adviser.post(trips, blind).status() == 409
    expect file.adviser.post(trips, knowing).status() == 201
    expect file.trips().json_at("trips.0.overridden") == "true"
    expect file.trips().text_at("trips.1.over_limit.0.through") == "2027-06-08"

    overlapping = file.adviser.post(trips, knowing)
    expect overlapping.status() == 409 and overlapping.int_at("overlaps.size") == 1
  })
}

test "a refused change needs an override that names each trip at risk, every time" with scenarios {
  with_file([europe(10)], file => {
    trip = "{file.path}/trips/{file.request("2027-04-01", "2027-04-02").text_at("id")}"
    june = file.request("2027-06-01", "2027-06-06").text_at("id")
    july = file.request("2027-07-01", "2027-07-02").text_at("id")
    before = file.trips().body

    refused = file.adviser.put(trip, stay_in("FR", "2027-04-01", "2027-04-05"))
    expect refused.status() == 409 and refused.int_at("trips_at_risk.size") == 2
    for named in [[june, june], [july, "unknown"]] {
      partial =
        stay_in("FR", "2027-04-01", "2027-04-05", override: Override { trips_at_risk: named })
      expect file.adviser.put(trip, partial).status() == 409
    }

    knowing =
      stay_in("FR", "2027-04-01", "2027-04-05", override: Override { trips_at_risk: [july, june] })
    expect is_left_to_adviser(file.assistant.put(trip, knowing))
    expect file.trips().body == before

    expect status_and_days(file.adviser.put(trip, knowing)) == (200, [13])
    expect file.trips().json_at("trips.0.overridden") == "true"
    expect file.trips().text_at("trips.1.over_limit.0.through") == "2027-06-06"

    // What was accepted for one version of a trip doesn't cover the days that the next one adds.
    expect file.adviser.put(trip, stay_in("FR", "2027-04-03", "2027-04-06")).status() == 409
    expect file.adviser.put(trip, stay_in("FR", "2027-04-01", "2027-04-04")).status() == 200
    expect file.assistant.put(trip, stay_in("FR", "2027-04-01", "2027-04-02")).status() == 200
    expect file.trips().body == before
  })
}

test "an override doesn't cover a trip that was booked after the refusal" with scenarios {
  with_file([europe(10)], file => {
    june = file.request("2027-06-01", "2027-06-08").text_at("id")
    expect file.request("2027-04-01", "2027-04-03").int_at("trips_at_risk.size") == 1
    expect file.request("2027-07-01", "2027-07-01").status() == 201

    stale = stay_in("FR", "2027-04-01", "2027-04-03", override: Override { trips_at_risk: [june] })
    refused = file.adviser.post("{file.path}/trips", stale)
    expect refused.status() == 409 and refused.int_at("trips_at_risk.size") == 2
  })
}

test "an override doesn't make a trip's own date its earliest departure" with scenarios {
  with_file([europe(10)], file => {
    expect file.request("2027-06-01", "2027-06-08").status() == 201
    expect file.request("2027-07-01", "2027-07-05").text_at("earliest_departure") == "2027-11-26"

    overridden = stay_in("FR", "2027-07-01", "2027-07-05", override: Override { trips_at_risk: [] })
    booked = file.adviser.post("{file.path}/trips", overridden)
    expect booked.status() == 201 and booked.text_at("earliest_departure") == "2027-11-26"
  })
}

test "an override accepts the count as it stands, and a trip is listed with whoever last saved it"
    with scenarios {
  with_file([in_france(10)], january_9, file => {
    expect status_and_days(file.request("2029-06-01", "2029-06-11")) == (409, [11])
    expect file.request("2029-05-01", "2029-05-10").status() == 201

    june = stay_in("FR", "2029-06-01", "2029-06-11", override: no_risks)
    booked = file.adviser.post("{file.path}/trips", june)
    expect status_and_days(booked) == (201, [21])
    expect file.trips().text_at("trips.1.requested_by") == file.adviser_id

    for_family = stay_in("FR", "2029-06-01", "2029-06-11", :family)
    changed = file.assistant.put("{file.path}/trips/{booked.text_at("id")}", for_family)
    expect is_saved_over(changed, 21) and file.trips().json_at("trips.1.overridden") == "true"
    expect file.trips().text_at("trips.1.requested_by") == file.assistant_id
  })
}

test "an override needn't name an earlier trip that's over on none of its own days" with scenarios {
  with_file([in_france(10, :year_from(MonthAndDay { month: 1, day: 1 }))], january_9, file => {
    june = file.request("2029-06-01", "2029-06-08")
    expect june.status() == 201

    september = stay_in("FR", "2029-09-01", "2029-09-05", override: no_risks)
    expect status_and_days(file.adviser.post("{file.path}/trips", september)) == (201, [13])
    expect file.trips().json_at("trips.0.over_limit") == "[]"
    expect file.trips().text_at("trips.1.over_limit.0.through") == "2029-09-03"

    longer = stay_in("FR", "2029-06-01", "2029-06-09")
    expect status_and_days(file.assistant.put("{file.path}/trips/{june.text_at("id")}", longer))
      == (409, [14])
  })
}

test "an assistant's override is refused before a new trip's mistake, but after a change's"
    with scenarios {
  with_file([], file => {
    trips = "{file.path}/trips"
    trip = "{trips}/{file.request("2027-06-01", "2027-06-08").text_at("id")}"
    valid = stay_in("FR", "2027-06-01", "2027-06-08", override: no_risks)
    backward = valid.replace("06-08", "05-08")
    expect is_left_to_adviser(file.assistant.post(trips, backward))
    expect file.assistant.put(trip, backward).status() == 400
    expect file.assistant.put("{trips}/unknown", backward).status() == 400
    expect file.assistant.put("{trips}/unknown", valid).status() == 404
    expect is_left_to_adviser(file.assistant.put(trip, valid))
  })
}
