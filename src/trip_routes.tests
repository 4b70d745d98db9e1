import server/scenarios
import ./main
import ./samples { europe }
import ./scenes { File, open_file, to_france }
import ./trip_requests { Override }

// Runs a scene on a file that allows 10 days in Europe in any 180.
fn with_file(scene: fn(File)) {
  scenarios.run(main.main, () => {
    file = open_file()
    _ = file.add_rule(europe(10))
    scene(file)
  })
}

test "past and planned travel are checked together" with scenarios {
  with_file(file => {
    expect file.request("2027-06-01", "2027-06-04").status() == 201
    expect file.request("2027-02-01", "2027-02-04").status() == 201
    refused = file.request("2027-04-01", "2027-04-03")
    expect refused.status() == 409 and refused.int_at("fullest_windows.0.days") == 11
    expect refused.text_at("trips_at_risk.0.trip") == file.trips().text_at("trips.1.id")
    expect refused.text_at("trips_at_risk.0.window.through") == "2027-06-04"
    expect refused.int_at("stays.0.longest_stay_days") == 2
    expect refused.text_at("earliest_departure") == "2027-07-29"
    expect file.request("2027-04-01", "2027-04-02").status() == 201
  })
}

test "a check books nothing" with scenarios {
  with_file(file => {
    checked = file.assistant.post("{file.path}/checks", to_france("2027-06-01", "2027-06-04"))
    expect checked.json_at("fits") == "true" and file.trips().int_at("trips.size") == 0
  })
}

test "only the adviser overrides a limit, by naming each trip at risk" with scenarios {
  with_file(file => {
    trips = "{file.path}/trips"
    later = file.request("2027-06-01", "2027-06-08").text_at("id")
    blind = to_france("2027-04-01", "2027-04-03", Override { trips_at_risk: [] })
    knowing = to_france("2027-04-01", "2027-04-03", Override { trips_at_risk: [later] })
    expect file.assistant.post(trips, knowing).status() == 403
    expect file.adviser.post(trips, blind).status() == 409
    expect file.adviser.post(trips, knowing).status() == 201
    expect file.trips().json_at("trips.0.overridden") == "true"
    expect file.trips().text_at("trips.1.over_limit.0.through") == "2027-06-08"

    overlapping = file.adviser.post(trips, knowing)
    expect overlapping.status() == 409 and overlapping.int_at("overlaps.size") == 1
  })
}

test "a new rule names the confirmed trips that break it" with scenarios {
  with_file(file => {
    id = file.request("2027-06-01", "2027-06-08").text_at("id")
    saved = file.adviser.post("{file.path}/rules", json.encode(europe(5)))
    expect saved.status() == 201 and saved.text_at("trips_at_risk.0.trip") == id
    expect file.trips().text_at("trips.0.over_limit.0.through") == "2027-06-06"
  })
}

test "a mistake in a trip is told by its field" with scenarios {
  with_file(file => {
    (trips, body) = ("{file.path}/trips", to_france("2027-06-01", "2027-06-08"))
    foreign = file.assistant.post(trips, body.replace("Europe/Paris", "Asia/Tokyo"))
    expect foreign.status() == 400 and foreign.text_at("field") == "legs[0].arrival.zone"
    backward = file.assistant.post(trips, body.replace("06-08", "05-08"))
    expect backward.text_at("field") == "legs[1].departure.time"
  })
}

test "a changed trip is checked in place of its old self, and a canceled one frees its days"
    with scenarios {
  with_file(file => {
    trip = "{file.path}/trips/{file.request("2027-06-01", "2027-06-08").text_at("id")}"
    expect file.assistant.put(trip, to_france("2027-06-01", "2027-06-10")).status() == 200
    expect file.assistant.put(trip, to_france("2027-06-01", "2027-06-11")).status() == 409
    expect file.request("2027-07-01", "2027-07-01").status() == 409
    expect file.assistant.delete(trip).status() == 204
    expect file.assistant.delete(trip).status() == 404
    expect file.request("2027-07-01", "2027-07-10").status() == 201
  })
}

test "only the adviser rewrites travel that has happened" with scenarios {
  with_file(file => {
    trip = "{file.path}/trips/{file.request("2027-02-27", "2027-03-03").text_at("id")}"
    expect file.assistant.put(trip, to_france("2027-02-27", "2027-03-05")).status() == 200
    expect file.assistant.put(trip, to_france("2027-02-28", "2027-03-05")).status() == 403
    expect file.assistant.delete(trip).status() == 403
    expect file.adviser.put(trip, to_france("2027-02-28", "2027-03-05")).status() == 200
    expect file.adviser.delete(trip).status() == 204
  })
}
