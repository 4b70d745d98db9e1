// Booking, checking, changing and canceling a trip. Each further rule has a .tests file of its own.
import server/scenarios
import ./samples { europe }
import ./scenes { status_and_days, stay_in, with_file }

test "past and planned travel are checked together" with scenarios {
  with_file([europe(10)], file => {
    expect file.request("2027-06-01", "2027-06-04").status() == 201
    expect file.request("2027-02-01", "2027-02-04").status() == 201
    refused = file.request("2027-04-01", "2027-04-03")
    expect status_and_days(refused) == (409, [11])
    expect refused.text_at("trips_at_risk.0.trip") == file.trips().text_at("trips.1.id")
    expect refused.text_at("trips_at_risk.0.window.through") == "2027-06-04"
    expect refused.int_at("stays.0.longest_stay_days") == 2
    expect refused.text_at("earliest_departure") == "2027-07-29"
    expect file.request("2027-04-01", "2027-04-02").status() == 201
  })
}

test "a check books nothing" with scenarios {
  with_file([europe(10)], file => {
    checked = file.assistant.post("{file.path}/checks", stay_in("FR", "2027-06-01", "2027-06-04"))
    expect checked.json_at("fits") == "true" and file.trips().int_at("trips.size") == 0
  })
}

test "a mistake in a trip is told by its field" with scenarios {
  with_file([europe(10)], file => {
    (trips, body) = ("{file.path}/trips", stay_in("FR", "2027-06-01", "2027-06-08"))
    foreign = file.assistant.post(trips, body.replace("Europe/Paris", "Asia/Tokyo"))
    expect foreign.status() == 400 and foreign.text_at("field") == "legs[0].arrival.zone"
    backward = file.assistant.post(trips, body.replace("06-08", "05-08"))
    expect backward.text_at("field") == "legs[1].departure.time"
    skipped = file.assistant.post(trips, body.replace("06-01T13:00", "03-28T02:30"))
    expect skipped.text_at("field") == "legs[0].arrival.time"
    vague = file.assistant.post(trips, body.replace(`"FR","zone":"Europe/Paris"`, `"US"`))
    expect vague.text_at("field") == "legs[0].arrival.zone"
  })
}

test "a changed trip is checked in place of its old self, and a canceled one frees its days"
    with scenarios {
  with_file([europe(10)], file => {
    trip = "{file.path}/trips/{file.request("2027-06-01", "2027-06-08").text_at("id")}"
    expect file.assistant.put(trip, stay_in("FR", "2027-06-01", "2027-06-10")).status() == 200
    expect file.assistant.put(trip, stay_in("FR", "2027-06-01", "2027-06-11")).status() == 409
    expect file.request("2027-07-01", "2027-07-01").status() == 409
    expect file.assistant.delete(trip).status() == 204
    expect file.assistant.delete(trip).status() == 404
    expect file.request("2027-07-01", "2027-07-10").status() == 201
  })
}
