// Who may change travel that has happened, through the server's routes. purpose.tests has who may
// change what it was for.
import server/scenarios
import ./samples { europe }
import ./scenes {
  File, is_left_to_adviser, january_9, status_and_days, stay_in, trip_body, with_file,
}

test "only the adviser rewrites travel that has happened" with scenarios {
  with_file([europe(10)], file => {
    trip = "{file.path}/trips/{file.request("2027-02-27", "2027-03-03").text_at("id")}"
    expect file.assistant.put(trip, stay_in("FR", "2027-02-27", "2027-03-05")).status() == 200
    expect file.assistant.put(trip, stay_in("FR", "2027-02-28", "2027-03-05")).status() == 403
    expect file.assistant.delete(trip).status() == 403
    expect file.adviser.put(trip, stay_in("FR", "2027-02-28", "2027-03-05")).status() == 200
    expect file.adviser.delete(trip).status() == 204
  })
}

// Ann has been in France since November, and is booked to leave on January 20.
const flight_out = "AE 2026-11-01T02:00 > FR 2026-11-01T13:00"
const flight_home = "FR 2027-01-20T10:00 > AE 2027-01-20T23:00"
const early_flight_home = "FR 2026-11-02T10:00 > AE 2026-11-02T23:00"

// Runs a scene on January 9, with 90 days allowed in any 180, and one trip. The scene is given that
// trip's path.
fn with_trip(legs: [Str], scene: fn(File, Str)) {
  with_file([europe()], january_9, file => {
    id = file.assistant.post("{file.path}/trips", trip_body(legs)).text_at("id")
    scene(file, "{file.path}/trips/{id}")
  })
}

test "only the adviser records an early return after the event" with scenarios {
  with_trip([flight_out, flight_home], (file, trip) => {
    (before, early_return) = (file.trips().body, trip_body([flight_out, early_flight_home]))
    client = file.add_person("ann", "client").api
    spouse = file.add_person("sam", "spouse").api
    for person in [file.assistant, client, spouse] {
      expect is_left_to_adviser(person.put(trip, early_return))
      expect file.trips().body == before
    }

    expect status_and_days(file.request("2027-02-01", "2027-03-15")) == (409, [124])
    expect status_and_days(file.adviser.put(trip, early_return)) == (200, [2])
  })
}

test "an assistant can't put a side trip into a stay that was spent" with scenarios {
  with_trip([flight_out, flight_home], (file, trip) => {
    by_way_of_britain = trip_body([
      flight_out,
      "FR 2026-11-02T10:00 > GB 2026-11-02T11:00",
      "GB 2027-01-18T10:00 > FR 2027-01-18T13:00",
      flight_home,
    ])
    expect is_left_to_adviser(file.assistant.put(trip, by_way_of_britain))
  })
}

test "an assistant can bring a departure forward to the next minute, but not to now"
    with scenarios {
  with_trip([flight_out, flight_home], (file, trip) => {
    now = trip_body([flight_out, "FR 2027-01-09T13:00 > AE 2027-01-09T23:00"])
    next_minute = trip_body([flight_out, "FR 2027-01-09T13:01 > AE 2027-01-09T23:00"])
    expect is_left_to_adviser(file.assistant.put(trip, now))
    expect status_and_days(file.assistant.put(trip, next_minute)) == (200, [70])
  })
}

test "an assistant can lengthen a trip that has begun, up to the limit" with scenarios {
  with_trip([flight_out, flight_home], (file, trip) => {
    longest = trip_body([flight_out, "FR 2027-01-29T10:00 > AE 2027-01-29T23:00"])
    too_long = trip_body([flight_out, "FR 2027-01-30T10:00 > AE 2027-01-30T23:00"])
    expect status_and_days(file.assistant.put(trip, longest)) == (200, [90])
    expect status_and_days(file.assistant.put(trip, too_long)) == (409, [91])
  })
}

test "an assistant can delay a flight that's in the air, but not say that it has landed"
    with scenarios {
  back = "FR 2027-01-14T10:00 > AE 2027-01-14T23:00"
  with_trip(["AE 2027-01-09T14:00 > FR 2027-01-09T18:00", back], (file, trip) => {
    landed = trip_body(["AE 2027-01-09T14:00 > FR 2027-01-09T12:30", back])
    delayed = trip_body(["AE 2027-01-09T14:00 > FR 2027-01-09T19:00", back])
    expect is_left_to_adviser(file.assistant.put(trip, landed))
    expect status_and_days(file.assistant.put(trip, delayed)) == (200, [6])
  })
}

test "an assistant records more past travel as a new trip, and not on the end of one"
    with scenarios {
  out = "AE 2026-10-01T02:00 > FR 2026-10-01T13:00"
  back = "FR 2026-10-05T10:00 > AE 2026-10-05T23:00"
  out_again = "AE 2026-10-11T02:00 > FR 2026-10-11T13:00"
  back_again = "FR 2026-10-13T10:00 > AE 2026-10-13T23:00"
  with_trip([out, back], (file, trip) => {
    joined = trip_body([out, back, out_again, back_again])
    separate = trip_body([out_again, back_again])
    expect is_left_to_adviser(file.assistant.put(trip, joined))
    expect status_and_days(file.assistant.post("{file.path}/trips", separate)) == (201, [8])
  })
}

test "an assistant can move a trip that hasn't begun into the past" with scenarios {
  legs = ["AE 2027-05-01T02:00 > FR 2027-05-01T13:00", "FR 2027-05-20T10:00 > AE 2027-05-20T23:00"]
  with_trip(legs, (file, trip) => {
    moved = file.assistant.put(trip, stay_in("FR", "2026-05-01", "2026-05-20"))
    expect status_and_days(moved) == (200, [20])
  })
}

test "a change to the past is left to the adviser even if it wouldn't fit" with scenarios {
  with_trip([flight_out, flight_home], (file, trip) => {
    overstay = trip_body([
      flight_out,
      "FR 2026-11-02T10:00 > IT 2026-11-02T12:00",
      "IT 2027-01-30T10:00 > AE 2027-01-30T23:00",
    ])
    expect is_left_to_adviser(file.assistant.put(trip, overstay))
    expect status_and_days(file.adviser.put(trip, overstay)) == (409, [91])
  })
}

test "an assistant can change a begun trip's purpose if no rule has one" with scenarios {
  with_trip([flight_out, flight_home], (file, trip) => {
    expect file.assistant.put(trip, trip_body([flight_out, flight_home], :family)).status() == 200
    expect file.trips().text_at("trips.0.purpose") == "family"
  })
}

test "an assistant can't call a stay that has begun a connection" with scenarios {
  with_trip([flight_out, flight_home], (file, trip) => {
    as_connection = trip_body(["{flight_out} transit", flight_home])
    expect is_left_to_adviser(file.assistant.put(trip, as_connection))
  })
}
