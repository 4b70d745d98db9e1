// Changes to a trip that's over a limit, through the server's routes.
import json
import server/scenarios
import ./limits { Purpose, Rule }
import ./samples { date, europe }
import ./scenes {
  File, is_saved_over, january_9, no_risks, status_and_days, stay_in, trip_body, with_file,
}
import ./trip_requests { Override }

// Ann spent 15 days in France, and is now in Britain. `rest` is how she gets home.
fn overstay(rest: [Str], purpose: Purpose = :work, override: Override? = none) -> Text {
  so_far: List<Str> = [
    "AE 2026-12-20T02:00 > FR 2026-12-20T13:00",
    "FR 2027-01-03T10:00 > GB 2027-01-03T11:00",
  ]
  trip_body(so_far + rest, purpose, override)
}

fn from_britain(date: Str) -> Text { "GB {date}T10:00 > AE {date}T23:00" }

// Runs a scene in which 10 days were allowed, and Ann is booked to fly home on January 20.
fn with_overstay(scene: fn(File, Str)) {
  with_file([europe(10)], january_9, file => {
    scene(file, file.overridden_trip(overstay([from_britain("2027-01-20")], override: no_risks)))
  })
}

test "an assistant can bring a client home sooner after an overstay" with scenarios {
  with_overstay((file, trip) => {
    over_limit = file.trips().json_at("trips.0.over_limit")
    expect is_saved_over(file.assistant.put(trip, overstay([from_britain("2027-01-12")])), 15)

    listed = file.trips()
    expect listed.text_at("trips.0.legs.2.departure.time") == "2027-01-12T10:00:00"
    expect listed.json_at("trips.0.overridden") == "true"
    expect listed.json_at("trips.0.over_limit") == over_limit
  })
}

test "an assistant can change the purpose of a trip that's over a limit, if no rule has one"
    with scenarios {
  with_overstay((file, trip) => {
    for_family = overstay([from_britain("2027-01-20")], :family)
    expect is_saved_over(file.assistant.put(trip, for_family), 15)
    expect file.trips().text_at("trips.0.purpose") == "family"
  })
}

fn home_through_france(date: Str) -> Text {
  overstay(["GB {date}T08:00 > FR {date}T10:00", "FR {date}T14:00 > AE {date}T23:00"])
}

test "a day can be added to an overstay once each window that holds it has room" with scenarios {
  with_overstay((file, trip) => {
    expect file.assistant.put(trip, home_through_france("2027-06-22")).status() == 409
    expect is_saved_over(file.assistant.put(trip, home_through_france("2027-06-23")), 15)
  })
}

test "a trip that's over one limit is still held to the others" with scenarios {
  with_overstay((file, trip) => {
    _ = file.add_rule(Rule { ..europe(20), name: "Britain", countries: ["GB"] })
    for (date, status, days) in [("2027-01-23", 409, 21), ("2027-01-22", 200, 20)] {
      reply = file.assistant.put(trip, overstay([from_britain(date)]))
      expect status_and_days(reply) == (status, [15, days])
    }
  })
}

test "a change that adds no day still can't overlap another trip" with scenarios {
  with_overstay((file, trip) => {
    to_japan = trip_body([
      "AE 2027-01-21T02:00 > JP 2027-01-21T17:00",
      "JP 2027-01-25T10:00 > AE 2027-01-25T23:00",
    ])
    japan = file.assistant.post("{file.path}/trips", to_japan).text_at("id")
    refused = file.assistant.put(trip, overstay([from_britain("2027-01-22")]))
    expect refused.status() == 409 and refused.json_at("overlaps") == json.encode([japan])
  })
}

test "an overridden trip can be shortened, but not moved or lengthened again" with scenarios {
  with_file([europe(10)], january_9, file => {
    trip = file.overridden_trip(stay_in("FR", "2027-06-01", "2027-06-15", override: no_risks))
    moved = stay_in("FR", "2027-06-05", "2027-06-16")
    expect status_and_days(file.assistant.put(trip, moved)) == (409, [12])
    expect is_saved_over(file.assistant.put(trip, stay_in("FR", "2027-06-01", "2027-06-12")), 12)

    longer = stay_in("FR", "2027-06-01", "2027-06-13")
    expect status_and_days(file.assistant.put(trip, longer)) == (409, [13])
    expect status_and_days(file.assistant.put(trip, moved)) == (409, [12])

    within = file.assistant.put(trip, stay_in("FR", "2027-06-01", "2027-06-10"))
    expect within.status() == 200 and within.json_at("fits") == "true"
    expect file.trips().json_at("trips.0.overridden") == "false"
  })
}

test "a trip can be shortened after a later one was overridden" with scenarios {
  with_file([europe(10)], january_9, file => {
    june = "{file.path}/trips/{file.request("2027-06-01", "2027-06-08").text_at("id")}"
    july = file.overridden_trip(stay_in("FR", "2027-07-01", "2027-07-05", override: no_risks))
    moved = stay_in("FR", "2027-06-02", "2027-06-09")
    expect status_and_days(file.assistant.put(june, moved)) == (409, [13])

    shorter = file.assistant.put(june, stay_in("FR", "2027-06-02", "2027-06-08"))
    at_risk = shorter.text_at("trips_at_risk.0.trip")
    expect is_saved_over(shorter, 12) and july.ends_with(at_risk)
    expect file.trips().json_at("trips.0.overridden") == "false"
    expect status_and_days(file.assistant.put(june, moved)) == (409, [13])

    // An override that isn't needed marks the trip only if it names each trip at risk.
    for (named, is_marked) in [("another", false), (at_risk[..], true)] {
      body =
        stay_in("FR", "2027-06-02", "2027-06-08", override: Override { trips_at_risk: [named] })
      expect is_saved_over(file.adviser.put(june, body), 12)
      expect file.trips().json_at("trips.0.overridden") == "{is_marked}"
    }
  })
}
