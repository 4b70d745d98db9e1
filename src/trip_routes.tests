import time
import server/scenarios { Reply, kill, start }
import ./booking { Trip }
import ./drawn { Few, Limit, Tour, Tweak }
import ./limits { Purpose, Rule }
import ./model
import ./samples { chosen_dates, date, europe }
import ./scenes {
  File, body_of, is_left_to_adviser, is_over_quota, january_9, rule_body, status_and_days, stay_in,
  trip_body, with_file,
}
import ./trip_requests { Override }

test "past and planned travel are checked together" with scenarios {
  with_file([europe(10)], file => {
    expect file.request("2027-06-01", "2027-06-04").status() == 201
    expect file.request("2027-02-01", "2027-02-04").status() == 201
    refused = file.request("2027-04-01", "2027-04-03")
    expect status_and_days(refused) == (409, [11])
    expect refused.text_at("trips_at_risk.0.trip") == file.trips().text_at("trips.1.id")
    expect refused.text_at("trips_at_risk.0.window.through") == "2027-06-04"
    expect refused.int_at("stays.0.longest_stay_days") == 2
    expect refused.text_at("earliest_departure") == "2027-07-29"
    expect file.request("2027-04-01", "2027-04-02").status() == 201
  })
}

test "a check books nothing" with scenarios {
  with_file([europe(10)], file => {
    checked = file.assistant.post("{file.path}/checks", stay_in("FR", "2027-06-01", "2027-06-04"))
    expect checked.json_at("fits") == "true" and file.trips().int_at("trips.size") == 0
  })
}

test "only the adviser overrides a limit, by naming each trip at risk" with scenarios {
  with_file([europe(10)], file => {
    trips = "{file.path}/trips"
    later = file.request("2027-06-01", "2027-06-08").text_at("id")
    blind = stay_in("FR", "2027-04-01", "2027-04-03", override: Override { trips_at_risk: [] })
    knowing =
      stay_in("FR", "2027-04-01", "2027-04-03", override: Override { trips_at_risk: [later] })
    expect file.assistant.post(trips, knowing).status() == 403
    expect file.adviser.post(trips, blind).status() == 409
    expect file.adviser.post(trips, knowing).status() == 201
    expect file.trips().json_at("trips.0.overridden") == "true"
    expect file.trips().text_at("trips.1.over_limit.0.through") == "2027-06-08"

    overlapping = file.adviser.post(trips, knowing)
    expect overlapping.status() == 409 and overlapping.int_at("overlaps.size") == 1
  })
}

test "a refused change needs an override that names each trip at risk, every time" with scenarios {
  with_file([europe(10)], file => {
    trip = "{file.path}/trips/{file.request("2027-04-01", "2027-04-02").text_at("id")}"
    june = file.request("2027-06-01", "2027-06-06").text_at("id")
    july = file.request("2027-07-01", "2027-07-02").text_at("id")
    before = file.trips().body

    refused = file.adviser.put(trip, stay_in("FR", "2027-04-01", "2027-04-05"))
    expect refused.status() == 409 and refused.int_at("trips_at_risk.size") == 2
    for named in [[june, june], [july, "unknown"]] {
      partial =
        stay_in("FR", "2027-04-01", "2027-04-05", override: Override { trips_at_risk: named })
      expect file.adviser.put(trip, partial).status() == 409
    }

    knowing =
      stay_in("FR", "2027-04-01", "2027-04-05", override: Override { trips_at_risk: [july, june] })
    expect is_left_to_adviser(file.assistant.put(trip, knowing))
    expect file.trips().body == before

    expect status_and_days(file.adviser.put(trip, knowing)) == (200, [13])
    expect file.trips().json_at("trips.0.overridden") == "true"
    expect file.trips().text_at("trips.1.over_limit.0.through") == "2027-06-06"

    // What was accepted for one version of a trip doesn't cover the days that the next one adds.
    expect file.adviser.put(trip, stay_in("FR", "2027-04-03", "2027-04-06")).status() == 409
    expect file.adviser.put(trip, stay_in("FR", "2027-04-01", "2027-04-04")).status() == 200
    expect file.assistant.put(trip, stay_in("FR", "2027-04-01", "2027-04-02")).status() == 200
    expect file.trips().body == before
  })
}

test "an override doesn't cover a trip that was booked after the refusal" with scenarios {
  with_file([europe(10)], file => {
    june = file.request("2027-06-01", "2027-06-08").text_at("id")
    expect file.request("2027-04-01", "2027-04-03").int_at("trips_at_risk.size") == 1
    expect file.request("2027-07-01", "2027-07-01").status() == 201

    stale = stay_in("FR", "2027-04-01", "2027-04-03", override: Override { trips_at_risk: [june] })
    refused = file.adviser.post("{file.path}/trips", stale)
    expect refused.status() == 409 and refused.int_at("trips_at_risk.size") == 2
  })
}

test "an override doesn't make a trip's own date its earliest departure" with scenarios {
  with_file([europe(10)], file => {
    expect file.request("2027-06-01", "2027-06-08").status() == 201
    expect file.request("2027-07-01", "2027-07-05").text_at("earliest_departure") == "2027-11-26"

    overridden = stay_in("FR", "2027-07-01", "2027-07-05", override: Override { trips_at_risk: [] })
    booked = file.adviser.post("{file.path}/trips", overridden)
    expect booked.status() == 201 and booked.text_at("earliest_departure") == "2027-11-26"
  })
}

test "a new rule names the confirmed trips that break it" with scenarios {
  with_file([europe(10)], file => {
    id = file.request("2027-06-01", "2027-06-08").text_at("id")
    saved = file.adviser.post("{file.path}/rules", rule_body(europe(5)))
    expect saved.status() == 201 and saved.text_at("trips_at_risk.0.trip") == id
    expect file.trips().text_at("trips.0.over_limit.0.through") == "2027-06-06"
  })
}

test "a mistake in a trip is told by its field" with scenarios {
  with_file([europe(10)], file => {
    (trips, body) = ("{file.path}/trips", stay_in("FR", "2027-06-01", "2027-06-08"))
    foreign = file.assistant.post(trips, body.replace("Europe/Paris", "Asia/Tokyo"))
    expect foreign.status() == 400 and foreign.text_at("field") == "legs[0].arrival.zone"
    backward = file.assistant.post(trips, body.replace("06-08", "05-08"))
    expect backward.text_at("field") == "legs[1].departure.time"
    skipped = file.assistant.post(trips, body.replace("06-01T13:00", "03-28T02:30"))
    expect skipped.text_at("field") == "legs[0].arrival.time"
    vague = file.assistant.post(trips, body.replace(`"FR","zone":"Europe/Paris"`, `"US"`))
    expect vague.text_at("field") == "legs[0].arrival.zone"
  })
}

// A trip to Britain that connects in France, with those two times just as they're written here.
fn connecting(lands: Str, leaves: Str, is_transit: Bool = true) -> Text {
  body = trip_body([
    "AE 2027-06-01T01:00 > FR 2027-06-01T06:01{if is_transit { " transit" } else { "" }}",
    "FR 2027-06-02T20:01 > GB 2027-06-02T23:00",
    "GB 2027-06-05T10:00 > AE 2027-06-05T23:00",
  ])
  body.replace("2027-06-01T06:01:00", lands).replace("2027-06-02T20:01:00", leaves)
}

test "a connection needs a time of day at both ends, to be booked, changed or checked"
    with scenarios {
  with_file([europe(10)], file => {
    trip = "{file.path}/trips/{file.request("2027-09-01", "2027-09-02").text_at("id")}"
    before = file.trips().body
    for (lands, leaves, field) in [
      ("2027-06-01T06:00", "2027-06-02", "legs[1].departure.time"),
      ("2027-06-02", "2027-06-02T20:00", "legs[0].arrival.time"),
      ("2027-06-02", "2027-06-02", "legs[0].arrival.time"),
    ] {
      body = connecting(lands, leaves)
      for reply in [
        file.assistant.post("{file.path}/trips", body),
        file.assistant.put(trip, body),
        file.assistant.post("{file.path}/checks", body),
      ] {
        expect reply.status() == 400 and reply.text_at("field") == field
      }
    }

    expect file.trips().body == before
  })
}

test "a written midnight is a time, and so is a bare date at an ordinary stop" with scenarios {
  cases: List<(Str, Bool, List<Int>)> = [
    ("2027-06-02T20:00", true, [2]),
    ("2027-06-02T00:00", true, []),
    ("2027-06-02", false, [2]),
  ]
  (leaves, is_transit, days) = each(cases)
  with_file([europe(10)], file => {
    booked =
      file.assistant.post("{file.path}/trips", connecting("2027-06-01T06:00", leaves, is_transit))
    expect status_and_days(booked) == (201, days)
  })
}

// A trip to Egypt, with its landing just as it's written here. The clocks there skip 00:00 on
// 2029-04-27.
fn to_egypt(lands: Str) -> Text {
  trip_body([
    "AE 2029-04-26T20:00 > EG 2029-04-27T06:01",
    "EG 2029-05-01T10:00 > AE 2029-05-01T15:00",
  ]).replace("2029-04-27T06:01:00", lands)
}

test "a bare date is its first instant if the clocks skip 00:00, unless they skip all of it"
    with scenarios {
  with_file([Rule { ..europe(10, counts: :whole_days), countries: ["EG"] }], january_9, file => {
    to_samoa = trip_body([
      "AE 2011-12-27T20:00 > WS 2011-12-31T06:01",
      "WS 2012-01-05T10:00 > AE 2012-01-06T15:00",
    ]).replace("2011-12-31T06:01:00", "2011-12-30")
    for body in [to_egypt("2029-04-27T00:00"), to_samoa] {
      refused = file.book(body)
      expect refused.status() == 400 and refused.text_at("field") == "legs[0].arrival.time"
    }

    booked = file.book(to_egypt("2029-04-27"))
    expect status_and_days(booked) == (201, [4])
    expect file.trips().text_at("trips.0.legs.0.arrival.time") == "2029-04-27T01:00:00"
  })
}

test "a changed trip is checked in place of its old self, and a canceled one frees its days"
    with scenarios {
  with_file([europe(10)], file => {
    trip = "{file.path}/trips/{file.request("2027-06-01", "2027-06-08").text_at("id")}"
    expect file.assistant.put(trip, stay_in("FR", "2027-06-01", "2027-06-10")).status() == 200
    expect file.assistant.put(trip, stay_in("FR", "2027-06-01", "2027-06-11")).status() == 409
    expect file.request("2027-07-01", "2027-07-01").status() == 409
    expect file.assistant.delete(trip).status() == 204
    expect file.assistant.delete(trip).status() == 404
    expect file.request("2027-07-01", "2027-07-10").status() == 201
  })
}

test "only the adviser rewrites travel that has happened" with scenarios {
  with_file([europe(10)], file => {
    trip = "{file.path}/trips/{file.request("2027-02-27", "2027-03-03").text_at("id")}"
    expect file.assistant.put(trip, stay_in("FR", "2027-02-27", "2027-03-05")).status() == 200
    expect file.assistant.put(trip, stay_in("FR", "2027-02-28", "2027-03-05")).status() == 403
    expect file.assistant.delete(trip).status() == 403
    expect file.adviser.put(trip, stay_in("FR", "2027-02-28", "2027-03-05")).status() == 200
    expect file.adviser.delete(trip).status() == 204
  })
}

// Ann has been in France since November, and is booked to leave on January 20.
const flight_out = "AE 2026-11-01T02:00 > FR 2026-11-01T13:00"
const flight_home = "FR 2027-01-20T10:00 > AE 2027-01-20T23:00"
const early_flight_home = "FR 2026-11-02T10:00 > AE 2026-11-02T23:00"

// Runs a scene on January 9, with 90 days allowed in any 180, and one trip. The scene is given that
// trip's path.
fn with_trip(legs: [Str], scene: fn(File, Str)) {
  with_file([europe()], january_9, file => {
    id = file.assistant.post("{file.path}/trips", trip_body(legs)).text_at("id")
    scene(file, "{file.path}/trips/{id}")
  })
}

test "only the adviser records an early return after the event" with scenarios {
  with_trip([flight_out, flight_home], (file, trip) => {
    (before, early_return) = (file.trips().body, trip_body([flight_out, early_flight_home]))
    client = file.add_person("ann", "client").api
    spouse = file.add_person("sam", "spouse").api
    for person in [file.assistant, client, spouse] {
      expect is_left_to_adviser(person.put(trip, early_return))
      expect file.trips().body == before
    }

    expect status_and_days(file.request("2027-02-01", "2027-03-15")) == (409, [124])
    expect status_and_days(file.adviser.put(trip, early_return)) == (200, [2])
  })
}

test "an assistant can't put a side trip into a stay that was spent" with scenarios {
  with_trip([flight_out, flight_home], (file, trip) => {
    by_way_of_britain = trip_body([
      flight_out,
      "FR 2026-11-02T10:00 > GB 2026-11-02T11:00",
      "GB 2027-01-18T10:00 > FR 2027-01-18T13:00",
      flight_home,
    ])
    expect is_left_to_adviser(file.assistant.put(trip, by_way_of_britain))
  })
}

test "an assistant can bring a departure forward to the next minute, but not to now"
    with scenarios {
  with_trip([flight_out, flight_home], (file, trip) => {
    now = trip_body([flight_out, "FR 2027-01-09T13:00 > AE 2027-01-09T23:00"])
    next_minute = trip_body([flight_out, "FR 2027-01-09T13:01 > AE 2027-01-09T23:00"])
    expect is_left_to_adviser(file.assistant.put(trip, now))
    expect status_and_days(file.assistant.put(trip, next_minute)) == (200, [70])
  })
}

test "an assistant can lengthen a trip that has begun, up to the limit" with scenarios {
  with_trip([flight_out, flight_home], (file, trip) => {
    longest = trip_body([flight_out, "FR 2027-01-29T10:00 > AE 2027-01-29T23:00"])
    too_long = trip_body([flight_out, "FR 2027-01-30T10:00 > AE 2027-01-30T23:00"])
    expect status_and_days(file.assistant.put(trip, longest)) == (200, [90])
    expect status_and_days(file.assistant.put(trip, too_long)) == (409, [91])
  })
}

test "an assistant can delay a flight that's in the air, but not say that it has landed"
    with scenarios {
  back = "FR 2027-01-14T10:00 > AE 2027-01-14T23:00"
  with_trip(["AE 2027-01-09T14:00 > FR 2027-01-09T18:00", back], (file, trip) => {
    landed = trip_body(["AE 2027-01-09T14:00 > FR 2027-01-09T12:30", back])
    delayed = trip_body(["AE 2027-01-09T14:00 > FR 2027-01-09T19:00", back])
    expect is_left_to_adviser(file.assistant.put(trip, landed))
    expect status_and_days(file.assistant.put(trip, delayed)) == (200, [6])
  })
}

test "an assistant records more past travel as a new trip, and not on the end of one"
    with scenarios {
  out = "AE 2026-10-01T02:00 > FR 2026-10-01T13:00"
  back = "FR 2026-10-05T10:00 > AE 2026-10-05T23:00"
  out_again = "AE 2026-10-11T02:00 > FR 2026-10-11T13:00"
  back_again = "FR 2026-10-13T10:00 > AE 2026-10-13T23:00"
  with_trip([out, back], (file, trip) => {
    joined = trip_body([out, back, out_again, back_again])
    separate = trip_body([out_again, back_again])
    expect is_left_to_adviser(file.assistant.put(trip, joined))
    expect status_and_days(file.assistant.post("{file.path}/trips", separate)) == (201, [8])
  })
}

test "an assistant can move a trip that hasn't begun into the past" with scenarios {
  legs = ["AE 2027-05-01T02:00 > FR 2027-05-01T13:00", "FR 2027-05-20T10:00 > AE 2027-05-20T23:00"]
  with_trip(legs, (file, trip) => {
    moved = file.assistant.put(trip, stay_in("FR", "2026-05-01", "2026-05-20"))
    expect status_and_days(moved) == (200, [20])
  })
}

test "a change to the past is left to the adviser even if it wouldn't fit" with scenarios {
  with_trip([flight_out, flight_home], (file, trip) => {
    overstay = trip_body([
      flight_out,
      "FR 2026-11-02T10:00 > IT 2026-11-02T12:00",
      "IT 2027-01-30T10:00 > AE 2027-01-30T23:00",
    ])
    expect is_left_to_adviser(file.assistant.put(trip, overstay))
    expect status_and_days(file.adviser.put(trip, overstay)) == (409, [91])
  })
}

test "an assistant can change a begun trip's purpose, but not call its stay a connection"
    with scenarios {
  with_trip([flight_out, flight_home], (file, trip) => {
    expect file.assistant.put(trip, trip_body([flight_out, flight_home], :family)).status() == 200
    expect file.trips().text_at("trips.0.purpose") == "family"

    as_connection = trip_body(["{flight_out} transit", flight_home])
    expect is_left_to_adviser(file.assistant.put(trip, as_connection))
  })
}

const no_risks = Override { trips_at_risk: [] }

// Has the adviser book a trip that's over a limit, and returns its path.
fn File.overridden_trip(self, body: Str) -> Text {
  booked = @adviser.post("{@path}/trips", body)
  expect booked.status() == 201 and booked.json_at("fits") == "false"
  "{@path}/trips/{booked.text_at("id")}"
}

// Ann spent 15 days in France, and is now in Britain. `rest` is how she gets home.
fn overstay(rest: [Str], purpose: Purpose = :work, override: Override? = none) -> Text {
  so_far: List<Str> = [
    "AE 2026-12-20T02:00 > FR 2026-12-20T13:00",
    "FR 2027-01-03T10:00 > GB 2027-01-03T11:00",
  ]
  trip_body(so_far + rest, purpose, override)
}

fn from_britain(date: Str) -> Text { "GB {date}T10:00 > AE {date}T23:00" }

// Runs a scene in which 10 days were allowed, and Ann is booked to fly home on January 20.
fn with_overstay(scene: fn(File, Str)) {
  with_file([europe(10)], january_9, file => {
    scene(file, file.overridden_trip(overstay([from_britain("2027-01-20")], override: no_risks)))
  })
}

// The change was saved, though the trip touches a window that's over, with this many days.
fn is_saved_over(reply: Reply, days: Int) -> Bool {
  status_and_days(reply) == (200, [days]) and reply.json_at("fits") == "false"
}

test "an assistant can bring a client home sooner after an overstay" with scenarios {
  with_overstay((file, trip) => {
    over_limit = file.trips().json_at("trips.0.over_limit")
    expect is_saved_over(file.assistant.put(trip, overstay([from_britain("2027-01-12")])), 15)

    listed = file.trips()
    expect listed.text_at("trips.0.legs.2.departure.time") == "2027-01-12T10:00:00"
    expect listed.json_at("trips.0.overridden") == "true"
    expect listed.json_at("trips.0.over_limit") == over_limit
  })
}

test "an assistant can change the purpose of a trip that's over a limit" with scenarios {
  with_overstay((file, trip) => {
    for_family = overstay([from_britain("2027-01-20")], :family)
    expect is_saved_over(file.assistant.put(trip, for_family), 15)
    expect file.trips().text_at("trips.0.purpose") == "family"
  })
}

fn home_through_france(date: Str) -> Text {
  overstay(["GB {date}T08:00 > FR {date}T10:00", "FR {date}T14:00 > AE {date}T23:00"])
}

test "a day can be added to an overstay once each window that holds it has room" with scenarios {
  with_overstay((file, trip) => {
    expect file.assistant.put(trip, home_through_france("2027-06-22")).status() == 409
    expect is_saved_over(file.assistant.put(trip, home_through_france("2027-06-23")), 15)
  })
}

test "a trip that's over one limit is still held to the others" with scenarios {
  with_overstay((file, trip) => {
    _ = file.add_rule(Rule { ..europe(20), name: "Britain", countries: ["GB"] })
    for (date, status, days) in [("2027-01-23", 409, 21), ("2027-01-22", 200, 20)] {
      reply = file.assistant.put(trip, overstay([from_britain(date)]))
      expect status_and_days(reply) == (status, [15, days])
    }
  })
}

test "a change that adds no day still can't overlap another trip" with scenarios {
  with_overstay((file, trip) => {
    to_japan = trip_body([
      "AE 2027-01-21T02:00 > JP 2027-01-21T17:00",
      "JP 2027-01-25T10:00 > AE 2027-01-25T23:00",
    ])
    japan = file.assistant.post("{file.path}/trips", to_japan).text_at("id")
    refused = file.assistant.put(trip, overstay([from_britain("2027-01-22")]))
    expect refused.status() == 409 and refused.json_at("overlaps") == json.encode([japan])
  })
}

test "an overridden trip can be shortened, but not moved or lengthened again" with scenarios {
  with_file([europe(10)], january_9, file => {
    trip = file.overridden_trip(stay_in("FR", "2027-06-01", "2027-06-15", override: no_risks))
    moved = stay_in("FR", "2027-06-05", "2027-06-16")
    expect status_and_days(file.assistant.put(trip, moved)) == (409, [12])
    expect is_saved_over(file.assistant.put(trip, stay_in("FR", "2027-06-01", "2027-06-12")), 12)

    longer = stay_in("FR", "2027-06-01", "2027-06-13")
    expect status_and_days(file.assistant.put(trip, longer)) == (409, [13])
    expect status_and_days(file.assistant.put(trip, moved)) == (409, [12])

    within = file.assistant.put(trip, stay_in("FR", "2027-06-01", "2027-06-10"))
    expect within.status() == 200 and within.json_at("fits") == "true"
    expect file.trips().json_at("trips.0.overridden") == "false"
  })
}

test "a trip can be shortened after a later one was overridden" with scenarios {
  with_file([europe(10)], january_9, file => {
    june = "{file.path}/trips/{file.request("2027-06-01", "2027-06-08").text_at("id")}"
    july = file.overridden_trip(stay_in("FR", "2027-07-01", "2027-07-05", override: no_risks))
    moved = stay_in("FR", "2027-06-02", "2027-06-09")
    expect status_and_days(file.assistant.put(june, moved)) == (409, [13])

    shorter = file.assistant.put(june, stay_in("FR", "2027-06-02", "2027-06-08"))
    at_risk = shorter.text_at("trips_at_risk.0.trip")
    expect is_saved_over(shorter, 12) and july.ends_with(at_risk)
    expect file.trips().json_at("trips.0.overridden") == "false"
    expect status_and_days(file.assistant.put(june, moved)) == (409, [13])

    // An override that isn't needed marks the trip only if it names each trip at risk.
    for (named, is_marked) in [("another", false), (at_risk[..], true)] {
      body =
        stay_in("FR", "2027-06-02", "2027-06-08", override: Override { trips_at_risk: [named] })
      expect is_saved_over(file.adviser.put(june, body), 12)
      expect file.trips().json_at("trips.0.overridden") == "{is_marked}"
    }
  })
}

// The earliest return that's told when a trip to France can't be changed to these dates.
fn File.return_after_refusal(self, saved: (Str, Str), asked: (Str, Str)) -> Text {
  trip = "{@path}/trips/{@request(saved.0, saved.1).text_at("id")}"
  refused = @assistant.put(trip, stay_in("FR", asked.0, asked.1))
  expect refused.status() == 409
  refused.text_at("stays.0.earliest_return")
}

test "if a trip that has begun can't be changed, the earliest return comes after it"
    with scenarios {
  (leaves, returns) = each(("2027-01-14", "2027-07-04"), ("2027-01-12", "2027-01-13"))
  with_file([europe(10)], january_9, file => {
    expect file.return_after_refusal(("2027-01-05", leaves), ("2027-01-05", "2027-01-15"))
      == returns
  })
}

test "if a trip that hasn't begun can't be changed, the earliest return is in place of it"
    with scenarios {
  with_file([europe(10)], january_9, file => {
    expect file.return_after_refusal(("2027-06-01", "2027-06-10"), ("2027-03-01", "2027-03-12"))
      == "2027-03-01"
  })
}

test "a trip that has begun isn't told to leave on another date" with scenarios {
  with_file([europe(10)], january_9, file => {
    trip = "{file.path}/trips/{file.book(stay_in("FR", "2027-01-05", "2027-01-10")).text_at("id")}"
    next = file.book(stay_in("GB", "2027-01-12", "2027-01-13")).text_at("id")
    for person in [file.assistant, file.adviser] {
      refused = person.put(trip, stay_in("FR", "2027-01-05", "2027-01-13"))
      expect refused.status() == 409 and refused.json_at("overlaps") == json.encode([next])
      expect refused.text_at("stays.0.earliest_return") == "2027-01-11"
      expect refused.json_at("earliest_departure") == "null"
    }

    changed = file.assistant.put(trip, stay_in("FR", "2027-01-05", "2027-01-11"))
    expect changed.status() == 200 and changed.text_at("earliest_departure") == "2027-01-05"
  })
}

test "a begun trip that's saved over a limit has no earliest departure" with scenarios {
  with_file([europe(10)], january_9, file => {
    expect file.book(stay_in("FR", "2026-12-20", "2026-12-25")).status() == 201
    trip = file.overridden_trip(stay_in("FR", "2027-01-05", "2027-01-14", override: no_risks))
    changed = file.assistant.put(trip, stay_in("FR", "2027-01-05", "2027-01-12"))
    expect is_saved_over(changed, 14) and changed.json_at("earliest_departure") == "null"
  })
}

test "a trip that hasn't begun is told when it could leave, if it can't be changed" with scenarios {
  with_file([europe(10)], january_9, file => {
    trip = "{file.path}/trips/{file.book(stay_in("FR", "2027-06-01", "2027-06-06")).text_at("id")}"
    expect file.book(stay_in("GB", "2027-06-08", "2027-06-09")).status() == 201
    refused = file.assistant.put(trip, stay_in("FR", "2027-06-01", "2027-06-09"))
    expect refused.status() == 409 and refused.text_at("earliest_departure") == "2027-06-10"
  })
}

test "a rule doesn't limit the days outside its chosen dates" with scenarios {
  june = Rule { ..europe(10, chosen_dates("2029-06-01", "2029-06-30")), countries: ["FR"] }
  (leaves, status, days, leave_by) =
    each(("2029-06-21", 201, 10, "2099-12-31"), ("2029-06-20", 409, 11, "2029-06-29"))
  with_file([june], january_9, file => {
    body = trip_body([
      "AE {leaves}T02:00 > FR {leaves}T13:00",
      "FR 2029-07-20T10:00 > AE 2029-07-20T23:00",
    ])
    reply = file.assistant.post("{file.path}/trips", body)
    expect status_and_days(reply) == (status, [days])
    expect reply.text_at("stays.0.leave_by") == leave_by
  })
}

test "a trip that's over a limit can be lengthened outside the chosen dates" with scenarios {
  with_file([europe(10, chosen_dates("2029-06-01", "2029-06-30"))], january_9, file => {
    trip = file.overridden_trip(stay_in("FR", "2029-06-15", "2029-06-30", override: no_risks))
    expect is_saved_over(file.assistant.put(trip, stay_in("FR", "2029-06-15", "2029-08-01")), 16)
    expect file.assistant.put(trip, stay_in("FR", "2029-06-14", "2029-08-01")).status() == 409
  })
}

// A day in France with a flight every 10 minutes. Each `number` has its own date.
fn trip_with(legs: Int, number: Int) -> Text {
  date = time.Date.from_day_number(21_000 + number)
  trip_body(
    List
      .filled_by(legs, at => {
        clock = "{date}T{10 + at / 6}:{at % 6}"
        from = if at == 0 { "AE {date}T04:00" } else { "FR {clock}0" }
        to = if at == legs - 1 { "AE {date}T23:00" } else { "FR {clock}5" }
        "{from} > {to}"
      })
      .map(text => text[..])
  )
}

test "a file has at most 5,000 legs, and a changed trip's old ones don't count" with scenarios {
  set_time_limit(120s)
  with_file([], file => {
    trips = "{file.path}/trips"
    ids = List.filled_by(100, at => file.assistant.post(trips, trip_with(50, at)).text_at("id"))
    first = "{trips}/{ids[0]}"
    expect is_over_quota(file.assistant.post(trips, trip_with(2, 100)))
    expect file.assistant.put(first, trip_with(48, 0)).status() == 200

    expect is_over_quota(file.assistant.post(trips, trip_with(3, 100)))
    expect file.assistant.post(trips, trip_with(2, 100)).status() == 201
    expect is_over_quota(file.assistant.put(first, trip_with(49, 0)))
  })
}

// Who asks for a trip. An override names every trip at risk, or all but the first of them.
type Asker = assistant | adviser | full_override | partial_override
type Change = replace(Tour) | tweak(Tweak)
type Action = book(Tour, Asker) | change(Few, Change, Asker) | cancel(Few) | crash
type Actions = List<Action> where it.size <= 10
data Confirmed { id: Text, tour: Tour, trip: Trip, is_overridden: Bool }

// Asks for a trip, as a new one or in place of `changed`, and checks the decision against the plain
// model. Returns the trip if it was saved.
fn ask(
  file: File,
  rules: [Rule],
  confirmed: [Confirmed],
  changed: Confirmed?,
  tour: Tour,
  asker: Asker,
) -> Confirmed? {
  (wanted, now) = (tour.trip(), Clock.now())
  others = confirmed.filter(each => changed?.id != each.id)
  trips = others.map(each => copy each.trip)
  overlaps = others
    .filter(each => model.overlap(each.trip.itinerary, wanted.itinerary))
    .map(each => copy each.id)
  at_risk = others
    .filter(each => model.is_at_risk(rules, trips, wanted, each.trip))
    .map(each => copy each.id)
  fits = overlaps.is_empty() and not model.breaks_a_limit(rules, trips, wanted)

  override: Override? = match asker {
    :assistant | :adviser => none
    :full_override => Override { trips_at_risk: at_risk }
    :partial_override => Override { trips_at_risk: at_risk.filter(id => id != at_risk[0]) }
  }

  (person, body) = (
    if asker is :assistant { file.assistant } else { file.adviser },
    body_of(wanted.itinerary, wanted.purpose, override),
  )
  reply = if changed is some(was) {
    person.put("{file.path}/trips/{was.id}", body)
  } else {
    person.post("{file.path}/trips", body)
  }

  begun = if changed is some(was) and was.trip.itinerary.start().at <= now {
    some(copy was.trip)
  } else {
    none
  }

  if asker is :assistant
      and begun is some(trip)
      and (model.past_of(trip.itinerary, now) != model.past_of(wanted.itinerary, now)
        or model.frees_a_day(rules, trip, wanted.purpose)) {
    expect is_left_to_adviser(reply)
    return none
  }

  is_accepted = override?.trips_at_risk == at_risk
  is_no_worse =
    changed is some(was) and not model.adds_a_day_too_many(rules, trips, was.trip, wanted)
  is_saved = fits or (overlaps.is_empty() and (is_accepted or is_no_worse))
  expect reply.status() == if not is_saved { 409 } else if changed is none { 201 } else { 200 }
  expect reply.json_at("fits") == "{fits}" and reply.json_at("overlaps") == json.encode(overlaps)
  named = List.filled_by(
    reply.int_at("trips_at_risk.size"),
    at => reply.text_at("trips_at_risk.{at}.trip"),
  )
  expect Set.of(named) == Set.of(at_risk)
  if fits or begun is not none {
    expect reply.json_at("earliest_departure")
      == date_json(if fits { model.day_of(wanted.itinerary.start()) } else { none })
  }

  for stop in 0..wanted.itinerary.legs.size - 1 {
    arrival = wanted.itinerary.legs[stop].arrival
    (arrives, length) = (model.day_of(arrival), reply.int_at("stays.{stop}.longest_stay_days"))
    expect reply.json_at("stays.{stop}.leave_by")
      == date_json(if length > 0 { arrives + length - 1 } else { none })
    if length > 0 {
      expect model.may_stay(rules, trips, wanted, stop, arrives + min(length, 100) - 1)
    }

    if model.last_free_day(trips, arrival) is some(free) and arrives + length <= free {
      expect not model.may_stay(rules, trips, wanted, stop, arrives + length)
    }

    (taken, from) = if is_saved {
      (trips + [copy wanted], arrives)
    } else if begun is some(trip) {
      (trips + [copy trip], model.day_after(trip.itinerary))
    } else {
      (trips, arrives)
    }

    expect reply.json_at("stays.{stop}.earliest_return")
      == date_json(model.first_free_day(rules, taken, wanted.purpose, arrival.country, from))
  }

  if not is_saved { return none }

  is_overridden = not fits and (is_accepted or changed?.is_overridden == true)
  Confirmed { id: reply.text_at("id"), tour, trip: wanted, is_overridden }
}

fn date_json(day: Int?) -> Text {
  if day is some(known) { json.encode(time.Date.from_day_number(known)) } else { "null" }
}

test "the server books, refuses and advises as the plain model does" (
  limits: [Limit; 2],
  actions: Actions,
) with scenarios {
  set_time_limit(120s)
  compare_with_model(limits, actions)
}

test "small changes to trips that are over a limit go as the plain model says" (
  limits: [Limit; 2],
  tours: [Tour; 3],
  tweaks: [(Few, Tweak, Asker); 4],
) with scenarios {
  set_time_limit(120s)
  bookings = tours.map(tour => Action.book(tour, :full_override))
  changes = tweaks.map(((number, tweak, asker)) => Action.change(number, :tweak(tweak), asker))
  compare_with_model([limits[0].tightened(), limits[1]], bookings + changes)
}

test "corrected purposes go as the plain model says, under a rule for each" (
  limits: [Limit; 2],
  tours: [Tour; 3],
  corrections: [(Few, Asker); 4],
) with scenarios {
  set_time_limit(120s)
  bookings = tours.map(tour => Action.book(tour, :full_override))
  changes = corrections.map(((at, asker)) => Action.change(at, :tweak(:other_purpose), asker))
  for_work = Limit { ..limits[0].tightened(), is_minimum: false, purpose: :work }
  for_family = Limit { ..limits[1], is_minimum: false, purpose: :family }
  compare_with_model([for_work, for_family], bookings + changes)
}

test "changes to a trip that has begun go as the plain model says" (
  limit: Limit,
  tour: Tour,
  days_gone: Few,
  changes: [(Change, Asker); 4],
) with scenarios {
  set_time_limit(120s)
  actions = [Action.book(tour, :full_override)]
    + changes.map(((change, asker)) => Action.change(0, change, asker))
  compare_with_model([limit.tightened()], actions, tour.itinerary().start().at + 24h * days_gone)
}

test "corrected purposes of a trip that has begun go as the plain model says" (
  limit: Limit,
  tour: Tour,
  days_gone: Few,
  askers: [Asker; 3],
) with scenarios {
  set_time_limit(120s)
  actions = [Action.book(tour, :full_override)]
    + askers.map(asker => Action.change(0, :tweak(:other_purpose), asker))
  for_its_purpose = Limit { ..limit, is_minimum: false, purpose: tour.purpose }
  compare_with_model([for_its_purpose], actions, tour.itinerary().start().at + 24h * days_gone)
}

// Unless it's given a `today`, the scene is over before any drawn trip begins.
fn compare_with_model(limits: [Limit], actions: [Action], today: Moment? = none) {
  rules = limits.map(limit => limit.rule())
  with_file(rules, today, file => {
    var confirmed = List<Confirmed>()
    for action in actions {
      match action {
        :book(tour, asker) => {
          if ask(file, rules, confirmed, none, tour, asker) is some(saved) { confirmed.push(saved) }
        }
        :change(number, change, asker) => if not confirmed.is_empty() {
          at = number % confirmed.size
          tour = match change {
            :replace(another) => copy another
            :tweak(tweak) => confirmed[at].tour.tweaked(tweak)
          }

          if ask(file, rules, confirmed, confirmed[at], tour, asker) is some(saved) {
            expect saved.id == confirmed[at].id
            confirmed[at] = saved
          }
        }
        :cancel(number) => if not confirmed.is_empty() {
          canceled = confirmed.remove(number % confirmed.size)
          expect file.assistant.delete("{file.path}/trips/{canceled.id}").status() == 204
        }
        :crash => {
          kill()
          start([])
        }
      }

      listed = file.trips()
      expect listed.int_at("trips.size") == confirmed.size
      for at, each in confirmed.sorted_by(other => other.trip.itinerary.start().at) {
        expect listed.text_at("trips.{at}.id") == each.id
        expect listed.json_at("trips.{at}.overridden") == "{each.is_overridden}"
        expect listed.text_at("trips.{at}.purpose") == each.trip.purpose.name
        expect body_of(each.trip.itinerary).contains(listed.json_at("trips.{at}.legs"))
      }
    }

    trips = confirmed.map(each => copy each.trip)
    for trip in trips {
      check_count(file, rules, trips, model.day_of(trip.itinerary.end()))
    }
  })
}

// The days that are shown are those that the plain model checked each booking against.
fn check_count(file: File, rules: [Rule], trips: [Trip], on: Int) {
  reply = file.assistant.get("{file.path}/days?on={time.Date.from_day_number(on)}")
  shown = rules.filter(rule => model.is_in_window(rule.period, on, on))
  expect reply.int_at("rules.size") == shown.size
  for at, rule in shown {
    dates = List.filled_by(reply.int_at("rules.{at}.runs.size"), run => {
      from = date(reply.text_at("rules.{at}.runs.{run}.from"))
      from.through(date(reply.text_at("rules.{at}.runs.{run}.through")))
    })

    counted = Set.of(model.booked_days(rule, trips)).keys().sorted()
    expect dates.flat_map(run => run.map(day => Int(day.day_number())))
      == counted.filter(day => model.is_in_window(rule.period, day, on))
  }
}
