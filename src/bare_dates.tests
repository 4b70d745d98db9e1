// Dates that are written with no time of day, through the server's routes.
import server/scenarios
import ./limits { Rule }
import ./samples { date, europe }
import ./scenes { january_9, status_and_days, trip_body, with_file }

// A trip to Britain that connects in France, with those two times just as they're written here.
fn connecting(lands: Str, leaves: Str, is_transit: Bool = true) -> Text {
  body = trip_body([
    "AE 2027-06-01T01:00 > FR 2027-06-01T06:01{if is_transit { " transit" } else { "" }}",
    "FR 2027-06-02T20:01 > GB 2027-06-02T23:00",
    "GB 2027-06-05T10:00 > AE 2027-06-05T23:00",
  ])
  body.replace("2027-06-01T06:01:00", lands).replace("2027-06-02T20:01:00", leaves)
}

test "a connection needs a time of day at both ends, to be booked, changed or checked"
    with scenarios {
  with_file([europe(10)], file => {
    trip = "{file.path}/trips/{file.request("2027-09-01", "2027-09-02").text_at("id")}"
    before = file.trips().body
    for (lands, leaves, field) in [
      ("2027-06-01T06:00", "2027-06-02", "legs[1].departure.time"),
      ("2027-06-02", "2027-06-02T20:00", "legs[0].arrival.time"),
      ("2027-06-02", "2027-06-02", "legs[0].arrival.time"),
    ] {
      body = connecting(lands, leaves)
      for reply in [
        file.assistant.post("{file.path}/trips", body),
        file.assistant.put(trip, body),
        file.assistant.post("{file.path}/checks", body),
      ] {
        expect reply.status() == 400 and reply.text_at("field") == field
      }
    }

    expect file.trips().body == before
  })
}

test "a written midnight is a time, and so is a bare date at an ordinary stop" with scenarios {
  cases: List<(Str, Bool, List<Int>)> = [
    ("2027-06-02T20:00", true, [2]),
    ("2027-06-02T00:00", true, []),
    ("2027-06-02", false, [2]),
  ]
  (leaves, is_transit, days) = each(cases)
  with_file([europe(10)], file => {
    booked =
      file.assistant.post("{file.path}/trips", connecting("2027-06-01T06:00", leaves, is_transit))
    expect status_and_days(booked) == (201, days)
  })
}

// A trip to Egypt, with its landing just as it's written here. The clocks there skip 00:00 on
// 2029-04-27.
fn to_egypt(lands: Str) -> Text {
  trip_body([
    "AE 2029-04-26T20:00 > EG 2029-04-27T06:01",
    "EG 2029-05-01T10:00 > AE 2029-05-01T15:00",
  ]).replace("2029-04-27T06:01:00", lands)
}

test "a bare date is its first instant if the clocks skip 00:00, unless they skip all of it"
    with scenarios {
  with_file([Rule { ..europe(10, counts: :whole_days), countries: ["EG"] }], january_9, file => {
    to_samoa = trip_body([
      "AE 2011-12-27T20:00 > WS 2011-12-31T06:01",
      "WS 2012-01-05T10:00 > AE 2012-01-06T15:00",
    ]).replace("2011-12-31T06:01:00", "2011-12-30")
    for body in [to_egypt("2029-04-27T00:00"), to_samoa] {
      refused = file.book(body)
      expect refused.status() == 400 and refused.text_at("field") == "legs[0].arrival.time"
    }

    booked = file.book(to_egypt("2029-04-27"))
    expect status_and_days(booked) == (201, [4])
    expect file.trips().text_at("trips.0.legs.0.arrival.time") == "2029-04-27T01:00:00"
  })
}
