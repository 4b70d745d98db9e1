// The earliest return and departure that a request is told, through the server's routes.
import json
import server/scenarios
import ./samples { date, europe, in_france }
import ./scenes { File, is_saved_over, january_9, no_risks, status_and_days, stay_in, with_file }

// The earliest return that's told when a trip to France can't be changed to these dates.
fn File.return_after_refusal(self, saved: (Str, Str), asked: (Str, Str)) -> Text {
  trip = "{@path}/trips/{@request(saved.0, saved.1).text_at("id")}"
  refused = @assistant.put(trip, stay_in("FR", asked.0, asked.1))
  expect refused.status() == 409
  refused.text_at("stays.0.earliest_return")
}

test "if a trip that has begun can't be changed, the earliest return comes after it"
    with scenarios {
  (leaves, returns) = each(("2027-01-14", "2027-07-04"), ("2027-01-12", "2027-01-13"))
  with_file([europe(10)], january_9, file => {
    expect file.return_after_refusal(("2027-01-05", leaves), ("2027-01-05", "2027-01-15"))
      == returns
  })
}

test "if a trip that hasn't begun can't be changed, the earliest return is in place of it"
    with scenarios {
  with_file([europe(10)], january_9, file => {
    expect file.return_after_refusal(("2027-06-01", "2027-06-10"), ("2027-03-01", "2027-03-12"))
      == "2027-03-01"
  })
}

test "a trip that has begun isn't told to leave on another date" with scenarios {
  with_file([europe(10)], january_9, file => {
    trip = "{file.path}/trips/{file.book(stay_in("FR", "2027-01-05", "2027-01-10")).text_at("id")}"
    next = file.book(stay_in("GB", "2027-01-12", "2027-01-13")).text_at("id")
    for person in [file.assistant, file.adviser] {
      refused = person.put(trip, stay_in("FR", "2027-01-05", "2027-01-13"))
      expect refused.status() == 409 and refused.json_at("overlaps") == json.encode([next])
      expect refused.text_at("stays.0.earliest_return") == "2027-01-11"
      expect refused.json_at("earliest_departure") == "null"
    }

    changed = file.assistant.put(trip, stay_in("FR", "2027-01-05", "2027-01-11"))
    expect changed.status() == 200 and changed.text_at("earliest_departure") == "2027-01-05"
  })
}

test "a begun trip that's saved over a limit has no earliest departure" with scenarios {
  with_file([europe(10)], january_9, file => {
    expect file.book(stay_in("FR", "2026-12-20", "2026-12-25")).status() == 201
    trip = file.overridden_trip(stay_in("FR", "2027-01-05", "2027-01-14", override: no_risks))
    changed = file.assistant.put(trip, stay_in("FR", "2027-01-05", "2027-01-12"))
    expect is_saved_over(changed, 14) and changed.json_at("earliest_departure") == "null"
  })
}

test "a trip that hasn't begun is told when it could leave, if it can't be changed" with scenarios {
  with_file([europe(10)], january_9, file => {
    trip = "{file.path}/trips/{file.book(stay_in("FR", "2027-06-01", "2027-06-06")).text_at("id")}"
    expect file.book(stay_in("GB", "2027-06-08", "2027-06-09")).status() == 201
    refused = file.assistant.put(trip, stay_in("FR", "2027-06-01", "2027-06-09"))
    expect refused.status() == 409 and refused.text_at("earliest_departure") == "2027-06-10"
  })
}

test "an earliest return can be before today" with scenarios {
  with_file([in_france(10)], january_9, file => {
    booked = file.request("2026-03-01", "2026-03-10")
    expect booked.status() == 201 and booked.text_at("stays.0.earliest_return") == "2026-08-28"
  })
}

test "under a limit of no midnights there's no earliest return, though a day trip fits"
    with scenarios {
  with_file([in_france(0, counts: :midnights)], january_9, file => {
    booked = file.request("2029-06-01", "2029-06-01")
    expect status_and_days(booked) == (201, [])
    expect booked.json_at("stays.0.earliest_return") == "null"
  })
}
