// Steps that the tests of the routes share.
import json
import time
import server/scenarios { Reply, TestClient, anonymous, as_user, move_clock }
import ./itineraries { Itinerary }
import ./limits { Purpose, Rule }
import ./main
import ./rule_requests { RuleJson }
import ./samples { date, itinerary, round_trip, trip_of }
import ./trip_replies { trip_reply }
import ./trip_requests { Override, TripRequest }

pub fn is_left_to_adviser(reply: Reply) -> Bool {
  reply.status() == 403 and reply.text_at("error") == "adviser_only"
}

// One field of each of a decision's fullest windows.
pub fn in_fullest_windows(reply: Reply, field: Str) -> List<Int> {
  List.filled_by(reply.int_at("fullest_windows.size"), at => {
    reply.int_at("fullest_windows.{at}.{field}")
  })
}

// A decision's status, and the days in each of its fullest windows.
pub fn status_and_days(reply: Reply) -> (Int, List<Int>) {
  (reply.status(), in_fullest_windows(reply, "days"))
}

pub data Person { id: Text, api: TestClient }

pub fn sign_up(name: Str) -> Person {
  reply = anonymous().post("/join", "name={name}&password={name}+password", :form)
  Person { id: reply.text_at("id"), api: as_user(name).with_login(reply) }
}

// A client's file, and two of the people on it.
pub data File {
  path: Text,
  adviser: TestClient,
  adviser_id: Text,
  assistant: TestClient,
  assistant_id: Text,
}

// Opens a file for a client of that name, with a new adviser and a new assistant.
pub fn open_file(name: Str = "ann") -> File {
  (adviser, assistant) = (sign_up("{name}adviser"), sign_up("{name}assistant"))
  id = adviser.api.post("/clients", json.object().put("name", name).put("home", "AE").finish())
    .text_at("id")
  expect adviser.api.put("/clients/{id}/people/{assistant.id}", `{"role":"assistant"}`).status()
    == 200
  File {
    path: "/clients/{id}",
    adviser: adviser.api,
    adviser_id: adviser.id,
    assistant: assistant.api,
    assistant_id: assistant.id,
  }
}

pub fn moment(text: Str) -> Moment { time.parse(text) else panic("not a time") }

// It's 13:00 in Paris.
pub const january_9 = moment("2027-01-09T12:00:00Z")

// Starts the server, and runs a scene on Ann's file, which has these rules. Unless `now` is given,
// the scene begins on 2027-03-01.
pub fn with_file(rules: [Rule], now: Moment? = none, scene: fn(File)) {
  scenarios.run(main.main, () => {
    if now is some(start) { move_clock(start - Clock.now()) }
    file = open_file()
    for rule in rules { _ = file.add_rule(rule) }
    scene(file)
  })
}

pub fn File.add_person(self, name: Str, role: Str) -> Person {
  person = sign_up(name)
  expect @adviser.put("{@path}/people/{person.id}", json.object().put("role", role).finish())
      .status()
    == 200
  person
}

pub fn rule_body(rule: Rule) -> Text { json.encode(RuleJson.of(rule)) }

// Returns the new rule's path.
pub fn File.add_rule(self, rule: Rule) -> Text {
  "{@path}/rules/{@adviser.post("{@path}/rules", rule_body(rule)).text_at("id")}"
}

// The body of a request for a trip, whose legs are written as in samples.tests.
pub fn trip_body(legs: [Str], purpose: Purpose = :work, override: Override? = none) -> Text {
  wanted = itinerary(legs) catch _ { panic("not a valid trip") }
  body_of(wanted, purpose, override)
}

pub fn body_of(wanted: Itinerary, purpose: Purpose = :work, override: Override? = none) -> Text {
  json.encode(TripRequest { purpose, legs: trip_reply("", trip_of(wanted), []).legs, override })
}

// The body of a request for a stay in a country that has one time zone.
pub fn stay_in(
  country: Str,
  first: Str,
  last: Str,
  purpose: Purpose = :work,
  override: Override? = none,
) -> Text {
  wanted = round_trip(country, first, last) catch _ { panic("not a valid trip") }
  body_of(wanted, purpose, override)
}

// The body of a request for a stay in New York. Both flights are overnight, unless the one home is
// `by_day`.
pub fn to_america(first: Str, last: Str, by_day: Bool = false, override: Override? = none) -> Text {
  day_before = date(first).plus_days(-1) else panic("not a date")
  day_after = date(last).plus_days(1) else panic("not a date")
  (leaves, lands) = if by_day { ("01:00", "{last}T22:00") } else { ("22:00", "{day_after}T19:00") }
  trip_body(
    [
      "AE {day_before}T23:00 > US {first}T06:00 America/New_York",
      "US {last}T{leaves} America/New_York > AE {lands}",
    ],
    override: override,
  )
}

// The assistant asks for a trip.
pub fn File.book(self, body: Str) -> Reply { @assistant.post("{@path}/trips", body) }

// The assistant asks for a trip to France.
pub fn File.request(self, first: Str, last: Str) -> Reply { @book(stay_in("FR", first, last)) }

pub fn File.trips(self) -> Reply { @assistant.get("{@path}/trips") }

pub const no_risks = Override { trips_at_risk: [] }

// Has the adviser book a trip that's over a limit, and returns its path.
pub fn File.overridden_trip(self, body: Str) -> Text {
  booked = @adviser.post("{@path}/trips", body)
  expect booked.status() == 201 and booked.json_at("fits") == "false"
  "{@path}/trips/{booked.text_at("id")}"
}

// The change was saved, though the trip touches a window that's over, with this many days.
pub fn is_saved_over(reply: Reply, days: Int) -> Bool {
  status_and_days(reply) == (200, [days]) and reply.json_at("fits") == "false"
}
