// On the built server and a large file, the search for an earliest departure costs no booking.
import exec
import json { Json }
import time { Date }
import web
import ./served {
  Leg, MonthAndDay, Override, Period, Place, Rule, Saved, Trip, add_assistant, add_rules, at_most,
  join, replace_rules, start,
}

data Window { days: Int }

data Decision is Json {
  id: Text?,
  fits: Bool,
  fullest_windows: List<Window>,
  earliest_departure: Text?,
}

// Reads "FR 2027-06-01T09:00", which may have a zone's name after it.
fn place(text: Str) -> Place {
  words = text.words().list()
  Place { country: words[0], time: words[1], zone: words.get(2) }
}

// Each leg is two places with " > " between them, and perhaps " transit" at the end.
fn trip(legs: [Text], is_overridden: Bool = false) -> Text {
  json.encode(Trip {
    purpose: "work",
    legs: legs.map(text => {
      ends = text.trim_suffix(" transit").split('>').list()
      Leg { departure: place(ends[0]), arrival: place(ends[1]), transit: text.ends_with("transit") }
    }),
    override: if is_overridden { Override { trips_at_risk: [] } } else { none },
  })
}

fn days_after(date: Str, days: Int) -> Date {
  Date.parse(date)?.plus_days(days) else panic("not a date")
}

fn decide(api: web.Client, method: Literal, path: Url, body: Str, status: Int) -> Decision {
  request = web.Request { method, body: :bytes("application/json", body) }
  :response(reply) = api.send(path, request) else panic("the server didn't answer")
  if reply.status != status { panic("a trip got {reply.status}, and not {status}") }

  json.decode<Decision>(reply.body)
}

// Opens a file with 2,400 day trips, on 2027-01-01 and every fourth day before it.
fn commuters_file(api: web.Client) -> Text {
  client = api.post_json<Saved>("/clients", `{"name":"Ann","home":"AE"}`).id
  for number in 0..2_400 {
    day = days_after("2027-01-01", -4 * number)
    legs: List<Text> = ["AE {day}T02:00 > FR {day}T13:00", "FR {day}T14:00 > AE {day}T23:00"]
    _ = api.post_json<Saved>("/clients/{client}/trips", trip(legs))
  }

  client
}

const schengen =
  "AT BE BG CH CZ DE DK EE ES FI FR GR HR HU IS IT LI LT LU LV MT NL NO PL PT RO SE SI SK"

// With its flights, the connection takes 23.5 hours in summer and 24.5 in winter, if it lands at
// 05:30.
fn by_way_of_new_york(lands: Str, leaves: Str) -> List<Text> {
  [
    "AE 2029-09-10T08:00 > US 2029-09-10T14:00 America/New_York transit",
    "US 2029-09-10T16:30 America/New_York > FR 2029-09-11T{lands}",
    "FR 2029-{leaves}T10:00 > AE 2029-{leaves}T23:00",
  ]
}

// Two rules are used up, and the clocks spoil each date in the winter that follows.
fn wait_for_summer(api: web.Client, assistant: web.Client, client: Str) {
  countries = schengen.words().map(code => copy code)
  presence = Rule { countries: ["US"], min_days_outside: 330, period: :months(12) }
  rules = [presence, Rule { ..at_most(90, :days(180)), countries }]
    + List.filled(18, Rule { ..at_most(3_000, :months(120)), countries })
  add_rules(api, client, rules)

  trips: Url = "/clients/{client}/trips"
  america: List<Text> = [
    "AE 2029-04-01T23:00 > US 2029-04-02T06:00 America/New_York",
    "US 2029-05-04T22:00 America/New_York > AE 2029-05-05T19:00",
  ]
  france: List<Text> = [
    "AE 2029-05-06T02:00 > FR 2029-05-06T13:00",
    "FR 2029-08-03T10:00 > AE 2029-08-03T23:00",
  ]
  for legs in [america, france] { _ = decide(assistant, "POST", trips, trip(legs), 201) }

  wanted = by_way_of_new_york("05:30", "09-14")
  refused = decide(assistant, "POST", trips, trip(wanted), 409)
  if refused.fullest_windows[0].days != 94 or refused.earliest_departure != "2030-03-30" {
    panic("the refusal is wrong")
  }

  id = decide(api, "POST", trips, trip(wanted, is_overridden: true), 201).id else panic("no id")
  path: Url = "/clients/{client}/trips/{id}"
  sooner = by_way_of_new_york("04:30", "09-14")
  _ = decide(api, "PUT", path, trip(sooner, is_overridden: true), 200)
  changed = decide(assistant, "PUT", path, trip(by_way_of_new_york("05:30", "09-13")), 200)
  if changed.fits or changed.fullest_windows[0].days != 93 { panic("the change is wrong") }
}

// A trip of 50 legs, which goes on to cross the Channel every `stride` days. Arizona has no summer
// time, so its three connections are 23.5 hours in summer and 24.5 in winter. If it leaves a little
// later, it's a year until all of them are in summer again.
fn longest_trip(stride: Int) -> List<Text> {
  var legs = List<Text>(), country = "AE"
  for day in ["2031-03-10", "2031-06-25", "2031-10-30"] {
    legs.push("{country} {day}T10:00 > US {day}T15:00 America/Phoenix transit")
    legs.push("US {days_after(day, 1)}T17:30 America/New_York > GB {days_after(day, 2)}T07:00")
    country = "GB"
  }

  for number in 1..=44 {
    day = days_after("2031-11-01", number * stride)
    next = if number == 44 { "AE" } else if country == "GB" { "FR" } else { "GB" }
    legs.push("{country} {day}T10:00 > {next} {day}T22:00")
    country = next
  }

  legs
}

// The search has the most to do if each rule has a say on each date, and the clocks spoil as many
// dates as they can. So that's tried for trips of a year and of 33 years, under each kind of
// period, with the rule that spoils them first and last.
fn wait_for_a_year(api: web.Client, client: Str) {
  trips: Url = "/clients/{client}/trips"
  in_the_way: List<Text> = [
    "AE 2031-03-01T02:00 > OM 2031-03-01T04:00",
    "OM 2031-03-20T10:00 > AE 2031-03-20T12:00",
  ]
  _ = decide(api, "POST", trips, trip(in_the_way), 201)

  countries = [Text("FR")] + List.filled(248, Text("IT")) + ["US"]
  periods: List<Period> = [:days(3_660), :months(120), :year_from(MonthAndDay { month: 4, day: 6 })]
  for period in periods {
    for (stride, max_days) in [(1, 600), (275, 2_400)] {
      for spoiler in [0, 19] {
        var rules = List.filled(20, Rule { ..at_most(max_days, period), countries: copy countries })
        rules[spoiler] = Rule { ..at_most(0, period), countries: ["US"] }
        replace_rules(api, client, rules)
        told = decide(api, "POST", trips, trip(longest_trip(stride)), 409).earliest_departure
        if told != "2032-03-13" { panic("the earliest departure is wrong") }
      }
    }
  }
}

const on_paris_time = "AT BE CH CZ DK FR HR HU IT LI LU MT NL NO PL SE SI SK AD"

// The worst that's known is a trip of 48 years on which another rule spoils each date. Its two days
// in Korea have to be in different years, so it can only leave in about 150 days' time. The clocks
// then go back during one of its 38 connections in 19 countries, which each have a rule. All of
// those rules also count a connection in America at each end of the trip, since that's in winter.
fn spoil_dates_in_turn(api: web.Client, client: Str) {
  countries = on_paris_time.words().map(code => copy code)
  korea = Rule { ..at_most(1, :year_from(MonthAndDay { month: 1, day: 1 })), countries: ["KR"] }
  rules = countries.map(each => Rule { ..at_most(3, :months(120)), countries: [each, "US"] })
  replace_rules(api, client, rules + [korea])

  var legs: List<Text> = ["AE 2032-05-04T02:00 > IE 2032-05-04T09:00"]
  var leaves = "IE 2032-05-05T10:00"
  for at, country in countries + countries {
    legs.push("{leaves} > {country} {days_after("2032-05-05", at)}T12:00 transit")
    leaves = "{country} {days_after("2032-05-06", at)}T11:30"
  }

  legs.push("{leaves} > OM 2032-06-12T22:00")
  for day in ["2032-07-01", "2080-07-01"] {
    legs.push("OM {day}T10:00 > US {day}T15:00 America/Phoenix transit")
    legs.push("US {days_after(day, 1)}T17:30 America/New_York > OM {days_after(day, 2)}T15:00")
  }

  for day in ["2080-07-25", "2080-08-13"] {
    legs.push("OM {day}T02:00 > KR {day}T13:00")
    legs.push("KR {day}T14:00 > OM {day}T23:00")
  }

  legs.push("OM 2080-08-14T02:00 > AE 2080-08-14T03:00")
  if decide(api, "POST", "/clients/{client}/trips", trip(legs), 409).earliest_departure
      is not none {
    panic("a trip that fits on no date has an earliest departure")
  }
}

fn main() {
  server = start()
  api = join("ada").api
  client = commuters_file(api)
  wait_for_summer(api, add_assistant(api, client), client)
  wait_for_a_year(api, client)
  spoil_dates_in_turn(api, client)
  _ = exec.stop(server, :term, 10s)
}
