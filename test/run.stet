// Runs the built server on real sockets and files, with the largest rules and trips.
import exec
import json { Json }
import time { Date }
import unix
import web
import ./served {
  Dates, Leg, MonthAndDay, Override, Period, Place, Rule, Saved, Trip, add_assistant, add_rules,
  at_most, join, replace_rules, send, start,
}

data Trips is Json { trips: List<Saved> }

data Count { days: Int, runs: List<Dates> }
data Counts is Json { rules: List<Count> }

// Opens a file with as many copies of a rule as it may have, and returns its id.
fn open_file(api: web.Client, rule: Rule) -> Text {
  client = api.post_json<Saved>("/clients", `{"name":"Ann","home":"BE"}`).id
  add_rules(api, client, List.filled(20, copy rule))
  client
}

// A trip of 50 legs in five days. Twenty of these are spread over the century.
fn longest_trip(number: Int) -> Text { trip_with(50, number * 1_800) }

// A trip to France with ten legs a day, which leaves that many days after 2000-01-04.
fn trip_with(count: Int, day: Int, override: Override? = none, purpose: Str = "work") -> Text {
  legs = List.filled_by(count, at => {
    hour = "{Date.from_day_number(10_960 + day + at / 10)}T{10 + at % 10}"
    Leg {
      departure: Place { country: if at == 0 { "BE" } else { "FR" }, time: "{hour}:00" },
      arrival: Place { country: if at == count - 1 { "BE" } else { "FR" }, time: "{hour}:30" },
    }
  })

  json.encode(Trip { purpose, legs, override })
}

const first_decade = Dates { from: "2000-01-01", through: "2010-01-07" }

// The longest trip gets its decision, with a century ahead of it, under each kind of period. The
// limits allow none of a window's days, half of them, all but one, all of them, and more.
fn decide_under_every_limit(api: web.Client) {
  periods: List<(Period, Int)> = [
    (:days(3_660), 3_660),
    (:months(1), 31),
    (:months(120), 3_653),
    (:year_from(MonthAndDay { month: 4, day: 6 }), 366),
    (:dates(first_decade), 3_660),
  ]
  for (period, length) in periods {
    for max_days in [0, length / 2, length - 1, length, 3_660] {
      client = open_file(api, at_most(max_days, period))
      status = send(api, "POST", "/clients/{client}/trips", longest_trip(0))
      if status != if max_days == 0 { 409 } else { 201 } {
        panic("a trip got {status} under a limit of {max_days} days in {length}")
      }
    }
  }
}

// The same under a minimum of one day, half of the shortest window, and all of it.
fn decide_under_every_minimum(api: web.Client) {
  periods: List<(Period, Int)> = [
    (:days(3_660), 3_660),
    (:months(1), 28),
    (:months(120), 3_651),
    (:year_from(MonthAndDay { month: 4, day: 6 }), 365),
    (:dates(first_decade), 3_660),
  ]
  for (period, shortest) in periods {
    for least in [1, shortest / 2, shortest] {
      client = open_file(api, Rule { min_days_outside: least, period })
      status = send(api, "POST", "/clients/{client}/trips", longest_trip(0))
      if status != if least == shortest { 409 } else { 201 } {
        panic("a trip got {status} under a minimum of {least} days in {shortest}")
      }
    }
  }
}

// A commuter's day trips fill a file, and the longest trip puts every one of them at risk.
fn override_on_a_full_file(api: web.Client) {
  client = api.post_json<Saved>("/clients", `{"name":"Bo","home":"BE"}`).id
  trips: Url = "/clients/{client}/trips"
  ids = List.filled_by(2_475, day => api.post_json<Saved>(trips, trip_with(2, 5 + day)).id)
  add_rules(api, client, [at_most(5, :months(120))])

  for (named, expected) in [(ids[1..], 409), (ids[..], 201)] {
    body = json.pretty(trip_with(50, 0, Override { trips_at_risk: named }))
    status = send(api, "POST", trips, body)
    if status != expected { panic("an override of {named.size} trips got {status}") }
  }

  // With every trip over the limit, that one can lose a day with no override, but not get it back.
  longest = api.get_json<Trips>(trips).trips[0].id
  for (legs, expected) in [(40, 200), (50, 409)] {
    status = send(api, "PUT", "/clients/{client}/trips/{longest}", trip_with(legs, 0))
    if status != expected { panic("a change to {legs} legs got {status}") }
  }

  // The count has every trip's days under each of 20 rules, with a gap where that day was lost.
  add_rules(api, client, List.filled(19, Rule { min_days_outside: 330, period: :months(120) }))
  counts = api.get_json<Counts>("/clients/{client}/days?on=2009-12-31").rules
  if counts.size != 20 or counts.any(count => count.days != 2_479 or count.runs.size != 2) {
    panic("a full file's count is wrong")
  }

  correct_a_purpose(api, client, longest)
}

// Each of a full file's rules becomes one for work. Its longest trip can then be corrected to
// family, which frees four days, but not back again.
fn correct_a_purpose(api: web.Client, client: Str, longest: Str) {
  replace_rules(api, client, List.filled(20, Rule { ..at_most(5, :months(120)), purpose: "work" }))

  trip: Url = "/clients/{client}/trips/{longest}"
  for (purpose, expected) in [("family", 200), ("work", 409)] {
    status = send(api, "PUT", trip, trip_with(40, 0, purpose: purpose))
    if status != expected { panic("a change to {purpose} got {status}") }
  }

  counts = api.get_json<Counts>("/clients/{client}/days?on=2009-12-31").rules
  if counts.size != 20 or counts.any(count => count.days != 2_475) {
    panic("a full file's count of work days is wrong")
  }
}

fn main() {
  var server = start()
  api = join("ada").api
  decide_under_every_limit(api)
  decide_under_every_minimum(api)
  override_on_a_full_file(api)

  (client, count) = (open_file(api, at_most(3_000, :months(120))), 20)
  ids = List.filled_by(count, number => {
    api.post_json<Saved>("/clients/{client}/trips", longest_trip(number)).id
  })

  // The first trip is over, so an assistant may save it as it is, but can't move it.
  assistant = add_assistant(api, client)
  trip: Url = "/clients/{client}/trips/{ids[0]}"
  if send(assistant, "PUT", trip, longest_trip(0)) != 200 {
    panic("a past that's kept was refused")
  }

  if send(assistant, "PUT", trip, longest_trip(1)) != 403 { panic("a changed past wasn't refused") }

  _ = exec.stop(server, :kill, 0s)
  server = start()
  if api.get_json<Trips>("/clients/{client}/trips").trips.size != count { panic("a trip is lost") }

  // On Windows, :term is a kill.
  stopped = exec.stop(server, :term, 10s)
  if stopped is not :exited(0) and Process.system() is not :windows {
    panic("the server didn't stop cleanly")
  }
}
