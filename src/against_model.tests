// Compares the server's replies to drawn requests with the plain model in model.tests.
import json
import time
import server/scenarios { Reply, kill, start }
import ./booking { Trip }
import ./drawn { Few, Limit, Tour, Tweak }
import ./limits { Rule }
import ./model
import ./samples { date }
import ./scenes { File, body_of, is_left_to_adviser, with_file }
import ./trip_requests { Override }

// Who asks for a trip. An override names every trip at risk, or all but the first of them.
type Asker = assistant | adviser | full_override | partial_override
type Change = replace(Tour) | tweak(Tweak)
type Action = book(Tour, Asker) | change(Few, Change, Asker) | cancel(Few) | crash
type Actions = List<Action> where it.size <= 10
data Confirmed { id: Text, tour: Tour, trip: Trip, is_overridden: Bool }

// A request for a trip, as a new one or in place of `changed`, and what the plain model makes of
// it.
data Request {
  rules: List<Rule>,
  others: List<Trip>,
  changed: Confirmed?,
  begun: Trip?,  // The changed trip as it's saved, if it has begun.
  wanted: Trip,
  overlaps: List<Text>,
  at_risk: List<Text>,
  fits: Bool,
}

fn Request.of(rules: [Rule], confirmed: [Confirmed], changed: Confirmed?, wanted: Trip) -> Request {
  rest = confirmed.filter(each => changed?.id != each.id)
  others = rest.map(each => copy each.trip)
  overlaps = rest
    .filter(each => model.overlap(each.trip.itinerary, wanted.itinerary))
    .map(each => copy each.id)
  at_risk = rest
    .filter(each => model.is_at_risk(rules, others, wanted, each.trip))
    .map(each => copy each.id)
  fits = overlaps.is_empty() and not model.breaks_a_limit(rules, others, wanted)
  has_begun = changed is some(was) and was.trip.itinerary.start().at <= Clock.now()
  begun = if has_begun { changed?.trip } else { none }
  Request { rules, others, changed, begun, wanted, overlaps, at_risk, fits }
}

fn Request.override_by(self, asker: Asker) -> Override? {
  match asker {
    :assistant | :adviser => none
    :full_override => Override { trips_at_risk: @at_risk }
    :partial_override => Override { trips_at_risk: @at_risk.filter(id => id != @at_risk[0]) }
  }
}

fn Request.send(self, file: File, asker: Asker) -> Reply {
  person = if asker is :assistant { file.assistant } else { file.adviser }
  body = body_of(@wanted.itinerary, @wanted.purpose, @override_by(asker))
  if @changed is some(was) {
    person.put("{file.path}/trips/{was.id}", body)
  } else {
    person.post("{file.path}/trips", body)
  }
}

fn Request.needs_adviser(self, now: Moment) -> Bool {
  @begun is some(trip)
    and (model.past_of(trip.itinerary, now) != model.past_of(@wanted.itinerary, now)
      or model.frees_a_day(@rules, trip, @wanted.purpose))
}

fn Request.is_saved(self, is_accepted: Bool) -> Bool {
  is_no_worse =
    @changed is some(was) and not model.adds_a_day_too_many(@rules, @others, was.trip, @wanted)
  @fits or (@overlaps.is_empty() and (is_accepted or is_no_worse))
}

fn Request.check_verdict(self, reply: Reply, is_saved: Bool) {
  expect reply.status() == if not is_saved { 409 } else if @changed is none { 201 } else { 200 }
  expect reply.json_at("fits") == "{@fits}" and reply.json_at("overlaps") == json.encode(@overlaps)
  named = List.filled_by(
    reply.int_at("trips_at_risk.size"),
    at => reply.text_at("trips_at_risk.{at}.trip"),
  )
  expect Set.of(named) == Set.of(@at_risk)
}

// advice.tests checks the dates that have to be searched for.
fn Request.check_earliest_departure(self, reply: Reply) {
  if @fits or @begun is not none {
    expect reply.json_at("earliest_departure")
      == date_json(if @fits { model.day_of(@wanted.itinerary.start()) } else { none })
  }
}

fn Request.check_longest_stay(self, reply: Reply, stop: Size) {
  arrival = @wanted.itinerary.legs[stop].arrival
  (arrives, length) = (model.day_of(arrival), reply.int_at("stays.{stop}.longest_stay_days"))
  expect reply.json_at("stays.{stop}.leave_by")
    == date_json(if length > 0 { arrives + length - 1 } else { none })
  if length > 0 {
    expect model.may_stay(@rules, @others, @wanted, stop, arrives + min(length, 100) - 1)
  }

  if model.last_free_day(@others, arrival) is some(free) and arrives + length <= free {
    expect not model.may_stay(@rules, @others, @wanted, stop, arrives + length)
  }
}

fn Request.check_earliest_return(self, reply: Reply, stop: Size, is_saved: Bool) {
  arrival = @wanted.itinerary.legs[stop].arrival
  (trips, from) = if is_saved {
    (@others + [copy @wanted], model.day_of(arrival))
  } else if @begun is some(trip) {
    (@others + [copy trip], model.day_after(trip.itinerary))
  } else {
    (@others, model.day_of(arrival))
  }

  expect reply.json_at("stays.{stop}.earliest_return")
    == date_json(model.first_free_day(@rules, trips, @wanted.purpose, arrival.country, from))
}

// Sends a request for a tour, and checks the reply. Returns the trip if it was saved.
fn ask(
  file: File,
  rules: [Rule],
  confirmed: [Confirmed],
  changed: Confirmed?,
  tour: Tour,
  asker: Asker,
) -> Confirmed? {
  (request, now) = (Request.of(rules, confirmed, changed, tour.trip()), Clock.now())
  reply = request.send(file, asker)
  if asker is :assistant and request.needs_adviser(now) {
    expect is_left_to_adviser(reply)
    return none
  }

  is_accepted = request.override_by(asker)?.trips_at_risk == request.at_risk
  is_saved = request.is_saved(is_accepted)
  request.check_verdict(reply, is_saved)
  request.check_earliest_departure(reply)
  for stop in 0..tour.stops.size {
    request.check_longest_stay(reply, stop)
    request.check_earliest_return(reply, stop, is_saved)
  }

  if not is_saved { return none }

  is_overridden = not request.fits and (is_accepted or changed?.is_overridden == true)
  Confirmed { id: reply.text_at("id"), tour, trip: request.wanted, is_overridden }
}

fn date_json(day: Int?) -> Text {
  if day is some(known) { json.encode(time.Date.from_day_number(known)) } else { "null" }
}

test "the server books, refuses and advises as the plain model does" (
  limits: [Limit; 2],
  actions: Actions,
) with scenarios {
  set_time_limit(120s)
  compare_with_model(limits, actions)
}

test "small changes to trips that are over a limit go as the plain model says" (
  limits: [Limit; 2],
  tours: [Tour; 3],
  tweaks: [(Few, Tweak, Asker); 4],
) with scenarios {
  set_time_limit(120s)
  bookings = tours.map(tour => Action.book(tour, :full_override))
  changes = tweaks.map(((number, tweak, asker)) => Action.change(number, :tweak(tweak), asker))
  compare_with_model([limits[0].tightened(), limits[1]], bookings + changes)
}

test "corrected purposes go as the plain model says, under a rule for each" (
  limits: [Limit; 2],
  tours: [Tour; 3],
  corrections: [(Few, Asker); 4],
) with scenarios {
  set_time_limit(120s)
  bookings = tours.map(tour => Action.book(tour, :full_override))
  changes = corrections.map(((at, asker)) => Action.change(at, :tweak(:other_purpose), asker))
  for_work = Limit { ..limits[0].tightened(), is_minimum: false, purpose: :work }
  for_family = Limit { ..limits[1], is_minimum: false, purpose: :family }
  compare_with_model([for_work, for_family], bookings + changes)
}

test "changes to a trip that has begun go as the plain model says" (
  limit: Limit,
  tour: Tour,
  days_gone: Few,
  changes: [(Change, Asker); 4],
) with scenarios {
  set_time_limit(120s)
  actions = [Action.book(tour, :full_override)]
    + changes.map(((change, asker)) => Action.change(0, change, asker))
  compare_with_model([limit.tightened()], actions, tour.itinerary().start().at + 24h * days_gone)
}

test "corrected purposes of a trip that has begun go as the plain model says" (
  limit: Limit,
  tour: Tour,
  days_gone: Few,
  askers: [Asker; 3],
) with scenarios {
  set_time_limit(120s)
  actions = [Action.book(tour, :full_override)]
    + askers.map(asker => Action.change(0, :tweak(:other_purpose), asker))
  for_its_purpose = Limit { ..limit, is_minimum: false, purpose: tour.purpose }
  compare_with_model([for_its_purpose], actions, tour.itinerary().start().at + 24h * days_gone)
}

// Unless it's given a `today`, the scene is over before any drawn trip begins.
fn compare_with_model(limits: [Limit], actions: [Action], today: Moment? = none) {
  rules = limits.map(limit => limit.rule())
  with_file(rules, today, file => {
    var confirmed = List<Confirmed>()
    for action in actions {
      match action {
        :book(tour, asker) => {
          if ask(file, rules, confirmed, none, tour, asker) is some(saved) { confirmed.push(saved) }
        }
        :change(number, change, asker) => if not confirmed.is_empty() {
          at = number % confirmed.size
          tour = match change {
            :replace(another) => copy another
            :tweak(tweak) => confirmed[at].tour.tweaked(tweak)
          }

          if ask(file, rules, confirmed, confirmed[at], tour, asker) is some(saved) {
            expect saved.id == confirmed[at].id
            confirmed[at] = saved
          }
        }
        :cancel(number) => if not confirmed.is_empty() {
          canceled = confirmed.remove(number % confirmed.size)
          expect file.assistant.delete("{file.path}/trips/{canceled.id}").status() == 204
        }
        :crash => {
          kill()
          start([])
        }
      }

      check_list(file, confirmed)
    }

    trips = confirmed.map(each => copy each.trip)
    for trip in trips {
      check_count(file, rules, trips, model.day_of(trip.itinerary.end()))
    }
  })
}

fn check_list(file: File, confirmed: [Confirmed]) {
  listed = file.trips()
  expect listed.int_at("trips.size") == confirmed.size
  for at, each in confirmed.sorted_by(other => other.trip.itinerary.start().at) {
    expect listed.text_at("trips.{at}.id") == each.id
    expect listed.json_at("trips.{at}.overridden") == "{each.is_overridden}"
    expect listed.text_at("trips.{at}.purpose") == each.trip.purpose.name
    expect body_of(each.trip.itinerary).contains(listed.json_at("trips.{at}.legs"))
  }
}

// The days that are shown are those that the plain model checked each booking against.
fn check_count(file: File, rules: [Rule], trips: [Trip], on: Int) {
  reply = file.assistant.get("{file.path}/days?on={time.Date.from_day_number(on)}")
  shown = rules.filter(rule => model.is_in_window(rule.period, on, on))
  expect reply.int_at("rules.size") == shown.size
  for at, rule in shown {
    dates = List.filled_by(reply.int_at("rules.{at}.runs.size"), run => {
      from = date(reply.text_at("rules.{at}.runs.{run}.from"))
      from.through(date(reply.text_at("rules.{at}.runs.{run}.through")))
    })

    counted = Set.of(model.booked_days(rule, trips)).keys().sorted()
    expect dates.flat_map(run => run.map(day => Int(day.day_number())))
      == counted.filter(day => model.is_in_window(rule.period, day, on))
  }
}
