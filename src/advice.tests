import ./days { date_of }
import ./drawn { Few, Limit, Offset, Tour }
import ./model
import ./limits { Counting }
import ./samples { calendar_of, europe, itinerary, trip_of, trip_to, work_in_europe }

fn shown(day: Day?) -> Text {
  if day is some(known) { "{date_of(known)}" } else { "never" }
}

fn booked_if(is_booked: Bool) -> Outcome {
  if is_booked { :booked } else { :refused }
}

fn trip_with(legs: [Str]) -> Trip { trip_of(itinerary(legs)) }

test "90 days in Europe are followed by 90 days out" {
  trip = trip_to("FR", "2027-01-01", "2027-03-31")
  advice = advise(calendar_of([europe()], []), trip, :booked)
  expect shown(advice.stays[0].leave_by) == "2027-03-31"
  expect shown(advice.stays[0].earliest_return) == "2027-06-30"
}

test "a stop's longest stay allows for the stops before it" {
  tour = trip_with([
    "AE 2027-06-01T08:00 > FR 2027-06-01T13:00",
    "FR 2027-06-04T08:00 > GB 2027-06-04T10:00",
    "GB 2027-06-10T08:00 > IT 2027-06-10T11:00",
    "IT 2027-06-20T08:00 > AE 2027-06-20T17:00",
  ])
  advice = advise(calendar_of([europe(10)], []), tour, :refused)
  expect advice.stays.map(stay => shown(stay.leave_by))
    == ["2027-06-10", "2099-12-31", "2027-06-15"]
  expect advice.earliest_departure is none
}

test "a rule for one purpose has no say in the advice on a trip with the other" {
  (purpose, leave_by, returns, departs) = each(
    (Purpose.work, "never", "2027-11-28", "2027-11-28"),
    (Purpose.family, "2099-12-31", "2027-06-11", "2027-06-11"),
  )
  calendar = calendar_of([work_in_europe()], [trip_to("FR", "2027-06-01", "2027-06-10")])
  overlapping = advise(calendar, trip_to("FR", "2027-06-08", "2027-06-09", purpose), :refused)
  expect shown(overlapping.stays[0].earliest_return) == returns
  expect shown(overlapping.earliest_departure) == departs

  later = advise(calendar, trip_to("FR", "2027-07-01", "2027-07-02", purpose), :refused)
  expect shown(later.stays[0].leave_by) == leave_by
}

test "a return has the purpose that was asked for, and the trip that's taken keeps its own" {
  (saved, asked) = (each(Purpose.all), each(Purpose.all))
  advice = advise(
    calendar_of([work_in_europe()], []),
    trip_to("FR", "2027-06-01", "2027-06-11", asked),
    :too_late(trip_to("FR", "2027-06-01", "2027-06-10", saved)),
  )
  expect shown(advice.stays[0].earliest_return)
    == if saved is :work and asked is :work { "2027-11-28" } else { "2027-06-11" }
}

const base = 21_000

fn france_between(first: Day, last: Day) -> Trip { trip_to("FR", shown(first), shown(last)) }

test "advice is what trying each date in turn finds" (
  booked: [(Offset, Few); 3],
  offset: Offset,
  nights: Few,
  spare: Few,
  length: Offset,
  counts: Counting,
) {
  trips = booked.map(((at, stay)) => france_between(base + at, base + at + stay))
  calendar = calendar_of(
    [europe(nights + 1 + spare, :days(length + 1), counts), europe(12, :months(1))],
    trips,
  )
  first = base + offset
  wanted = france_between(first, first + nights)
  fits = calendar.check(wanted).fits()
  advice = advise(calendar, wanted, booked_if(fits))

  // The flight home is late in the day, so it clashes with a trip that leaves on the same date.
  var last = first
  while calendar.check(france_between(first, last)).fits() { last += 1 }
  told = if advice.stays[0].leave_by is some(day) { Int(day) } else { first - 1 }
  is_only_clash = last > first
    and not calendar.check(france_between(first, last)).findings.any(each => each.is_broken)
  expect told == last - 1 + Int(is_only_clash)

  var start = first
  while not fits and not calendar.check(france_between(start, start + nights)).fits() { start += 1 }
  expect advice.earliest_departure == start
}

test "a longest stay allows for a date that was already reached further east" {
  trip = trip_with([
    "AE 2027-06-01T08:00 > FR 2027-06-01T13:00",
    "FR 2027-06-03T00:10 > PT 2027-06-02T23:50 Europe/Lisbon",
    "PT 2027-06-05T08:00 Europe/Lisbon > AE 2027-06-05T19:00",
  ])
  two_days = Rule { ..europe(2), countries: ["FR", "PT"] }
  expect advise(calendar_of([two_days], []), trip, :refused).stays[1].leave_by is none
}

test "a longest stay doesn't depend on the legs that it would replace" {
  trip = trip_with([
    "AE 2027-06-01T19:00 > FR 2027-06-02T00:05",
    "FR 2027-06-02T00:20 > PT 2027-06-01T23:50 Europe/Lisbon",
    "PT 2027-06-05T08:00 Europe/Lisbon > AE 2027-06-05T19:00",
  ])
  three_days = Rule { ..europe(3), countries: ["FR", "PT"] }
  expect shown(advise(calendar_of([three_days], []), trip, :refused).stays[0].leave_by)
    == "2027-06-04"
}

fn departure_told(rules: [Rule], trips: [Trip], wanted: Trip) -> Text {
  shown(advise(calendar_of(rules, trips), wanted, :refused).earliest_departure)
}

// Paris is left on the next date, at half an hour short of a day by its clocks. They go back on
// 2027-10-31, which makes that 24.5 hours.
fn by_way_of_paris(date: Str, next_date: Str) -> Trip {
  trip_with([
    "AE {date}T08:00 > FR {date}T12:00 transit",
    "FR {next_date}T11:30 > GB {next_date}T12:00",
    "GB {next_date}T14:00 > AE {next_date}T23:50",
  ])
}

test "an earliest departure isn't a date on which the clocks make a connection too long" {
  in_the_way = trip_to("GB", "2027-10-20", "2027-10-29")
  wanted = by_way_of_paris("2027-10-25", "2027-10-26")
  expect departure_told([europe(0)], [in_the_way], wanted) == "2027-10-31"
}

test "a trip that's refused only for a clock change can leave the next day" {
  wanted = by_way_of_paris("2027-10-30", "2027-10-31")
  expect departure_told([europe(0)], [], wanted) == "2027-10-31"
}

const never_in_france = Rule { ..europe(), bound: :minimum(180) }

// With its flights, the connection in Paris is 23.5 hours, unless the clocks change during it.
fn from_london_to_zurich(home: Str, date: Str, next_date: Str) -> Trip {
  trip_with([
    "AE {home}T04:00 > GB {home}T09:00",
    "GB {date}T12:00 > FR {date}T14:00 transit",
    "FR {next_date}T11:30 > CH {next_date}T12:30",
    "CH {next_date}T14:00 > AE {next_date}T23:50",
  ])
}

test "a passage that's too long only for a clock change can leave the next day" {
  wanted = from_london_to_zurich("2027-10-30", "2027-10-30", "2027-10-31")
  expect departure_told([never_in_france], [], wanted) == "2027-10-31"
}

test "a clock change at the stop before a passage doesn't hide the earliest departure" {
  wanted = from_london_to_zurich("2027-10-29", "2027-11-02", "2027-11-03")
  in_the_way = trip_to("GB", "2027-10-20", "2027-11-10")
  expect departure_told([never_in_france], [in_the_way], wanted) == "2027-11-11"
}

test "an earliest departure goes by the season in which a passage is shorter" {
  // With its flights this is 31 hours in Britain's summer time, and 32 in winter.
  rule = Rule { ..never_in_france, transit_hours: 32 }
  expect departure_told([rule], [], by_way_of_paris("2027-10-30", "2027-10-31")) == "2028-03-25"

  in_the_way = trip_to("GB", "2027-03-20", "2027-03-30")
  wanted = by_way_of_paris("2027-03-27", "2027-03-28")
  expect departure_told([rule], [in_the_way], wanted) == "2027-03-31"
}

test "an earliest departure doesn't land at a time that the clocks skip" {
  wanted = trip_with([
    "AE 2027-03-25T00:10 > FR 2027-03-25T02:30",
    "FR 2027-03-25T12:00 > AE 2027-03-25T23:00",
  ])
  expect departure_told([], [trip_to("GB", "2027-03-20", "2027-03-27")], wanted) == "2027-03-29"
}

test "an earliest departure waits for the season in which a connection is short enough" {
  // Arizona has no summer time, so this is 23.5 hours in summer and 24.5 in winter.
  wanted = trip_with([
    "AE 2027-10-05T10:00 > US 2027-10-05T15:00 America/Phoenix transit",
    "US 2027-10-06T17:30 America/New_York > OM 2027-10-07T15:00",
    "OM 2027-10-07T18:00 > AE 2027-10-07T19:00",
  ])
  (no_days, in_the_way) =
    (Rule { ..europe(0), countries: ["US"] }, trip_to("GB", "2027-10-01", "2027-11-10"))
  expect departure_told([no_days], [in_the_way], wanted) == "2028-03-11"
}

test "there's no earliest departure once a zone's change has spoiled the trip for good" {
  // Moscow's clocks fell an hour behind Dubai's on 2014-10-26, and have stayed there.
  wanted = trip_with([
    "AE 2014-01-05T10:00 > RU 2014-01-05T15:00 Europe/Moscow",
    "RU 2014-01-06T15:00 Europe/Moscow > AE 2014-01-06T15:30",
  ])
  expect departure_told([], [trip_to("GB", "2014-01-01", "2014-10-30")], wanted) == "never"
}

test "an earliest departure waits for a trip that gets home in another time zone" {
  first = [
    "CA 2027-05-25T08:00 America/Vancouver > FR 2027-05-26T08:00",
    "FR 2027-06-01T20:00 > CA 2027-06-01T23:00 America/Vancouver",
  ]
  second = [
    "CA 2027-06-02T01:00 America/Toronto > FR 2027-06-02T14:00",
    "FR 2027-06-05T10:00 > CA 2027-06-05T13:00 America/Toronto",
  ]
  trips = [first, second].map(legs => trip_of(Itinerary(legs.map(text => samples.leg(text)), "CA")))
  expect departure_told([], trips[..1], trips[1]) == "2027-06-03"
}

type Limits = List<Limit> where it.size <= 3
type Tours = List<Tour> where it.size <= 3

test "each stop's longest stay is within the limits, and a day more isn't" (
  limits: Limits,
  booked: Tours,
  asked: Tour,
  is_taken: Bool,
) {
  (rules, trips) = (limits.map(limit => limit.rule()), booked.map(tour => tour.trip()))
  wanted = asked.trip()
  stays = advise(calendar_of(rules, trips), wanted, booked_if(is_taken)).stays
  expect stays.size == asked.stops.size
  for stop, stay in stays {
    arrival = wanted.itinerary.legs[stop].arrival
    expect stay.country == arrival.country and stay.arrives == model.day_of(arrival)

    free_until = model.last_free_day(trips, arrival) else stay.arrives - 1
    told = if stay.leave_by is some(day) { Int(day) } else { stay.arrives - 1 }
    expect told <= free_until

    // A drawn rule that allows 100 days in a row allows any number.
    if stay.leave_by is not none {
      expect told >= stay.arrives
      expect model.may_stay(rules, trips, wanted, stop, min(told, stay.arrives + 100))
    }

    if told < free_until {
      expect not model.may_stay(rules, trips, wanted, stop, told + 1)
    }
  }
}

// Which version of a trip the client goes on, if any.
type Taken = neither | as_asked | as_saved(Tour)

test "each stop's earliest return is the first free date with a day to spare" (
  limits: Limits,
  booked: Tours,
  asked: Tour,
  version: Taken,
) {
  rules = limits.map(limit => limit.rule())
  var trips = booked.map(tour => tour.trip())
  wanted = asked.trip()
  outcome: Outcome = match version {
    :neither => :refused
    :as_asked => :booked
    :as_saved(tour) => :too_late(tour.trip())
  }

  taken: Trip? = match version {
    :neither => none
    :as_asked => copy wanted
    :as_saved(tour) => tour.trip()
  }

  stays = advise(calendar_of(rules, trips), wanted, outcome).stays
  if taken is some(trip) { trips.push(trip) }

  for stop, stay in stays {
    arrival = wanted.itinerary.legs[stop].arrival
    from = if taken is some(trip) { model.day_after(trip.itinerary) } else { model.day_of(arrival) }
    expect stay.earliest_return.map(day => Int(day))
      == model.first_free_day(rules, trips, wanted.purpose, arrival.country, from)
  }
}

test "the earliest departure is the first free date on which the trip fits" (
  limits: Limits,
  booked: Tours,
  asked: Tour,
  is_overridden: Bool,
) {
  (rules, trips) = (limits.map(limit => limit.rule()), booked.map(tour => tour.trip()))
  wanted = asked.trip()
  fits = model.fits(rules, trips, wanted)
  told =
    advise(calendar_of(rules, trips), wanted, booked_if(fits or is_overridden)).earliest_departure
  delay = told.map(day => day - model.day_of(wanted.itinerary.start()))
  if fits {
    expect delay == 0
    return
  }

  if delay is some(days) {
    expect model.moved(wanted, days) is some(later)
      and model.fits(rules, trips, later)
      and not trips.any(trip => model.share_a_date(trip.itinerary, later.itinerary))
  }

  // A date that fits may be passed over only if a change of the clocks shortens a connection.
  for fewer in 0..min(delay else 100, 100) {
    sooner = model.moved(wanted, fewer) else continue
    expect trips.any(trip => model.share_a_date(trip.itinerary, sooner.itinerary))
      or model.has_shortened_connection(wanted.itinerary, sooner.itinerary)
      or (limits.any(limit => limit.is_minimum)
        and model.has_shortened_passage(wanted.itinerary, sooner.itinerary))
      or not model.fits(rules, trips, sooner)
  }
}

test "the dates that are proposed for a departure are just those that break no rule" (
  limit: Limit,
  booked: Tours,
  asked: Tour,
) {
  (rule, trips) = (Limit { ..limit, purpose: none }.rule(), booked.map(tour => tour.trip()))
  (calendar, trip) = (calendar_of([rule], trips), asked.itinerary())
  hurdles = budgets_of(calendar, asked.purpose, none).map(each => Hurdle.of(each, trip))
  proposed = propose(hurdles, busy_days(calendar, none), trip.dates())

  steady = if limit.is_minimum { trip.with_steady_passages() } else { trip.on_steady_clocks() }
  (counted, used) = (model.counted_days(rule, steady.legs), model.booked_days(rule, trips))
  dates = List.filled_by(trip.dates().until - trip.dates().from, at => trip.dates().from + at)
  for delay in 1..80 {
    is_busy = trips.any(other => dates.any(day => model.is_on(other.itinerary, day + delay)))
    expect proposed.has(delay)
      == (not is_busy and model.is_within_limit(rule, used, counted.map(day => day + delay)))
  }
}

expect max_steps == 33_000_000
