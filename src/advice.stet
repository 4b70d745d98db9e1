// What else the limits allow: how long each stay could last, and how soon the client could go.
import ./booking { Calendar }
import ./days { Day, Span, Tally }
import ./itineraries { Itinerary }
import ./limits { Rule }
import ./places { Country, TravelDay, Waypoint }
import ./windows { window_ending }

// `leave_by` is the last date on which the client could go straight home from this stop, or none
// if they can't be there at all.
pub data StayAdvice { country: Country, arrives: Day, leave_by: Day?, earliest_return: Day? }

// `earliest_departure` is the first date, from the one asked for, on which the whole trip fits.
pub data Advice { stays: List<StayAdvice>, earliest_departure: Day? }

// A rule, and the days that it counts already.
data Budget { rule: Rule, booked: List<Span>, used: Tally }

// If the trip `is_taken`, a return comes after it. Otherwise a return is in place of it.
pub fn advise(calendar: Calendar, wanted: Itinerary, is_taken: Bool) -> Advice {
  var dates = calendar.trips.map(((_, trip)) => trip.itinerary.dates())
  if is_taken { dates.push(wanted.dates()) }
  busy = Tally.of(dates)

  var budgets = calendar.rules.map(((_, rule)) => {
    booked = calendar.spans(rule)
    used = if is_taken { Tally.of(booked + rule.spans(wanted)) } else { Tally.of(booked) }
    Budget { rule, booked, used }
  })

  budgets.sort_by(budget => budget.rule.period.longest())  // Short periods are cheaper to search.

  stays = List.filled_by(wanted.legs.size - 1, stop => {
    arrival = wanted.legs[stop].arrival
    from = if is_taken { wanted.dates().until } else { arrival.day() }
    StayAdvice {
      country: arrival.country,
      arrives: arrival.day(),
      leave_by: leave_by(calendar, budgets, wanted, stop),
      earliest_return: earliest_day(budgets, busy, arrival.country, from),
    }
  })

  delay = if is_taken {
    some(0)
  } else {
    least_delay(budgets, busy, wanted.dates(), rule => rule.spans(wanted))
  }

  Advice { stays, earliest_departure: delayed(wanted.start().day(), delay) }
}

fn leave_by(calendar: Calendar, budgets: [Budget], wanted: Itinerary, stop: Size) -> Day? {
  arrival = wanted.legs[stop].arrival
  var latest = try last_free_day(calendar, arrival)
  for budget in budgets {
    if budget.rule.countries.has(arrival.country) {
      latest = try budget.leave_by(wanted, stop, latest)
    }
  }

  latest
}

// The last date, up to `latest`, until which this rule lets the client stay at a stop.
fn Budget.leave_by(self, wanted: Itinerary, stop: Size, latest: TravelDay) -> TravelDay? {
  visit = wanted.visit_so_far(@rule.countries, stop)
  used = Tally.of(@booked + @rule.spans_before(wanted, stop))
  longest = @rule.counts.span(visit.until(latest))
  allowed = shorten_to_fit(@rule, used, longest)
  if allowed == longest { return latest }

  // An earlier stop, further east, may have reached a later date than this one has.
  last_day = allowed.until - 1 + @rule.counts.free_days_to_leave()
  if last_day < visit.last_day { none } else { last_day }
}

// The date here on which the next confirmed trip leaves, or none if one is under way.
fn last_free_day(calendar: Calendar, arrival: Waypoint) -> TravelDay? {
  next = next_departure(calendar, arrival.at) else return places.last_day
  if next <= arrival.at { return none }

  day = min(arrival.day_at(next), places.last_day)
  if day < arrival.day() { none } else { day }
}

// When the first confirmed trip that isn't over at `moment` starts.
fn next_departure(calendar: Calendar, moment: Moment) -> Moment? {
  var next: Moment? = none
  for (_, trip) in calendar.trips {
    start = trip.itinerary.start().at
    if trip.itinerary.end().at > moment { next = min(start, next else start) }
  }

  next
}

// A window that a stay fits also fits a shorter one, so one pass is enough.
fn shorten_to_fit(rule: Rule, used: Tally, take stay: Span) -> Span {
  var last = stay.from
  while stay.from < stay.until and last < stay.until + rule.period.longest() {
    window = window_ending(last, rule.period, used)
    (from, until) = (max(window.first, stay.from), min(last + 1, stay.until))
    if from < until and window.days + until - from - used.count(from, until) > rule.max_days {
      stay.until = until - 1
    } else {
      last += 1
    }
  }

  stay
}

// The first date with no trip on it, on which every rule for the country has a day to spare.
fn earliest_day(budgets: [Budget], busy: Tally, country: Country, from: Day) -> Day? {
  day = Span { from, until: from + 1 }
  delay = least_delay(budgets, busy, day, rule => [day].filter(_ => rule.countries.has(country)))
  delayed(from, delay)
}

fn delayed(day: Day, delay: Int?) -> Day? { day + (try delay) }

// The fewest days by which travel on `dates` has to move to keep every rule and share no date with
// another trip. Returns none if that's past the end of the calendar.
fn least_delay(
  budgets: [Budget],
  busy: Tally,
  dates: Span,
  counted: fn(Rule) -> List<Span>,
) -> Int? {
  wanted = budgets.map(budget => Tally.of(counted(budget.rule)))
  max_delay = places.last_day + 1 - dates.until
  var delay = 0
  while delay <= max_delay {
    tried = delay
    if busy.count(dates.from + delay, dates.until + delay) > 0 { delay += 1 }
    for at, budget in budgets {
      if delay > tried { break }
      delay = budget.skip_breaches(wanted[at], delay, max_delay)
    }

    if delay == tried { return delay }
  }

  none
}

// Returns `from` if the rule allows that delay. Otherwise every delay from there up to the result
// breaks the rule, and the result has yet to be tried.
fn Budget.skip_breaches(self, wanted: Tally, from: Int, max_delay: Int) -> Int {
  if wanted.extent.from == wanted.extent.until { return from }

  var delay = from, last = wanted.extent.from + from
  while delay <= max_delay and last < wanted.extent.until + delay + @rule.period.longest() {
    window = window_ending(last, @rule.period, @used)
    added = wanted.count(window.first - delay, last + 1 - delay)
    if added > 0 and window.days + added > @rule.max_days { delay += 1 } else { last += 1 }
  }

  delay
}
