// What else the limits allow: how long each stay could last, and how soon the client could go.
import ./booking { Calendar, is_within_limit }
import ./days { Day, Span, Tally, days_in, is_counted }
import ./itineraries { Itinerary }
import ./limits { Rule }
import ./places { Country, TravelDay, Waypoint }
import ./windows { days_in_window, window_ending }

// `leave_by` is the last date on which the client could go straight home from this stop, or none
// if they can't be there at all.
pub data StayAdvice { country: Country, arrives: Day, leave_by: Day?, earliest_return: Day? }

// `earliest_departure` is the first date, from the one asked for, on which the whole trip fits.
pub data Advice { stays: List<StayAdvice>, earliest_departure: Day? }

// A rule, and the days that it counts already.
data Budget { rule: Rule, booked: List<Span>, used: Tally }

// If the trip `is_taken`, a return comes after it. Otherwise a return is in place of it.
pub fn advise(calendar: Calendar, wanted: Itinerary, is_taken: Bool) -> Advice {
  claim result.stays.size == wanted.legs.size - 1
  claim every stop, stay in result.stays {
    arrival = wanted.legs[stop].arrival
    stay.country == arrival.country and stay.arrives == arrival.day()
  }

  claim every stop, stay in result.stays { is_longest_stay(calendar, wanted, stop, stay.leave_by) }

  claim every stay in result.stays {
    from = if is_taken { wanted.dates().until } else { stay.arrives }
    is_earliest_return(calendar, wanted, is_taken, stay.country, from, stay.earliest_return)
  }

  busy = busy_days(calendar, wanted, is_taken)
  budgets = budgets_of(calendar, wanted, is_taken)
  prove every country: Country, day: Day {
    may_return(calendar, wanted, is_taken, country, day)
      == is_open(budgets, busy.spans, country, day)
  }

  stays = List.filled_by(wanted.legs.size - 1, stop => {
    arrival = wanted.legs[stop].arrival
    from = if is_taken { wanted.dates().until } else { arrival.day() }
    StayAdvice {
      country: arrival.country,
      arrives: arrival.day(),
      leave_by: leave_by(calendar, budgets, wanted, stop),
      earliest_return: earliest_day(budgets, busy, arrival.country, from),
    }
  })

  delay = if is_taken {
    some(0)
  } else {
    least_delay(
      budgets,
      busy,
      wanted.dates(),
      budgets.map(budget => Tally.of(budget.rule.spans(wanted))),
    )
  }

  Advice { stays, earliest_departure: delayed(wanted.start().day(), delay) }
}

fn busy_days(calendar: Calendar, wanted: Itinerary, is_taken: Bool) -> Tally {
  claim every day: Int {
    is_counted(result.spans, day) == is_away_on(calendar, wanted, is_taken, day)
  }

  var dates = calendar.trips.map(((_, trip)) => trip.itinerary.dates())
  if is_taken { dates.push(wanted.dates()) }
  Tally.of(dates)
}

spec fn is_away_on(calendar: Calendar, wanted: Itinerary, is_taken: Bool, day: Int) -> Bool {
  (is_taken and wanted.dates().from <= day < wanted.dates().until)
    or any (_, trip) in calendar.trips {
      trip.itinerary.dates().from <= day < trip.itinerary.dates().until
    }
}

// No trip is on that date, and every rule for the country has a day to spare.
spec fn may_return(
  calendar: Calendar,
  wanted: Itinerary,
  is_taken: Bool,
  country: Country,
  day: Day,
) -> Bool {
  not is_away_on(calendar, wanted, is_taken, day) and every (_, rule) in calendar.rules {
    used = if is_taken { calendar.spans(rule) + rule.spans(wanted) } else { calendar.spans(rule) }
    if rule.countries.has(country) { has_day_to_spare(rule, used, day) }
  }
}

// Each window that holds the day is under the limit.
spec fn has_day_to_spare(rule: Rule, used: [Span], day: Day) -> Bool {
  every last: Day {
    if rule.period.window_start(last) <= day <= last {
      days_in_window(rule.period, used, last) < rule.max_days
    }
  }
}

// On a date that isn't counted yet, a day to spare is just what a booking of that day needs.
pub proof fn spare_day_fits(rule: Rule, used: [Span], day: TravelDay) {
  require not is_counted(used, day)

  spec one_day = Span { from: day, until: day + 1 }
  claim has_day_to_spare(rule, used, day) == is_within_limit(rule, used, [one_day])

  prove every last: Day {
    added = Int(rule.period.window_start(last) <= day <= last)
    days_in_window(rule.period, [one_day], last) == added
      and days_in_window(rule.period, used + [one_day], last)
        == days_in_window(rule.period, used, last) + added
  } by {
    days.days_in_with(used, one_day, rule.period.window_start(last), last + 1)
  }
}

// The client may return on `first_day`, and on no earlier date since `from`. If it's none, they
// can't return in this century.
spec fn is_earliest_return(
  calendar: Calendar,
  wanted: Itinerary,
  is_taken: Bool,
  country: Country,
  from: Day,
  first_day: Day?,
) -> Bool {
  (if first_day is some(day) {
    from <= day <= places.last_day and may_return(calendar, wanted, is_taken, country, day)
  })
    and every day in from..(first_day else places.last_day + 1) {
      not may_return(calendar, wanted, is_taken, country, day)
    }
}

fn budgets_of(calendar: Calendar, wanted: Itinerary, is_taken: Bool) -> List<Budget> {
  claim are_budgets_of(calendar, result)
  claim every budget in result {
    budget.used.spans
      == if is_taken { budget.booked + budget.rule.spans(wanted) } else { budget.booked }
  }

  budgets = calendar.rules.map(((_, rule)) => {
    booked = calendar.spans(rule)
    used = if is_taken { Tally.of(booked + rule.spans(wanted)) } else { Tally.of(booked) }
    Budget { rule, booked, used }
  })

  budgets.sorted_by(budget => budget.rule.period.longest())  // Short periods are cheaper to search.
}

spec fn are_budgets_of(calendar: Calendar, budgets: [Budget]) -> Bool {
  (every (_, rule) in calendar.rules {
    any budget in budgets { budget.rule == rule }
  })
    and (every budget in budgets {
      any (_, rule) in calendar.rules { budget.rule == rule }
    })
    and every budget in budgets { budget.booked == calendar.spans(budget.rule) }
}

// The client may stay until each date from their arrival through `last_day`, and until no other.
spec fn is_longest_stay(calendar: Calendar, wanted: Itinerary, stop: Size, last_day: Day?) -> Bool {
  arrives = wanted.legs[stop].arrival.day()
  (if last_day is some(last) { arrives <= last <= places.last_day }) and every day: TravelDay {
    if arrives <= day {
      may_stay(calendar, wanted, stop, day) == (last_day is some(last) and day <= last)
    }
  }
}

// The next trip doesn't leave before `day`, and each rule for the stop's country allows the stay.
spec fn may_stay(calendar: Calendar, wanted: Itinerary, stop: Size, day: TravelDay) -> Bool {
  arrival = wanted.legs[stop].arrival
  is_free_until(calendar, arrival, day) and every (_, rule) in calendar.rules {
    if rule.countries.has(arrival.country) {
      allows_stay(rule, calendar.spans(rule), wanted, stop, day)
    }
  }
}

spec fn is_free_until(calendar: Calendar, arrival: Waypoint, day: TravelDay) -> Bool {
  next = next_departure(calendar, arrival.at) else return true
  arrival.at < next and day <= arrival.day_at(next)
}

// With the stops before it, a stay at this stop until `day` is within the rule's limit.
spec fn allows_stay(
  rule: Rule,
  booked: [Span],
  wanted: Itinerary,
  stop: Size,
  day: TravelDay,
) -> Bool {
  stay = rule.counts.span(wanted.visit_so_far(rule.countries, stop).until(day))
  is_within_limit(rule, booked + rule.spans_before(wanted, stop), [stay])
}

fn leave_by(calendar: Calendar, budgets: [Budget], wanted: Itinerary, stop: Size) -> Day? {
  require stop < wanted.legs.size - 1
  proved require are_budgets_of(calendar, budgets)
  claim is_longest_stay(calendar, wanted, stop, result)

  arrival = wanted.legs[stop].arrival
  prove every day: TravelDay {
    may_stay(calendar, wanted, stop, day)
      == (is_free_until(calendar, arrival, day) and every each in budgets {
        if each.rule.countries.has(arrival.country) {
          allows_stay(each.rule, each.booked, wanted, stop, day)
        }
      })
  }

  var latest = try last_free_day(calendar, arrival)
  for done, budget in budgets {
    invariant arrival.day() <= latest
    invariant every day in arrival.day()..places.last_day + 1 {
      (day <= latest)
        == (is_free_until(calendar, arrival, day) and every each in budgets[..done] {
          if each.rule.countries.has(arrival.country) {
            allows_stay(each.rule, each.booked, wanted, stop, day)
          }
        })
    }

    if budget.rule.countries.has(arrival.country) {
      latest = try budget.leave_by(wanted, stop, latest)
    }
  }

  latest
}

// The last date, up to `latest`, until which this rule lets the client stay at a stop.
fn Budget.leave_by(self, wanted: Itinerary, stop: Size, latest: TravelDay) -> TravelDay? {
  require stop < wanted.legs.size - 1
  claim if result is some(last) {
    last <= latest and (last == latest or last >= wanted.legs[stop].arrival.day())
  }

  claim every day: TravelDay {
    if day <= latest {
      allows_stay(@rule, @booked, wanted, stop, day) == (result is some(last) and day <= last)
    }
  }

  visit = wanted.visit_so_far(@rule.countries, stop)
  used = Tally.of(@booked + @rule.spans_before(wanted, stop))
  longest = @rule.counts.span(visit.until(latest))
  allowed = shorten_to_fit(@rule, used, longest)
  if allowed == longest { return latest }

  // An earlier stop, further east, may have reached a later date than this one has.
  last_day = allowed.until - 1 + @rule.counts.free_days_to_leave()
  if last_day < visit.last_day { none } else { last_day }
}

// The date here on which the next confirmed trip leaves, or none if one is under way.
fn last_free_day(calendar: Calendar, arrival: Waypoint) -> TravelDay? {
  claim if result is some(last) { arrival.day() <= last }
  claim every day: TravelDay {
    if arrival.day() <= day {
      is_free_until(calendar, arrival, day) == (result is some(last) and day <= last)
    }
  }

  next = next_departure(calendar, arrival.at) else return places.last_day
  if next <= arrival.at { return none }

  day = min(arrival.day_at(next), places.last_day)
  if day < arrival.day() { none } else { day }
}

// When the first confirmed trip that isn't over at `moment` starts.
fn next_departure(calendar: Calendar, moment: Moment) -> Moment? {
  claim every (_, trip) in calendar.trips {
    if trip.itinerary.end().at > moment {
      result is some(next) and next <= trip.itinerary.start().at
    }
  }

  claim if result is some(next) {
    any (_, trip) in calendar.trips {
      trip.itinerary.end().at > moment and next == trip.itinerary.start().at
    }
  }

  var soonest: Moment? = none
  for (_, trip) in calendar.trips {
    start = trip.itinerary.start().at
    if trip.itinerary.end().at > moment { soonest = min(start, soonest else start) }
  }

  soonest
}

// A window that a stay fits also fits a shorter one, so one pass is enough.
fn shorten_to_fit(rule: Rule, used: Tally, longest: Span) -> Span {
  claim result.from == longest.from
    and min(longest.from, longest.until) <= result.until <= longest.until
  claim every stay: Span {
    if stay.from == longest.from and stay.until <= longest.until {
      is_within_limit(rule, used.spans, [stay]) == (stay.until <= result.until)
    }
  }

  var stay = longest, last = stay.from
  while stay.from < stay.until and last < stay.until + rule.period.longest() {
    invariant every earlier: Day {
      if earlier < last { not overfills(rule, used.spans, stay, earlier) }
    }

    invariant stay == longest or not is_within_limit(rule, used.spans, [
      Span { ..stay, until: min(stay.until + 1, longest.until) },
    ])

    window = window_ending(last, rule.period, used)
    (from, until) = (max(window.first, stay.from), min(last + 1, stay.until))
    proof days.days_in_with(used.spans, stay, window.first, last + 1)
    if from < until and window.days + until - from - used.count(from, until) > rule.max_days {
      proof days.days_in_with(used.spans, Span { ..stay, until }, window.first, last + 1)
      prove every earlier: Day {
        if overfills(rule, used.spans, Span { ..stay, until: until - 1 }, earlier) {
          overfills(rule, used.spans, stay, earlier)
        }
      } by {
        longer_overfills(rule, used.spans, Span { ..stay, until: until - 1 }, stay, earlier)
      }

      stay.until = until - 1
    } else {
      last += 1
    }
  }

  prove every day: Day { not overfills(rule, used.spans, stay, day) } by {
    days.days_in_with(used.spans, stay, rule.period.window_start(day), day + 1)
  }

  prove every other: Span {
    if other.from == longest.from and other.until <= longest.until {
      is_within_limit(rule, used.spans, [other]) == (other.until <= stay.until)
    }
  } by {
    shorter_fits(rule, used.spans, other, stay)
  }

  stay
}

// The window that ends on `last` holds a day of the stay, and is over the limit.
spec fn overfills(rule: Rule, used: [Span], stay: Span, last: Day) -> Bool {
  days_in_window(rule.period, [stay], last) > 0
    and days_in_window(rule.period, used + [stay], last) > rule.max_days
}

proof fn longer_overfills(rule: Rule, used: [Span], shorter: Span, longer: Span, last: Day) {
  require shorter.from == longer.from and shorter.until <= longer.until
  claim if overfills(rule, used, shorter, last) { overfills(rule, used, longer, last) }
}

proof fn shorter_fits(rule: Rule, used: [Span], shorter: Span, longer: Span) {
  claim if shorter.from == longer.from
      and shorter.until <= longer.until
      and is_within_limit(rule, used, [longer]) {
    is_within_limit(rule, used, [shorter])
  }
}

spec fn is_open(budgets: [Budget], busy: [Span], country: Country, day: Day) -> Bool {
  not is_counted(busy, day) and every budget in budgets {
    if budget.rule.countries.has(country) { has_day_to_spare(budget.rule, budget.used.spans, day) }
  }
}

// The first date with no trip on it, on which every rule for the country has a day to spare.
fn earliest_day(budgets: [Budget], busy: Tally, country: Country, from: Day) -> Day? {
  claim if result is some(day) {
    from <= day <= places.last_day and is_open(budgets, busy.spans, country, day)
  }

  claim every day in from..(result else places.last_day + 1) {
    not is_open(budgets, busy.spans, country, day)
  }

  dates = Span { from, until: from + 1 }
  wanted = budgets.map(budget => Tally.of([dates].filter(_ => budget.rule.countries.has(country))))
  prove every at, budget in budgets, day in from..places.last_day + 1 {
    budget.allows_delay(wanted[at].spans, day - from)
      == (if budget.rule.countries.has(country) {
        has_day_to_spare(budget.rule, budget.used.spans, day)
      })
  } by {
    one_day_fits(budget, wanted[at].spans, dates, day)
  }

  prove every day in from..places.last_day + 1 {
    is_clear(budgets, busy.spans, dates, wanted, day - from)
      == is_open(budgets, busy.spans, country, day)
  }

  delayed(from, least_delay(budgets, busy, dates, wanted))
}

proof fn one_day_fits(budget: Budget, wanted: [Span], dates: Span, day: Day) {
  require dates.until == dates.from + 1
  claim if wanted == [] { budget.allows_delay(wanted, day - dates.from) }
  claim if wanted == [dates] {
    budget.allows_delay(wanted, day - dates.from)
      == has_day_to_spare(budget.rule, budget.used.spans, day)
  }

  spec delay = day - dates.from
  prove every last: Day {
    budget.days_added([dates], delay, last)
      == Int(budget.rule.period.window_start(last) <= day <= last)
  } by {
    days.days_in_with([], dates, budget.rule.period.window_start(last) - delay, last + 1 - delay)
  }
}

fn delayed(day: Day, delay: Int?) -> Day? { day + (try delay) }

// After this delay, travel on `dates` shares no date with another trip, and keeps every rule.
spec fn is_clear(
  budgets: [Budget],
  busy: [Span],
  dates: Span,
  wanted: [Tally],
  delay: Int,
) -> Bool {
  days_in(busy, dates.from + delay, dates.until + delay) == 0 and every at, budget in budgets {
    at < wanted.size and budget.allows_delay(wanted[at].spans, delay)
  }
}

// The fewest days by which travel on `dates` has to move to keep every rule and share no date with
// another trip. Returns none if that's past the end of the calendar. `wanted` has the days of it
// that each budget counts.
fn least_delay(budgets: [Budget], busy: Tally, dates: Span, wanted: [Tally]) -> Int? {
  require wanted.size == budgets.size
  spec too_late = places.last_day + 2 - dates.until
  claim if result is some(days) {
    0 <= days < too_late and is_clear(budgets, busy.spans, dates, wanted, days)
  }

  claim every fewer in 0..(result else too_late) {
    not is_clear(budgets, busy.spans, dates, wanted, fewer)
  }

  max_delay = places.last_day + 1 - dates.until
  var delay = 0
  while delay <= max_delay {
    // No delay that would have done is ever skipped.
    invariant every fewer in 0..delay { not is_clear(budgets, busy.spans, dates, wanted, fewer) }

    tried = delay
    if busy.count(dates.from + delay, dates.until + delay) > 0 { delay += 1 }
    for at, budget in budgets {
      invariant delay >= tried
        and every fewer in 0..delay { not is_clear(budgets, busy.spans, dates, wanted, fewer) }
      invariant if delay == tried {
        days_in(busy.spans, dates.from + delay, dates.until + delay) == 0
          and every done in 0..at { budgets[done].allows_delay(wanted[done].spans, delay) }
      }

      if delay > tried { break }
      delay = budget.skip_breaches(wanted[at], delay, max_delay)
    }

    if delay == tried { return delay }
  }

  none
}

// How many of the wanted days are in the window that ends on `last`, once they're delayed.
spec fn Budget.days_added(self, wanted: [Span], delay: Int, last: Day) -> Int {
  days_in(wanted, @rule.period.window_start(last) - delay, last + 1 - delay)
}

spec fn Budget.is_overdrawn(self, wanted: [Span], delay: Int, last: Day) -> Bool {
  added = @days_added(wanted, delay, last)
  added > 0 and days_in_window(@rule.period, @used.spans, last) + added > @rule.max_days
}

spec fn Budget.allows_delay(self, wanted: [Span], delay: Int) -> Bool {
  every last: Day { not @is_overdrawn(wanted, delay, last) }
}

// Returns `from` if the rule allows that delay. Otherwise every delay from there up to the result
// breaks the rule, and the result has yet to be tried.
fn Budget.skip_breaches(self, wanted: Tally, from: Int, max_delay: Int) -> Int {
  require 0 <= from <= max_delay
  claim result >= from and if result == from { @allows_delay(wanted.spans, from) }
  claim every skipped in from..result { not @allows_delay(wanted.spans, skipped) }

  if wanted.extent.from == wanted.extent.until { return from }

  var delay = from, last = wanted.extent.from + from
  while delay <= max_delay and last < wanted.extent.until + delay + @rule.period.longest() {
    invariant if delay == from {
      every earlier: Day {
        if earlier < last { not @is_overdrawn(wanted.spans, from, earlier) }
      }
    }

    window = window_ending(last, @rule.period, @used)
    added = wanted.count(window.first - delay, last + 1 - delay)
    if added > 0 and window.days + added > @rule.max_days { delay += 1 } else { last += 1 }
  }

  delay
}
