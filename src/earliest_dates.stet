// How soon the client could return to a country, or take a trip that was refused.
part of advice

// The client may return on `first_day`, and on no earlier date since `from`. If it's none, they
// can't return in this century.
spec fn is_earliest_return(
  calendar: Calendar,
  taken: Trip?,
  purpose: Purpose,
  country: Country,
  from: Day,
  first_day: Day?,
) -> Bool {
  (if first_day is some(day) {
    from <= day <= places.last_day and may_return(calendar, taken, purpose, country, day)
  })
    and every day in from..(first_day else places.last_day + 1) {
      not may_return(calendar, taken, purpose, country, day)
    }
}

// Each earliest return is after the trip, and has a day to spare with the trip's days counted.
// `purpose` is that of the return, which may not be the trip's.
pub spec fn Advice.allows_for(self, calendar: Calendar, trip: Trip, purpose: Purpose) -> Bool {
  (every stay in @stays, (_, rule) in calendar.rules {
    if stay.earliest_return is some(day)
        and rule.applies_to(purpose)
        and rule.countries.has(stay.country) {
      has_day_to_spare(rule, calendar.spans(rule) + trip.spans(rule), day)
    }
  })
    and every stay in @stays {
      if stay.earliest_return is some(day) { day >= trip.itinerary.dates().until }
    }
}

// No trip is on that date, and every rule for the purpose and the country has a day to spare.
spec fn may_return(
  calendar: Calendar,
  taken: Trip?,
  purpose: Purpose,
  country: Country,
  day: Day,
) -> Bool {
  not is_away_on(calendar, taken, day) and every (_, rule) in calendar.rules {
    used = if taken is some(trip) {
      calendar.spans(rule) + trip.spans(rule)
    } else {
      calendar.spans(rule)
    }

    if rule.applies_to(purpose) and rule.countries.has(country) {
      has_day_to_spare(rule, used, day)
    }
  }
}

// Each window that holds the day is under the limit.
spec fn has_day_to_spare(rule: Rule, used: [Span], day: Day) -> Bool {
  every last: Day {
    if rule.period.window_start(last) <= day <= last {
      days_in_window(rule.period, used, last) < rule.max_days(last)
    }
  }
}

// On a date that isn't counted yet, a day to spare is just what a booking of that day needs.
pub proof fn spare_day_fits(rule: Rule, used: [Span], day: TravelDay) {
  require not is_counted(used, day)

  spec one_day = Span { from: day, until: day + 1 }
  claim has_day_to_spare(rule, used, day) == is_within_limit(rule, used, [one_day])

  prove every last: Day {
    added = Int(rule.period.window_start(last) <= day <= last)
    days_in_window(rule.period, [one_day], last) == added
      and days_in_window(rule.period, used + [one_day], last)
        == days_in_window(rule.period, used, last) + added
  } by {
    days.days_in_with(used, one_day, rule.period.window_start(last), last + 1)
  }
}

fn busy_days(calendar: Calendar, taken: Trip?) -> Tally {
  claim every day: Int {
    is_counted(result.spans, day) == is_away_on(calendar, taken, day)
  }

  var dates = calendar.trips.map(((_, trip)) => trip.itinerary.dates())
  if taken is some(trip) { dates.push(trip.itinerary.dates()) }
  Tally.of(dates)
}

spec fn is_away_on(calendar: Calendar, taken: Trip?, day: Int) -> Bool {
  (taken is some(own) and own.itinerary.dates().from <= day < own.itinerary.dates().until)
    or any (_, trip) in calendar.trips {
      trip.itinerary.dates().from <= day < trip.itinerary.dates().until
    }
}

spec fn is_open(budgets: [Budget], busy: [Span], country: Country, day: Day) -> Bool {
  not is_counted(busy, day) and every budget in budgets {
    if budget.rule.countries.has(country) { has_day_to_spare(budget.rule, budget.used.spans, day) }
  }
}

// The first date with no trip on it, on which every rule for the country has a day to spare.
fn earliest_day(budgets: [Budget], busy: Tally, country: Country, from: Day) -> Day? {
  claim if result is some(day) {
    from <= day <= places.last_day and is_open(budgets, busy.spans, country, day)
  }

  claim every day in from..(result else places.last_day + 1) {
    not is_open(budgets, busy.spans, country, day)
  }

  dates = Span { from, until: from + 1 }
  wanted = budgets.map(budget => Tally.of([dates].filter(_ => budget.rule.countries.has(country))))
  prove every at, budget in budgets, day in from..places.last_day + 1 {
    budget.allows_delay(wanted[at].spans, day - from)
      == (if budget.rule.countries.has(country) {
        has_day_to_spare(budget.rule, budget.used.spans, day)
      })
  } by {
    one_day_fits(budget, wanted[at].spans, dates, day)
  }

  prove every day in from..places.last_day + 1 {
    is_clear(budgets, busy.spans, dates, wanted, day - from)
      == is_open(budgets, busy.spans, country, day)
  }

  delayed(from, least_delay(budgets, busy, dates, wanted, at_least: 0))
}

proof fn one_day_fits(budget: Budget, wanted: [Span], dates: Span, day: Day) {
  require dates.until == dates.from + 1
  claim if wanted == [] { budget.allows_delay(wanted, day - dates.from) }
  claim if wanted == [dates] {
    budget.allows_delay(wanted, day - dates.from)
      == has_day_to_spare(budget.rule, budget.used.spans, day)
  }

  spec delay = day - dates.from
  prove every last: Day {
    budget.days_added([dates], delay, last)
      == Int(budget.rule.period.window_start(last) <= day <= last)
  } by {
    days.days_in_with([], dates, budget.rule.period.window_start(last) - delay, last + 1 - delay)
  }
}

fn delayed(day: Day, delay: Int?) -> Day? { day + (try delay) }

// After this delay, travel on `dates` shares no date with another trip, and keeps every rule.
spec fn is_clear(
  budgets: [Budget],
  busy: [Span],
  dates: Span,
  wanted: [Tally],
  delay: Int,
) -> Bool {
  days_in(busy, dates.from + delay, dates.until + delay) == 0 and every at, budget in budgets {
    at < wanted.size and budget.allows_delay(wanted[at].spans, delay)
  }
}

// The fewest days by which travel on `dates` has to move to keep every rule and share no date with
// another trip. Returns none if that's past the end of the calendar. `wanted` has the days of it
// that each budget counts.
fn least_delay(
  budgets: [Budget],
  busy: Tally,
  dates: Span,
  wanted: [Tally],
  at_least: Size,
) -> Int? {
  require wanted.size == budgets.size
  spec too_late = places.last_day + 2 - dates.until
  claim if result is some(days) {
    at_least <= days < too_late and is_clear(budgets, busy.spans, dates, wanted, days)
  }

  claim every fewer in at_least..(result else too_late) {
    not is_clear(budgets, busy.spans, dates, wanted, fewer)
  }

  max_delay = places.last_day + 1 - dates.until
  var delay: Int = at_least
  while delay <= max_delay {
    // No delay that would have done is ever skipped.
    invariant every fewer in at_least..delay {
      not is_clear(budgets, busy.spans, dates, wanted, fewer)
    }

    tried = delay
    if busy.count(dates.from + delay, dates.until + delay) > 0 { delay += 1 }
    for at, budget in budgets {
      invariant delay >= tried and every fewer in at_least..delay {
        not is_clear(budgets, busy.spans, dates, wanted, fewer)
      }

      invariant if delay == tried {
        days_in(busy.spans, dates.from + delay, dates.until + delay) == 0
          and every done in 0..at { budgets[done].allows_delay(wanted[done].spans, delay) }
      }

      if delay > tried { break }
      delay = budget.skip_breaches(wanted[at], delay, max_delay)
    }

    if delay == tried { return delay }
  }

  none
}

// How many of the wanted days are in the window that ends on `last`, once they're delayed.
spec fn Budget.days_added(self, wanted: [Span], delay: Int, last: Day) -> Int {
  days_in(wanted, @rule.period.window_start(last) - delay, last + 1 - delay)
}

spec fn Budget.is_overdrawn(self, wanted: [Span], delay: Int, last: Day) -> Bool {
  added = @days_added(wanted, delay, last)
  added > 0 and days_in_window(@rule.period, @used.spans, last) + added > @rule.max_days(last)
}

spec fn Budget.allows_delay(self, wanted: [Span], delay: Int) -> Bool {
  every last: Day { not @is_overdrawn(wanted, delay, last) }
}

// Returns `from` if the rule allows that delay. Otherwise every delay from there up to the result
// breaks the rule, and the result has yet to be tried.
fn Budget.skip_breaches(self, wanted: Tally, from: Int, max_delay: Int) -> Int {
  require 0 <= from <= max_delay
  claim result >= from and if result == from { @allows_delay(wanted.spans, from) }
  claim every skipped in from..result { not @allows_delay(wanted.spans, skipped) }

  if wanted.extent.from == wanted.extent.until { return from }

  var delay = from, last = wanted.extent.from + from
  while delay <= max_delay and last < wanted.extent.until + delay + @rule.period.longest() {
    invariant if delay == from {
      every earlier: Day {
        if earlier < last { not @is_overdrawn(wanted.spans, from, earlier) }
      }
    }

    window = window_ending(last, @rule, @used)
    added = wanted.count(window.first - delay, last + 1 - delay)
    if added > 0 and window.days + added > window.max_days { delay += 1 } else { last += 1 }
  }

  delay
}
