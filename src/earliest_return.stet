// How soon the client could return to a country.
part of advice

// The client may return on `first_day`, and on no earlier date since `from`. If it's none, they
// can't return in this century.
spec fn is_earliest_return(
  calendar: Calendar,
  taken: Trip?,
  purpose: Purpose,
  country: Country,
  from: Day,
  first_day: Day?,
) -> Bool {
  (if first_day is some(day) {
    from <= day <= places.last_day and may_return(calendar, taken, purpose, country, day)
  })
    and every day in from..(first_day else places.last_day + 1) {
      not may_return(calendar, taken, purpose, country, day)
    }
}

// Each earliest return is after the trip, and has a day to spare with the trip's days counted.
// `purpose` is that of the return, which may not be the trip's.
pub spec fn Advice.allows_for(self, calendar: Calendar, trip: Trip, purpose: Purpose) -> Bool {
  (every stay in @stays, (_, rule) in calendar.rules {
    if stay.earliest_return is some(day)
        and rule.applies_to(purpose)
        and rule.countries.has(stay.country) {
      has_day_to_spare(rule, calendar.spans(rule) + trip.spans(rule), day)
    }
  })
    and every stay in @stays {
      if stay.earliest_return is some(day) { day >= trip.itinerary.dates().until }
    }
}

// No trip is on that date, and every rule for the purpose and the country has a day to spare.
spec fn may_return(
  calendar: Calendar,
  taken: Trip?,
  purpose: Purpose,
  country: Country,
  day: Day,
) -> Bool {
  not is_away_on(calendar, taken, day) and every (_, rule) in calendar.rules {
    used = if taken is some(trip) {
      calendar.spans(rule) + trip.spans(rule)
    } else {
      calendar.spans(rule)
    }

    if rule.applies_to(purpose) and rule.countries.has(country) {
      has_day_to_spare(rule, used, day)
    }
  }
}

// Each window that holds the day is under the limit.
spec fn has_day_to_spare(rule: Rule, used: [Span], day: Day) -> Bool {
  every last: Day {
    if rule.period.window_start(last) <= day <= last {
      days_in_window(rule.period, used, last) < rule.max_days(last)
    }
  }
}

// On a date that isn't counted yet, a day to spare is just what a booking of that day needs.
pub proof fn spare_day_fits(rule: Rule, used: [Span], day: TravelDay) {
  require not is_counted(used, day)

  spec one_day = Span { from: day, until: day + 1 }
  claim has_day_to_spare(rule, used, day) == is_within_limit(rule, used, [one_day])

  prove every last: Day {
    added = Int(rule.period.window_start(last) <= day <= last)
    days_in_window(rule.period, [one_day], last) == added
      and days_in_window(rule.period, used + [one_day], last)
        == days_in_window(rule.period, used, last) + added
  } by {
    days.days_in_with(used, one_day, rule.period.window_start(last), last + 1)
  }
}

fn busy_days(calendar: Calendar, taken: Trip?) -> Tally {
  claim every day: Int {
    is_counted(result.spans, day) == is_away_on(calendar, taken, day)
  }

  var dates = calendar.trips.map(((_, trip)) => trip.itinerary.dates())
  if taken is some(trip) { dates.push(trip.itinerary.dates()) }
  Tally.of(dates)
}

spec fn is_away_on(calendar: Calendar, taken: Trip?, day: Int) -> Bool {
  (taken is some(own) and own.itinerary.dates().from <= day < own.itinerary.dates().until)
    or any (_, trip) in calendar.trips {
      trip.itinerary.dates().from <= day < trip.itinerary.dates().until
    }
}

spec fn is_open(budgets: [Budget], busy: [Span], country: Country, day: Day) -> Bool {
  not is_counted(busy, day) and every budget in budgets {
    if budget.rule.countries.has(country) {
      has_day_to_spare(budget.rule, budget.with_taken.spans, day)
    }
  }
}

// The first date with no trip on it, on which every rule for the country has a day to spare.
fn earliest_day(budgets: [Budget], busy: Tally, country: Country, from: Day) -> Day? {
  claim if result is some(day) {
    from <= day <= places.last_day and is_open(budgets, busy.spans, country, day)
  }

  claim every day in from..(result else places.last_day + 1) {
    not is_open(budgets, busy.spans, country, day)
  }

  var day: Int = from
  while day <= places.last_day {
    // No date that would have done is ever skipped.
    invariant from <= day and every sooner in from..min(day, places.last_day + 1) {
      not is_open(budgets, busy.spans, country, sooner)
    }

    next = if busy.count(day, day + 1) > 0 {
      day + 1
    } else {
      skip_full_days(budgets, country, day)
    }

    if next == day { return day }

    day = next
  }

  none
}

// Returns `from` if each rule for the country has a day to spare on it. Otherwise one of them has
// none on any date from there up to the result.
fn skip_full_days(budgets: [Budget], country: Country, from: TravelDay) -> Day {
  claim result >= from
  claim if result == from { is_open(budgets, [], country, from) }
  claim every day in from..result { not is_open(budgets, [], country, day) }

  for budget in budgets {
    if not budget.rule.countries.has(country) { continue }

    if budget.last_full_window(from) is some(last) { return last + 1 }
  }

  from
}

// The last day of the latest window that holds `day`, and has none to spare.
fn Budget.last_full_window(self, day: TravelDay) -> Day? {
  claim if result is none { has_day_to_spare(@rule, @with_taken.spans, day) }
  claim if result is some(last) {
    day <= last < day + @rule.period.longest()
      and every later in day..last + 1 { not has_day_to_spare(@rule, @with_taken.spans, later) }
  }

  for last in reverse day..day + @rule.period.longest() {
    window = window_ending(last, @rule, @with_taken)
    if window.first <= day and window.days >= window.max_days { return last }
  }

  none
}
