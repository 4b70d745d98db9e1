// How long a stop could last, if the client then went home.
part of advice

// The client may stay until each date from their arrival through `last_day`, and until no other.
spec fn is_longest_stay(calendar: Calendar, wanted: Trip, stop: Size, last_day: Day?) -> Bool {
  arrives = wanted.itinerary.legs[stop].arrival.day()
  (if last_day is some(last) { arrives <= last <= places.last_day }) and every day: TravelDay {
    if arrives <= day {
      may_stay(calendar, wanted, stop, day) == (last_day is some(last) and day <= last)
    }
  }
}

// The next trip doesn't leave before `day`, and each rule for the trip's purpose and the stop's
// country allows the stay.
spec fn may_stay(calendar: Calendar, wanted: Trip, stop: Size, day: TravelDay) -> Bool {
  arrival = wanted.itinerary.legs[stop].arrival
  is_free_until(calendar, arrival, day) and every (_, rule) in calendar.rules {
    if rule.applies_to(wanted.purpose) and rule.countries.has(arrival.country) {
      allows_stay(rule, calendar.spans(rule), wanted.itinerary, stop, day)
    }
  }
}

spec fn is_free_until(calendar: Calendar, arrival: Waypoint, day: TravelDay) -> Bool {
  next = next_departure(calendar, arrival.at) else return true
  arrival.at < next and day <= arrival.day_at(next)
}

// With the stops before it, a stay at this stop until `day` is within the rule's limit.
spec fn allows_stay(
  rule: Rule,
  booked: [Span],
  wanted: Itinerary,
  stop: Size,
  day: TravelDay,
) -> Bool {
  is_within_limit(rule, booked + rule.spans_before(wanted, stop), [rule.stay(wanted, stop, day)])
}

fn leave_by(calendar: Calendar, budgets: [Budget], wanted: Trip, stop: Size) -> Day? {
  require stop < wanted.itinerary.legs.size - 1
  proved require are_budgets_of(calendar, wanted.purpose, budgets)
  claim is_longest_stay(calendar, wanted, stop, result)

  arrival = wanted.itinerary.legs[stop].arrival
  prove every day: TravelDay {
    may_stay(calendar, wanted, stop, day)
      == (is_free_until(calendar, arrival, day) and every each in budgets {
        if each.rule.countries.has(arrival.country) {
          allows_stay(each.rule, each.booked, wanted.itinerary, stop, day)
        }
      })
  }

  var latest = try last_free_day(calendar, arrival)
  for done, budget in budgets {
    invariant arrival.day() <= latest
    invariant every day in arrival.day()..places.last_day + 1 {
      (day <= latest)
        == (is_free_until(calendar, arrival, day) and every each in budgets[..done] {
          if each.rule.countries.has(arrival.country) {
            allows_stay(each.rule, each.booked, wanted.itinerary, stop, day)
          }
        })
    }

    // A rule that can't run out would be searched to the end of the century, for every stop.
    if budget.can_run_out and budget.rule.countries.has(arrival.country) {
      latest = try budget.leave_by(wanted.itinerary, stop, latest)
    }
  }

  latest
}

// The last date, up to `latest`, until which this rule lets the client stay at a stop.
fn Budget.leave_by(self, wanted: Itinerary, stop: Size, latest: TravelDay) -> TravelDay? {
  require stop < wanted.legs.size - 1
  spec arrives = wanted.legs[stop].arrival.day()
  claim if result is some(last) { last <= latest and (last == latest or last >= arrives) }
  claim every day: TravelDay {
    if arrives <= day <= latest {
      allows_stay(@rule, @booked, wanted, stop, day) == (result is some(last) and day <= last)
    }
  }

  used = Tally.of(@booked + @rule.spans_before(wanted, stop))
  longest = @rule.stay(wanted, stop, latest)
  allowed = shorten_to_fit(@rule, used, longest)
  if allowed == longest { return latest }

  // An earlier stop, further east, may have reached a later date than this one has.
  shortest = @rule.stay(wanted, stop, wanted.legs[stop].arrival.day())
  if allowed.until < shortest.until { return none }

  allowed.until - 1 - @rule.days_past_leaving(wanted, stop)
}

// The date here on which the next confirmed trip leaves, or none if one is under way.
fn last_free_day(calendar: Calendar, arrival: Waypoint) -> TravelDay? {
  claim if result is some(last) { arrival.day() <= last }
  claim every day: TravelDay {
    if arrival.day() <= day {
      is_free_until(calendar, arrival, day) == (result is some(last) and day <= last)
    }
  }

  next = next_departure(calendar, arrival.at) else return places.last_day
  if next <= arrival.at { return none }

  day = min(arrival.day_at(next), places.last_day)
  if day < arrival.day() { none } else { day }
}

// When the first confirmed trip that isn't over at `moment` starts.
fn next_departure(calendar: Calendar, moment: Moment) -> Moment? {
  claim every (_, trip) in calendar.trips {
    if trip.itinerary.end().at > moment {
      result is some(next) and next <= trip.itinerary.start().at
    }
  }

  claim if result is some(next) {
    any (_, trip) in calendar.trips {
      trip.itinerary.end().at > moment and next == trip.itinerary.start().at
    }
  }

  var soonest: Moment? = none
  for (_, trip) in calendar.trips {
    start = trip.itinerary.start().at
    if trip.itinerary.end().at > moment { soonest = min(start, soonest else start) }
  }

  soonest
}

// A window that a stay fits also fits a shorter one, so one pass is enough.
fn shorten_to_fit(rule: Rule, used: Tally, longest: Span) -> Span {
  claim result.from == longest.from
    and min(longest.from, longest.until) <= result.until <= longest.until
  claim every stay: Span {
    if stay.from == longest.from and stay.until <= longest.until {
      is_within_limit(rule, used.spans, [stay]) == (stay.until <= result.until)
    }
  }

  // Chosen dates may let a stay run to the end of the century, so only their windows are searched.
  (reach, final) = (rule.period.longest(), rule.period.last_day())
  var stay = longest, last = max(stay.from, rule.period.first_day())
  while stay.from < stay.until and last < stay.until + reach and last <= final {
    invariant every earlier: Day {
      if earlier < last { not overfills(rule, used.spans, stay, earlier) }
    }

    invariant stay == longest or not is_within_limit(rule, used.spans, [
      Span { ..stay, until: min(stay.until + 1, longest.until) },
    ])

    window = window_ending(last, rule, used)
    (from, until) = (max(window.first, stay.from), min(last + 1, stay.until))
    proof days.days_in_with(used.spans, stay, window.first, last + 1)
    if from < until and window.days + until - from - used.count(from, until) > window.max_days {
      proof days.days_in_with(used.spans, Span { ..stay, until }, window.first, last + 1)
      prove every earlier: Day {
        if overfills(rule, used.spans, Span { ..stay, until: until - 1 }, earlier) {
          overfills(rule, used.spans, stay, earlier)
        }
      } by {
        longer_overfills(rule, used.spans, Span { ..stay, until: until - 1 }, stay, earlier)
      }

      stay.until = until - 1
    } else {
      last += 1
    }
  }

  prove every day: Day { not overfills(rule, used.spans, stay, day) } by {
    days.days_in_with(used.spans, stay, rule.period.window_start(day), day + 1)
  }

  prove every other: Span {
    if other.from == longest.from and other.until <= longest.until {
      is_within_limit(rule, used.spans, [other]) == (other.until <= stay.until)
    }
  } by {
    shorter_fits(rule, used.spans, other, stay)
  }

  stay
}

// The window that ends on `last` holds a day of the stay, and is over the limit.
spec fn overfills(rule: Rule, used: [Span], stay: Span, last: Day) -> Bool {
  days_in_window(rule.period, [stay], last) > 0
    and days_in_window(rule.period, used + [stay], last) > rule.max_days(last)
}

proof fn longer_overfills(rule: Rule, used: [Span], shorter: Span, longer: Span, last: Day) {
  require shorter.from == longer.from and shorter.until <= longer.until
  claim if overfills(rule, used, shorter, last) { overfills(rule, used, longer, last) }
}

proof fn shorter_fits(rule: Rule, used: [Span], shorter: Span, longer: Span) {
  claim if shorter.from == longer.from
      and shorter.until <= longer.until
      and is_within_limit(rule, used, [longer]) {
    is_within_limit(rule, used, [shorter])
  }
}
