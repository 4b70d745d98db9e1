// The terms and lemmas for the claims in earliest_departure.stet and proposals.stet.
part of advice

// After this delay the trip is still in the century, shares no date with another, and keeps every
// rule on steady clocks. These are the delays that should be proposed.
spec fn is_clear(calendar: Calendar, wanted: Trip, delay: Int) -> Bool {
  delay >= 1
    and wanted.itinerary.dates().until + delay <= places.last_day + 1
    and is_free_after(calendar, wanted, delay)
    and every (_, rule) in calendar.rules {
      if rule.applies_to(wanted.purpose) {
        allows_delay(rule, calendar.spans(rule), steady_spans(rule, wanted.itinerary), delay)
      }
    }
}

spec fn is_free_after(calendar: Calendar, wanted: Trip, delay: Int) -> Bool {
  dates = wanted.itinerary.dates()
  every day in dates.from + delay..dates.until + delay { not is_away_on(calendar, none, day) }
}

// The trip is over a year long, the file is over its quota, or a year's worth of sooner delays are
// clear.
spec fn may_give_up_before(calendar: Calendar, wanted: Trip, delay: Int) -> Bool {
  wanted.itinerary.dates().until - wanted.itinerary.dates().from > 366
    or calendar.rules.size > 20
    or any tried: List<Size> {
      tried.size == 366 and are_clear_before(calendar, wanted, tried, delay)
    }
}

spec fn are_clear_before(calendar: Calendar, wanted: Trip, tried: [Size], delay: Int) -> Bool {
  is_rising(tried) and every each in tried { each < delay and is_clear(calendar, wanted, each) }
}

// With the booked days, the delayed spans keep the rule in every window that they touch.
spec fn allows_delay(rule: Rule, booked: [Span], spans: [Span], delay: Int) -> Bool {
  every last: Day {
    added = days_in(spans, rule.period.window_start(last) - delay, last + 1 - delay)
    if added > 0 {
      days_in_window(rule.period, booked, last) + added <= rule.max_days(last)
    }
  }
}

// The window holds a day of the spans once they're delayed, and can't spare as many as it holds.
spec fn is_overdrawn(window: Window, spans: [Span], delay: Int) -> Bool {
  added = days_in(spans, window.first - delay, window.last + 1 - delay)
  added > 0 and window.days + added > window.max_days
}

spec fn is_rising(delays: [Size]) -> Bool {
  every later in 0..delays.size, sooner in 0..later { delays[sooner] < delays[later] }
}

spec fn Hurdle.is_for(self, calendar: Calendar, wanted: Trip) -> Bool {
  @rule.applies_to(wanted.purpose)
    and (any (_, rule) in calendar.rules { rule == @rule })
    and @has_windows_of(calendar.spans(@rule))
}

spec fn Hurdle.has_windows_of(self, booked: [Span]) -> Bool {
  every window in @windows { window.is_of(@rule, booked) }
}

spec fn Hurdle.allows(self, delay: Int) -> Bool {
  every window in @windows { not is_overdrawn(window, @steady, delay) }
}

// The trip shares no date with another, so each day of it that's counted adds to the booked ones.
proof fn spoiled_does_not_fit(
  calendar: Calendar,
  wanted: Trip,
  hurdle: Hurdle,
  later: Itinerary,
  delay: Int,
) {
  require hurdle.is_for(calendar, wanted) and is_free_after(calendar, wanted, delay)
  require wanted.itinerary.delayed(delay) == later
  require any window in hurdle.windows { is_overdrawn(window, hurdle.rule.spans(later), 0) }

  spec booked = calendar.spans(hurdle.rule)
  spec added = hurdle.rule.spans(later)
  claim not fits_after(calendar, wanted, delay)

  prove later.dates().from == wanted.itinerary.dates().from + delay
  prove later.dates().until == wanted.itinerary.dates().until + delay
  prove every day: Int {
    if is_counted(booked, day) { is_away_on(calendar, none, day) }
  }

  prove every day: Int {
    if is_counted(added, day) { not is_counted(booked, day) }
  }

  prove every window in hurdle.windows {
    days_in_window(hurdle.rule.period, booked + added, window.last)
      == window.days + days_in_window(hurdle.rule.period, added, window.last)
  } by {
    days.days_in_apart(booked, added, window.first, window.last + 1)
  }

  prove not is_within_limit(hurdle.rule, booked, added)
  prove Trip { ..wanted, itinerary: later }.spans(hurdle.rule) == added
}

// `first` and `last` each begin `step` counted days in a row. This ties the test in
// `bar_delays_into` to the number of counted days in `from..until`.
proof fn runs_overdraw(spans: [Span], first: Int, last: Int, step: Int, from: Int, until: Int) {
  require step >= 1
  require days_before(spans, first + step) == days_before(spans, first) + step
  require days_before(spans, last + step) == days_before(spans, last) + step
  require days_before(spans, first) <= days_before(spans, last)

  spec is_over = days_in(spans, from, until) > days_before(spans, last) - days_before(spans, first)
  spec is_hit = last - first < until - from and from < first + step and last < until
  claim if is_hit { is_over }
  claim if is_over and 0 <= days_before(spans, from) - days_before(spans, first) < step { is_hit }
}
