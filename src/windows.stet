// Looks through every window of a period that a trip touches.
import time
import ./days { Day, Span, Tally, days_in, is_counted }
import ./limits { Rule }
import ./periods { Period }

// The dates from `first` through `last`, how many of them count, and how many may.
pub data Window { first: time.DayNumber, last: Day, days: Int, max_days: Int }

// This is negative if the window is over the limit.
pub fn Window.days_to_spare(self) -> Int { @max_days - @days }

// How many days of the spans are in the window that ends on `last`.
pub spec fn days_in_window(period: Period, spans: [Span], last: Day) -> Int {
  days_in(spans, period.window_start(last), last + 1)
}

pub spec fn days_to_spare(rule: Rule, spans: [Span], last: Day) -> Int {
  rule.max_days(last) - days_in_window(rule.period, spans, last)
}

// It's one of the rule's windows, with these days counted in it.
pub spec fn Window.is_of(self, rule: Rule, spans: [Span]) -> Bool {
  @first == rule.period.window_start(@last)
    and @days == days_in_window(rule.period, spans, @last)
    and @max_days == rule.max_days(@last)
}

pub fn window_ending(last: Day, rule: Rule, travel: Tally) -> Window {
  claim result.first == rule.period.window_start(last) and result.last == last
  claim result.days == days_in_window(rule.period, travel.spans, last)
  claim result.max_days == rule.max_days(last)

  first = rule.period.window_start(last)
  Window {
    first,
    last,
    days: travel.count(first, last + 1),
    max_days: rule.max_days_from(first, last),
  }
}

// Of the windows that hold a day of `trip`, returns the one in which `travel` leaves the fewest
// days to spare, or the latest if several tie.
pub fn fullest(rule: Rule, trip: Tally, travel: Tally) -> Window? {
  claim every last: Day {
    if days_in_window(rule.period, trip.spans, last) > 0 {
      spare = days_to_spare(rule, travel.spans, last)
      result is some(window)
        and spare >= window.max_days - window.days
        and (spare > window.max_days - window.days or last <= window.last)
    }
  }

  claim if result is some(window) {
    days_in_window(rule.period, trip.spans, window.last) > 0
      and window.days == days_in_window(rule.period, travel.spans, window.last)
      and window.max_days == rule.max_days(window.last)
  }

  var best: Window? = none
  horizon = trip.extent.until + rule.period.longest()
  for last in trip.extent.from..horizon {
    window = window_ending(last, rule, travel)
    has_more_room = best is some(other) and window.days_to_spare() > other.days_to_spare()
    if trip.count(window.first, last + 1) > 0 and not has_more_room { best = window }
  }

  best
}

// Finds the first day of `trip` on which `travel` is over the limit, in a window that holds a day
// of `cause`. Returns the window that ends on that day.
pub fn first_breach(rule: Rule, trip: [Span], travel: Tally, cause: Tally) -> Window? {
  claim every day: Day {
    if is_counted(trip, day) and is_breach(rule, travel.spans, cause.spans, day) {
      result is not none
    }
  }

  claim if result is some(window) {
    is_counted(trip, window.last) and is_breach(rule, travel.spans, cause.spans, window.last)
  }

  for span in trip {
    for last in span.from..span.until {
      window = window_ending(last, rule, travel)
      if window.days > window.max_days and cause.count(window.first, last + 1) > 0 { return window }
    }
  }

  none
}

pub spec fn is_breach(rule: Rule, travel: [Span], cause: [Span], last: Day) -> Bool {
  days_to_spare(rule, travel, last) < 0 and days_in_window(rule.period, cause, last) > 0
}
