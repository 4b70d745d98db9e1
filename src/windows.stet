// Looks through every window of a period that a trip touches.
import time
import ./days { Day, Span, Tally, days_in, is_counted }
import ./periods { Period }

// The dates from `first` through `last`, and how many of them count.
pub data Window { first: time.DayNumber, last: Day, days: Int }

// How many days of the spans are in the window that ends on `last`.
pub spec fn days_in_window(period: Period, spans: [Span], last: Day) -> Int {
  days_in(spans, period.window_start(last), last + 1)
}

pub fn window_ending(last: Day, period: Period, travel: Tally) -> Window {
  claim result.first == period.window_start(last) and result.last == last
  claim result.days == days_in_window(period, travel.spans, last)

  first = period.window_start(last)
  Window { first, last, days: travel.count(first, last + 1) }
}

// Of the windows that hold a day of `trip`, returns the one with the most days of `travel`, or the
// latest if several tie.
pub fn fullest(period: Period, trip: Tally, travel: Tally) -> Window? {
  claim every last: Day {
    if days_in_window(period, trip.spans, last) > 0 {
      result is some(window) and days_in_window(period, travel.spans, last) <= window.days
    }
  }

  claim if result is some(window) {
    days_in_window(period, trip.spans, window.last) > 0
      and window.days == days_in_window(period, travel.spans, window.last)
  }

  var best: Window? = none
  horizon = trip.extent.until + period.longest()
  for last in trip.extent.from..horizon {
    window = window_ending(last, period, travel)
    if trip.count(window.first, last + 1) > 0 and window.days >= (best?.days else 0) {
      best = window
    }
  }

  best
}

// Finds the first day of `trip` on which `travel` is over the limit, in a window that holds a day
// of `cause`. Returns the window that ends on that day.
pub fn first_breach(
  period: Period,
  max_days: Int,
  trip: [Span],
  travel: Tally,
  cause: Tally,
) -> Window? {
  claim every day: Day {
    if is_counted(trip, day) and is_breach(period, max_days, travel.spans, cause.spans, day) {
      result is not none
    }
  }

  claim if result is some(window) {
    is_counted(trip, window.last)
      and is_breach(period, max_days, travel.spans, cause.spans, window.last)
  }

  for span in trip {
    for last in span.from..span.until {
      window = window_ending(last, period, travel)
      if window.days > max_days and cause.count(window.first, last + 1) > 0 { return window }
    }
  }

  none
}

pub spec fn is_breach(
  period: Period,
  max_days: Int,
  travel: [Span],
  cause: [Span],
  last: Day,
) -> Bool {
  days_in_window(period, travel, last) > max_days and days_in_window(period, cause, last) > 0
}
