// A slow, plain account of how days are counted, written from README.md and NOTES.md. Tests compare
// the real code with it, so it mustn't call any of that code.
import time { Date }
import ./itineraries { Leg }
import ./limits { Rule }
import ./periods { Period }
import ./places { Waypoint }

pub fn day_of(waypoint: Waypoint) -> Int { waypoint.local.date.day_number() }

// Each unbroken time in a rule's countries, as its arrivals and departures. A connection that the
// rule lets off is left out.
pub fn stays(rule: Rule, legs: [Leg]) -> List<List<Waypoint>> {
  runs = List
    .filled_by(legs.size - 1, stop => stop)
    .split_where(stop => not rule.countries.has(legs[stop].arrival.country))
  var found = List<List<Waypoint>>()
  for stops in runs {
    if stops is [only] and legs[only].is_transit and not rule.counts_transit {
      if legs[only + 1].departure.at < legs[only].arrival.at + 1h * rule.transit_hours { continue }
    }

    if not stops.is_empty() {
      found.push(stops.flat_map(stop => [copy legs[stop].arrival, copy legs[stop + 1].departure]))
    }
  }

  found
}

pub fn days_of_stay(rule: Rule, stay: [Waypoint]) -> List<Int> {
  dates = stay.map(waypoint => day_of(waypoint)).sorted()
  List.filled_by(dates[dates.size - 1] - dates[0] + 1, at => dates[0] + at).filter(day => {
    saw_start = stay.any(each => day_of(each) < day or (day_of(each) == day and each.starts_day))
    saw_end = stay.any(each => day_of(each) > day)
    match rule.counts {
      :partial_days => true
      :midnights => saw_end
      :whole_days => saw_start and saw_end
    }
  })
}

// The days of a trip that a rule counts, in order and with none twice.
pub fn counted_days(rule: Rule, legs: [Leg]) -> List<Int> {
  Set.of(stays(rule, legs).flat_map(stay => days_of_stay(rule, stay))).keys().sorted()
}

pub fn is_in_window(period: Period, day: Int, last: Int) -> Bool {
  if day > last { return false }

  match period {
    :days(count) => last - day < count
    :months(count) => {
      (date, end) = (Date.from_day_number(day), Date.from_day_number(last))
      (date.year * 12 + date.month + count, date.day) > (end.year * 12 + end.month, end.day)
    }
    :year_from(first) => {
      years = [day, last].map(each => {
        date = Date.from_day_number(each)
        date.year - Int((date.month, date.day) < (first.month, first.day))
      })

      years[0] == years[1]
    }
  }
}
