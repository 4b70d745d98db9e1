// What else the limits allow: how long each stay could last, and how soon the client could go.
part longest_stay, earliest_return, earliest_departure, proposals, departure_claims

import ./booking { Calendar, Trip, is_within_limit }
import ./days { Day, Span, Tally, days_before, days_in, is_counted }
import ./itineraries { Itinerary }
import ./limits { Purpose, Rule, max_rules }
import ./periods { longest_period }
import ./places { Country, TravelDay, Waypoint }
import ./windows { Window, days_in_window, days_to_spare, window_ending }

// `leave_by` is the last date on which the client could go straight home from this stop, or none
// if they can't be there at all.
pub data StayAdvice { country: Country, arrives: Day, leave_by: Day?, earliest_return: Day? }

// `earliest_departure` is the first date, from the one asked for, on which the whole trip fits.
pub data Advice { stays: List<StayAdvice>, earliest_departure: Day? }

// A rule, and the days that it counts already. `booked` has those of the other trips, which a
// longest stay or a departure has to fit beside. `with_taken` adds those of the trip that the
// client goes on, which a return comes after. A rule can't run out if it allows all of every
// window.
data Budget { rule: Rule, booked: List<Span>, with_taken: Tally, can_run_out: Bool }

// What came of the request for a trip. It's `too_late` if that was to change a trip that has begun,
// and doesn't fit. The client is then on the version that's given, and can't leave on another date.
pub type Outcome = refused | booked | too_late(Trip)

// The version of the trip that the client goes on, if any.
fn Outcome.taken(self, wanted: Trip) -> Trip? {
  match self {
    :refused => none
    :booked => wanted
    :too_late(trip) => trip
  }
}

// A return comes after the trip that's taken. If there's none, it's in place of the wanted trip.
// Either way it has the wanted purpose.
pub fn advise(calendar: Calendar, wanted: Trip, outcome: Outcome) -> Advice {
  claim result.stays.size == wanted.itinerary.legs.size - 1
  claim every stop, stay in result.stays {
    arrival = wanted.itinerary.legs[stop].arrival
    stay.country == arrival.country and stay.arrives == arrival.day()
  }

  claim every stop, stay in result.stays { is_longest_stay(calendar, wanted, stop, stay.leave_by) }

  claim every stay in result.stays {
    taken = outcome.taken(wanted)
    from = if taken is some(trip) { trip.itinerary.dates().until } else { stay.arrives }
    is_earliest_return(calendar, taken, wanted.purpose, stay.country, from, stay.earliest_return)
  }

  claim if result.earliest_departure is some(day) {
    outcome is not :too_late(_)
      and day >= wanted.itinerary.start().day()
      and fits_after(calendar, wanted, day - wanted.itinerary.start().day())
  }

  // No clear date on which the trip fits is passed over, unless the search may give up before it.
  claim every delay: Size {
    if outcome is not :too_late(_)
        and is_clear(calendar, wanted, delay)
        and fits_after(calendar, wanted, delay) {
      if result.earliest_departure is some(day) {
        day <= wanted.itinerary.start().day() + delay
      } else {
        may_give_up_before(calendar, wanted, delay)
      }
    }
  }

  taken = outcome.taken(wanted)
  busy = busy_days(calendar, taken)
  budgets = budgets_of(calendar, wanted.purpose, taken)
  prove every country: Country, day: Day {
    may_return(calendar, taken, wanted.purpose, country, day)
      == is_open(budgets, busy.spans, country, day)
  }

  stays = List.filled_by(wanted.itinerary.legs.size - 1, stop => {
    arrival = wanted.itinerary.legs[stop].arrival
    from = if taken is some(trip) { trip.itinerary.dates().until } else { arrival.day() }
    StayAdvice {
      country: arrival.country,
      arrives: arrival.day(),
      leave_by: leave_by(calendar, budgets, wanted, stop),
      earliest_return: earliest_day(budgets, busy, arrival.country, from),
    }
  })

  delay = if outcome is :too_late(_) { none } else { delay_to_fit(calendar, budgets, wanted) }
  Advice { stays, earliest_departure: delayed(wanted.itinerary.start().day(), delay) }
}

fn delayed(day: Day, delay: Int?) -> Day? { day + (try delay) }

// A budget for each rule that applies to a trip with this purpose.
fn budgets_of(calendar: Calendar, purpose: Purpose, taken: Trip?) -> List<Budget> {
  claim are_budgets_of(calendar, purpose, result) and result.size <= calendar.rules.size
  claim every budget in result {
    budget.with_taken.spans
      == if taken is some(trip) { budget.booked + trip.spans(budget.rule) } else { budget.booked }
  }

  budgets = calendar.rules.filter(((_, rule)) => rule.applies_to(purpose)).map(((_, rule)) => {
    booked = calendar.spans(rule)
    with_taken = if taken is some(trip) {
      Tally.of(booked + trip.spans(rule))
    } else {
      Tally.of(booked)
    }

    Budget { rule, booked, with_taken, can_run_out: rule.can_run_out() }
  })

  budgets.sorted_by(budget => budget.rule.period.longest())  // Short periods are cheaper to search.
}

spec fn are_budgets_of(calendar: Calendar, purpose: Purpose, budgets: [Budget]) -> Bool {
  (every (_, rule) in calendar.rules {
    if rule.applies_to(purpose) {
      any budget in budgets { budget.rule == rule }
    }
  })
    and (every budget in budgets {
      budget.rule.applies_to(purpose) and any (_, rule) in calendar.rules { budget.rule == rule }
    })
    and every budget in budgets {
      budget.booked == calendar.spans(budget.rule)
        and budget.can_run_out == budget.rule.can_run_out()
    }
}
