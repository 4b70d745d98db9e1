// How soon a trip that doesn't fit could leave, with the same local times. A *delay* is the number
// of days by which all of its dates move.
//
// This runs inside a change to the store, which has about a second. That's too little to check the
// whole file for each delay, so the search has three stages:
// 1. The trip is counted once on *steady* clocks, as if none changed during it, so that a delay
//    just moves its counted days. The *proposals* are the delays after which those days keep every
//    rule, and the trip shares no date with another. proposals.stet finds them all in one pass.
// 2. Each proposal is tried in turn on the real clocks. It's *spoiled* if they skip one of the
//    trip's times or put two out of order, or make it overlap another trip or break a rule, as when
//    they lengthen a connection.
// 3. A proposal that isn't spoiled gets the check that a booking gets, which decides.
//
// So a delay that fits only because of a change of the clocks is never found. The search also gives
// up after `max_proposals`, or once it has spent `max_steps` on rules that spoil them.
//
// departure_claims.stet defines the terms that the claims use, and has their lemmas.
part of advice

const days_in_a_year = 366

// Clocks repeat each year. If they spoil this many proposals, a zone has changed for good.
const max_proposals = days_in_a_year

// Trying a rule on a proposal tallies and scans each date of the trip, and reads a period's worth
// of windows after it.
fn steps_to_try(trip_days: Int, period_days: Int) -> Int { 2 * trip_days + period_days }

// A trip of a year can be tried under each of a file's rules on every proposal, which takes
// 366 * 20 * 4,452 steps. Rounded up, that's 33 million.
const max_steps: Int =
  (max_proposals * max_rules * steps_to_try(days_in_a_year, longest_period)).round_up(1_000_000)

fn delay_to_fit(calendar: Calendar, budgets: [Budget], wanted: Trip) -> Int? {
  proved require are_budgets_of(calendar, wanted.purpose, budgets)
  proved require budgets.size <= calendar.rules.size
  claim if result is some(delay) {
    (delay == 0 or is_clear(calendar, wanted, delay)) and fits_after(calendar, wanted, delay)
  }

  claim if fits_after(calendar, wanted, 0) { result == 0 }
  claim every delay: Size {
    if is_clear(calendar, wanted, delay) and fits_after(calendar, wanted, delay) {
      if result is some(found) {
        found <= delay
      } else {
        may_give_up_before(calendar, wanted, delay)
      }
    }
  }

  if fits_after(calendar, wanted, 0) { return 0 }

  hurdles = hurdles_of(budgets, wanted.itinerary)
  (busy, dates) = (busy_days(calendar, none), wanted.itinerary.dates())
  proposals = propose(hurdles, busy, dates)
  prove every delay: Size {
    is_free_after(calendar, wanted, delay)
      == (days_in(busy.spans, dates.from + delay, dates.until + delay) == 0)
  }

  // No clear delay is skipped, and no other is proposed.
  prove every delay: Size { proposals.has(delay) == is_clear(calendar, wanted, delay) }

  tried = proposals.first_items(max_proposals)
  prove every delay in proposals {
    tried.has(delay) or (tried.size == 366 and are_clear_before(calendar, wanted, tried, delay))
  }

  first_that_fits(calendar, wanted, hurdles, tried)
}

// Whether the trip would be confirmed, if it were asked for with each of its dates that much later.
fn fits_after(calendar: Calendar, wanted: Trip, delay: Int) -> Bool {
  wanted.itinerary.delayed(delay) is some(later)
    and calendar.check(Trip { ..wanted, itinerary: later }).fits()
}

// Stages 2 and 3, on proposals that are in order.
fn first_that_fits(
  calendar: Calendar,
  wanted: Trip,
  take hurdles: List<Hurdle>,
  proposals: [Size],
) -> Int? {
  proved require every hurdle in hurdles { hurdle.is_for(calendar, wanted) }
  proved require is_rising(proposals)
    and every delay in proposals { is_free_after(calendar, wanted, delay) }
  claim if result is some(delay) { proposals.has(delay) and fits_after(calendar, wanted, delay) }

  // Only a trip of over a year can run out of steps.
  spec trip_days = wanted.itinerary.dates().until - wanted.itinerary.dates().from
  spec has_enough_steps = trip_days <= days_in_a_year
    and (old hurdles).size <= max_rules
    and proposals.size <= max_proposals
  claim every delay in proposals {
    if fits_after(calendar, wanted, delay) {
      if result is some(found) { found <= delay } else { not has_enough_steps }
    }
  }

  dates = wanted.itinerary.dates()
  var steps = 0
  for done, delay in proposals {
    invariant every hurdle in hurdles { hurdle.is_for(calendar, wanted) }
    invariant hurdles.size == (old hurdles).size
    invariant every at in 0..done { not fits_after(calendar, wanted, proposals[at]) }
    invariant if has_enough_steps {
      steps <= done * max_rules * steps_to_try(days_in_a_year, longest_period)
    }

    later = wanted.itinerary.delayed(delay) else continue
    if calendar.trips.any(((_, other)) => other.itinerary.overlaps(later)) { continue }

    if hurdles.find_where(hurdle => hurdle.spoils(later, delay)) is some(at) {
      proof spoiled_does_not_fit(calendar, wanted, hurdles[at], later, delay)
      steps += steps_to_try_all(hurdles[..at + 1], dates.until - dates.from)
      if steps > max_steps { break }

      // The rule that spoils one proposal may well spoil the next.
      hurdles[..at + 1].rotate_right(1)
    } else if fits_after(calendar, wanted, delay) {
      return delay
    }
  }

  none
}

fn steps_to_try_all(hurdles: [Hurdle], trip_days: Int) -> Int {
  claim if trip_days <= days_in_a_year {
    result <= hurdles.size * steps_to_try(days_in_a_year, longest_period)
  }

  hurdles.sum(hurdle => steps_to_try(trip_days, hurdle.rule.period.longest()))
}

// Whether the real clocks make the trip break this rule after a proposal. That can only be in a
// window that holds a day which they add to the steady ones.
fn Hurdle.spoils(self, later: Itinerary, delay: Int) -> Bool {
  claim if result {
    any window in @windows { is_overdrawn(window, @rule.spans(later), 0) }
  }

  spans = @rule.spans(later)
  added = spans.filter(span => {
    not @steady.any(usual => usual.from + delay <= span.from and span.until <= usual.until + delay)
  })

  first = added.map(span => span.from).min() else return false
  until = added.map(span => span.until).max() else return false
  counted = Tally.of(spans)
  for window in @windows[@windows.partition_point(each => each.last < first)..] {
    if window.first >= until { break }
    if counted.count(window.first, window.last + 1) > max(window.days_to_spare(), 0) { return true }
  }

  false
}
