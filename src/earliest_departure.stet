// How soon a trip that doesn't fit could leave, with the same local times. A *delay* is the number
// of days by which all of its dates move.
//
// This runs inside a change to the store, which has about a second. That's too little to check the
// whole file for each delay, so the search has three stages:
// 1. The trip is counted once on *steady* clocks, as if none changed during it, so that a delay
//    just moves its counted days. The *proposals* are the delays after which those days keep every
//    rule, and the trip shares no date with another. proposals.stet finds them all in one pass.
// 2. Each proposal is tried in turn on the real clocks. It's *spoiled* if they skip one of the
//    trip's times or put two out of order, or make it overlap another trip or break a rule, as when
//    they lengthen a connection.
// 3. A proposal that isn't spoiled gets the check that a booking gets, which decides.
//
// So a delay that fits only because of a change of the clocks is never found. The search also gives
// up after `max_proposals`, or once it has spent `max_steps` on rules that spoil them.
part of advice

const days_in_a_year = 366

// Clocks repeat each year. If they spoil this many proposals, a zone has changed for good.
const max_proposals = days_in_a_year

// Trying a rule on a proposal tallies and scans each date of the trip, and reads a period's worth
// of windows after it.
fn steps_to_try(trip_days: Int, period_days: Int) -> Int { 2 * trip_days + period_days }

// A trip of a year can be tried under each of a file's rules on every proposal, which takes
// 366 * 20 * 4,452 steps. Rounded up, that's 33 million.
const max_steps: Int =
  (max_proposals * max_rules * steps_to_try(days_in_a_year, longest_period)).round_up(1_000_000)

fn delay_to_fit(calendar: Calendar, budgets: [Budget], wanted: Trip) -> Int? {
  claim if result is some(delay) { delay >= 0 and fits_after(calendar, wanted, delay) }

  if fits_after(calendar, wanted, 0) { return 0 }

  hurdles = hurdles_of(budgets, wanted.itinerary)
  proposals = propose(hurdles, busy_days(calendar, none), wanted.itinerary.dates())
  first_that_fits(calendar, wanted, hurdles, proposals.first_items(max_proposals))
}

// Whether the trip would be confirmed, if it were asked for with each of its dates that much later.
fn fits_after(calendar: Calendar, wanted: Trip, delay: Int) -> Bool {
  wanted.itinerary.delayed(delay) is some(later)
    and calendar.check(Trip { ..wanted, itinerary: later }).fits()
}

// Stages 2 and 3.
fn first_that_fits(
  calendar: Calendar,
  wanted: Trip,
  take hurdles: List<Hurdle>,
  proposals: [Size],
) -> Int? {
  dates = wanted.itinerary.dates()
  var steps = 0
  for delay in proposals {
    later = wanted.itinerary.delayed(delay) else continue
    if calendar.trips.any(((_, other)) => other.itinerary.overlaps(later)) { continue }

    if hurdles.find_where(hurdle => hurdle.spoils(later, delay)) is some(at) {
      steps += hurdles[..at + 1].sum(tried => {
        steps_to_try(dates.until - dates.from, tried.rule.period.longest())
      })

      if steps > max_steps { break }

      // The rule that spoils one proposal may well spoil the next.
      hurdles[..at + 1].rotate_right(1)
    } else if fits_after(calendar, wanted, delay) {
      return delay
    }
  }

  none
}

// Whether the real clocks make the trip break this rule after a proposal. That can only be in a
// window that holds a day which they add to the steady ones.
fn Hurdle.spoils(self, later: Itinerary, delay: Int) -> Bool {
  spans = @rule.spans(later)
  added = spans.filter(span => {
    not @steady.any(usual => usual.from + delay <= span.from and span.until <= usual.until + delay)
  })

  first = added.map(span => span.from).min() else return false
  until = added.map(span => span.until).max() else return false
  counted = Tally.of(spans)
  for window in @windows[@windows.partition_point(each => each.last < first)..] {
    if window.first >= until { break }
    if counted.count(window.first, window.last + 1) > max(window.days_to_spare(), 0) { return true }
  }

  false
}
