// How soon a trip that doesn't fit could leave. This runs inside a change to the store, which has
// about a second. So each rule's windows are worked out once, and no date is tried on the whole
// file unless it's going to fit.
part of advice

// Clocks repeat each year. If they spoil this many dates, a zone has changed for good.
const max_proposals = 366

// Trying a rule on a date takes up to two steps for each date of the trip, and one for each of its
// period. This is enough to try 20 rules on every proposal for a trip of a year, or one for any.
const max_steps = 33_000_000

// The search only proposes a date, and the check that a booking gets decides.
fn delay_to_fit(calendar: Calendar, budgets: [Budget], wanted: Trip) -> Int? {
  claim if result is some(delay) { delay >= 0 and fits_after(calendar, wanted, delay) }

  if fits_after(calendar, wanted, 0) { return 0 }

  (trip, dates) = (wanted.itinerary, wanted.itinerary.dates())
  var hurdles = budgets
    .filter(budget => trip.legs.any(leg => budget.rule.countries.has(leg.arrival.country)))
    .map(budget => Hurdle.of(budget, trip))
  var steps = 0
  length = dates.until - dates.from
  for delay in steady_delays(hurdles, busy_days(calendar, none), dates).first_items(max_proposals) {
    later = trip.delayed(delay) else continue
    if calendar.trips.any(((_, other)) => other.itinerary.overlaps(later)) { continue }

    if hurdles.find_where(hurdle => hurdle.is_spoiled(later, delay)) is some(at) {
      steps += hurdles[..at + 1].sum(each => 2 * length + each.rule.period.longest())
      if steps > max_steps { break }

      hurdles[..at + 1].rotate_right(1)  // The rule that spoils one date may well spoil the next.
    } else if fits_after(calendar, wanted, delay) {
      return delay
    }
  }

  none
}

// Whether the trip would be confirmed, if it were asked for with each of its dates that much later.
fn fits_after(calendar: Calendar, wanted: Trip, delay: Int) -> Bool {
  wanted.itinerary.delayed(delay) is some(later)
    and calendar.check(Trip { ..wanted, itinerary: later }).fits()
}

// A rule, the days of a trip that it counts on steady clocks, and those of its windows that the
// trip could put over the limit if it left later, in order.
data Hurdle { rule: Rule, steady: List<Span>, windows: List<Window> }

fn Hurdle.of(budget: Budget, trip: Itinerary) -> Hurdle {
  (rule, booked, dates) = (budget.rule, Tally.of(budget.booked), trip.dates())
  var tight = List<Window>()
  for last in dates.from..places.last_day + rule.period.longest() {
    window = window_ending(last, rule, booked)
    if window.days_to_spare() < dates.until - dates.from { tight.push(window) }
  }

  steady = match rule.bound {
    :maximum(_, _) => trip.on_steady_clocks()
    :minimum(_) => trip.with_steady_passages()
  }

  Hurdle { rule, steady: rule.spans(steady), windows: tight }
}

// Whether the real clocks make the trip break this rule, after one of its steady delays. That can
// only be in a window that holds a day which they add.
fn Hurdle.is_spoiled(self, later: Itinerary, delay: Int) -> Bool {
  spans = @rule.spans(later)
  added = spans.filter(span => {
    not @steady.any(usual => usual.from + delay <= span.from and span.until <= usual.until + delay)
  })

  first = added.map(span => span.from).min() else return false
  until = added.map(span => span.until).max() else return false
  counted = Tally.of(spans)
  for window in @windows[@windows.partition_point(each => each.last < first)..] {
    if window.first >= until { break }
    if counted.count(window.first, window.last + 1) > max(window.days_to_spare(), 0) { return true }
  }

  false
}

// Each delay after which the trip shares no date with another, and would keep every rule if the
// clocks didn't change, in order.
fn steady_delays(hurdles: [Hurdle], busy: Tally, dates: Span) -> List<Size> {
  // The delays from each index up to, but not including, its item break a rule.
  var barred_until = List.filled(places.last_day + 2 - dates.until, 0)
  for hurdle in hurdles { hurdle.bar_delays(edit barred_until) }

  var delays = List<Size>(), soonest = 1
  for delay, until in barred_until {
    soonest = max(soonest, until)
    if delay >= soonest and busy.count(dates.from + delay, dates.until + delay) == 0 {
      delays.push(delay)
    }
  }

  delays
}

// One of a trip's counted days, and how many there are in a row from it on.
data CountedDay { day: Day, in_a_row: Int }

// A window with n days to spare is broken by each delay that moves n + 1 counted days into it.
// Those are a day, the one that comes n after it, and all between. Moving both along their runs
// gives delays that touch, so a window takes a step for each run, and not for each day.
fn Hurdle.bar_delays(self, edit barred_until: [Int]) {
  counted = Tally.of(@steady)
  days = counted.runs(counted.extent.from, counted.extent.until).flat_map(run => {
    List.filled_by(run.until - run.from, at => {
      CountedDay { day: run.from + at, in_a_row: run.until - run.from - at }
    })
  })

  for window in @windows {
    spare = max(window.days_to_spare(), 0)
    var at = 0
    while at + spare < days.size {
      (first, last) = (days[at], days[at + spare])
      step = min(first.in_a_row, last.in_a_row)
      from = max(window.first - (first.day + step - 1), 0)
      if last.day - first.day <= window.last - window.first and from < barred_until.size {
        barred_until[from] = max(barred_until[from], window.last - last.day + 1)
      }

      at += step
    }
  }
}
