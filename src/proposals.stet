// The first stage of the search in earliest_departure.stet, which explains the terms. It finds each
// delay after which a trip keeps every rule on steady clocks, and shares no date with another.
part of advice

// What a trip has to get past under one rule. `steady` has the days of it that the rule counts on
// steady clocks. `windows` are those that it could put over the limit if it left later, in order.
data Hurdle { rule: Rule, steady: List<Span>, windows: List<Window> }

// A hurdle for each rule whose countries the trip goes to.
fn hurdles_of(budgets: [Budget], trip: Itinerary) -> List<Hurdle> {
  budgets
    .filter(budget => trip.legs.any(leg => budget.rule.countries.has(leg.arrival.country)))
    .map(budget => Hurdle.of(budget, trip))
}

fn Hurdle.of(budget: Budget, trip: Itinerary) -> Hurdle {
  Hurdle {
    rule: budget.rule,
    steady: steady_spans(budget.rule, trip),
    windows: tight_windows(budget.rule, Tally.of(budget.booked), trip.dates()),
  }
}

fn steady_spans(rule: Rule, trip: Itinerary) -> List<Span> {
  match rule.bound {
    :maximum(_, _) => rule.spans(trip.on_steady_clocks())
    :minimum(_) => rule.spans(trip.with_steady_passages())
  }
}

// The windows that a delay could move `dates` into, and that can't spare all of them.
fn tight_windows(rule: Rule, booked: Tally, dates: Span) -> List<Window> {
  var tight = List<Window>()
  for last in dates.from..places.last_day + rule.period.longest() {
    window = window_ending(last, rule, booked)
    if window.days_to_spare() < dates.until - dates.from { tight.push(window) }
  }

  tight
}

// The proposals for a trip on `dates`, in order.
fn propose(hurdles: [Hurdle], busy: Tally, dates: Span) -> List<Size> {
  // The delays from each index up to, but not including, its item break a rule.
  var barred_until = List.filled(places.last_day + 2 - dates.until, 0)
  for hurdle in hurdles { hurdle.bar_delays(edit barred_until) }

  var delays = List<Size>(), soonest = 1
  for delay, until in barred_until {
    soonest = max(soonest, until)
    if delay >= soonest and busy.count(dates.from + delay, dates.until + delay) == 0 {
      delays.push(delay)
    }
  }

  delays
}

fn Hurdle.bar_delays(self, edit barred_until: [Int]) {
  counted = counted_days(@steady)
  for window in @windows { bar_delays_into(window, counted, edit barred_until) }
}

// One of a trip's counted days, and how many there are in a row from it on.
data CountedDay { day: Day, in_a_row: Int }

// Each day of the spans, in order.
fn counted_days(spans: [Span]) -> List<CountedDay> {
  tally = Tally.of(spans)
  var counted = List<CountedDay>(), run_until = 0
  for day in tally.extent.from..tally.extent.until {
    run_until = max(run_until, day)
    while tally.count(run_until, run_until + 1) > 0 { run_until += 1 }
    if day < run_until { counted.push(CountedDay { day, in_a_row: run_until - day }) }
  }

  counted
}

// A window with n days to spare is broken by each delay that moves n + 1 counted days into it.
// Those are a day, the one that comes n after it, and all between. Moving both along their runs
// gives delays that touch, so a window takes a step for each run, and not for each day.
fn bar_delays_into(window: Window, counted: [CountedDay], edit barred_until: [Int]) {
  spare = max(window.days_to_spare(), 0)
  var at = 0
  while at + spare < counted.size {
    (first, last) = (counted[at], counted[at + spare])
    step = min(first.in_a_row, last.in_a_row)
    from = max(window.first - (first.day + step - 1), 0)
    if last.day - first.day <= window.last - window.first and from < barred_until.size {
      barred_until[from] = max(barred_until[from], window.last - last.day + 1)
    }

    at += step
  }
}
