// The first stage of the search in earliest_departure.stet, which explains the terms. It finds each
// delay after which a trip keeps every rule on steady clocks, and shares no date with another.
part of advice

// What a trip has to get past under one rule. `steady` has the days of it that the rule counts on
// steady clocks. `windows` are those that it could put over the limit if it left later, in order.
data Hurdle { rule: Rule, steady: List<Span>, windows: List<Window> }

// A hurdle for each rule whose countries the trip goes to.
fn hurdles_of(budgets: [Budget], trip: Itinerary) -> List<Hurdle> {
  claim result.size <= budgets.size
  claim every hurdle in result {
    any budget in budgets {
      hurdle.rule == budget.rule and hurdle.has_windows_of(budget.booked)
    }
  }

  claim every delay in 0..delay_limit(trip.dates()) {
    (every hurdle in result { hurdle.allows(delay) }) == every budget in budgets {
      allows_delay(budget.rule, budget.booked, steady_spans(budget.rule, trip), delay)
    }
  }

  var hurdles = List<Hurdle>()
  for done, budget in budgets {
    invariant every delay in 0..delay_limit(trip.dates()) {
      (every hurdle in hurdles { hurdle.allows(delay) }) == every at in 0..done {
        allows_delay(
          budgets[at].rule,
          budgets[at].booked,
          steady_spans(budgets[at].rule, trip),
          delay,
        )
      }
    }

    if trip.legs.any(leg => budget.rule.countries.has(leg.arrival.country)) {
      hurdles.push(Hurdle.of(budget, trip))
    }
  }

  hurdles
}

fn Hurdle.of(budget: Budget, trip: Itinerary) -> Hurdle {
  claim result.rule == budget.rule and result.has_windows_of(budget.booked)
  claim every delay in 0..delay_limit(trip.dates()) {
    result.allows(delay)
      == allows_delay(budget.rule, budget.booked, steady_spans(budget.rule, trip), delay)
  }

  (rule, dates, steady) = (budget.rule, trip.dates(), steady_spans(budget.rule, trip))
  tight = tight_windows(rule, Tally.of(budget.booked), dates)
  prove every delay in 0..delay_limit(dates), last: Day {
    added = days_in(steady, rule.period.window_start(last) - delay, last + 1 - delay)
    if added > 0 {
      added <= dates.until - dates.from
        and dates.from <= last < places.last_day + rule.period.longest()
    }
  } by {
    days.days_in_at_most(steady, dates, rule.period.window_start(last) - delay, last + 1 - delay)
  }

  Hurdle { rule, steady, windows: tight }
}

fn steady_spans(rule: Rule, trip: Itinerary) -> List<Span> {
  claim every day: Int {
    if is_counted(result, day) {
      trip.dates().from <= day < trip.dates().until
        and any leg in trip.legs { rule.countries.has(leg.arrival.country) }
    }
  }

  match rule.bound {
    :maximum(_, _) => rule.spans(trip.on_steady_clocks())
    :minimum(_) => rule.spans(trip.with_steady_passages())
  }
}

// The windows that a delay could move `dates` into, and that can't spare all of them.
fn tight_windows(rule: Rule, booked: Tally, dates: Span) -> List<Window> {
  claim every window in result { window.is_of(rule, booked.spans) }
  claim every last in dates.from..places.last_day + rule.period.longest() {
    if days_to_spare(rule, booked.spans, last) < dates.until - dates.from {
      any window in result { window.last == last }
    }
  }

  var tight = List<Window>()
  for last in dates.from..places.last_day + rule.period.longest() {
    window = window_ending(last, rule, booked)
    if window.days_to_spare() < dates.until - dates.from { tight.push(window) }
  }

  tight
}

// The least delay that would move one of the dates out of the century.
fn delay_limit(dates: Span) -> Int { places.last_day + 2 - dates.until }

// The proposals for a trip on `dates`, in order.
fn propose(hurdles: [Hurdle], busy: Tally, dates: Span) -> List<Size> {
  claim is_rising(result)
  claim every delay: Size {
    result.has(delay)
      == (1 <= delay < delay_limit(dates)
        and days_in(busy.spans, dates.from + delay, dates.until + delay) == 0
        and every hurdle in hurdles { hurdle.allows(delay) })
  }

  // The delays from each index up to, but not including, its item break a rule.
  var barred_until = List.filled(delay_limit(dates), 0)
  for done, hurdle in hurdles {
    invariant every delay in 0..barred_until.size {
      is_barred(barred_until, delay) == any at in 0..done { not hurdles[at].allows(delay) }
    }

    hurdle.bar_delays(edit barred_until)
  }

  var delays = List<Size>(), soonest = 1
  for delay, until in barred_until {
    invariant soonest >= 1 and every from in 0..delay { barred_until[from] <= soonest }
    invariant soonest == 1 or any from in 0..delay { barred_until[from] == soonest }
    invariant every each: Size {
      delays.has(each)
        == (1 <= each < delay
          and days_in(busy.spans, dates.from + each, dates.until + each) == 0
          and not is_barred(barred_until, each))
    }

    soonest = max(soonest, until)
    if delay >= soonest and busy.count(dates.from + delay, dates.until + delay) == 0 {
      delays.push(delay)
    }
  }

  delays
}

spec fn is_barred(barred_until: [Int], delay: Int) -> Bool {
  any from, until in barred_until { from <= delay < until }
}

fn Hurdle.bar_delays(self, edit barred_until: [Int]) {
  claim every delay in 0..barred_until.size {
    is_barred(barred_until, delay) == (is_barred(old barred_until, delay) or not @allows(delay))
  }

  counted = counted_days(@steady)
  for window in @windows {
    bar_delays_into(window, counted, proof_only(@steady), edit barred_until)
  }
}

// One of a trip's counted days, and how many there are in a row from it on.
data CountedDay { day: Day, in_a_row: Int }

spec fn are_days_of(counted: [CountedDay], spans: [Span]) -> Bool {
  (every day: Int { days_before(spans, day) <= counted.size }) and every at, each in counted {
    each.in_a_row >= 1
      and days_before(spans, each.day) == at
      and days_before(spans, each.day + each.in_a_row) == at + each.in_a_row
  }
}

// Each day of the spans, in order.
fn counted_days(spans: [Span]) -> List<CountedDay> {
  claim are_days_of(result, spans)

  tally = Tally.of(spans)
  var counted = List<CountedDay>(), run_until = 0
  for day in tally.extent.from..tally.extent.until {
    invariant counted.size == days_before(spans, day)
    invariant if day < run_until {
      days_before(spans, run_until) == counted.size + run_until - day
    }

    run_until = max(run_until, day)
    while tally.count(run_until, run_until + 1) > 0 {
      invariant day <= run_until and days_before(spans, run_until) == counted.size + run_until - day

      run_until += 1
    }

    if day < run_until { counted.push(CountedDay { day, in_a_row: run_until - day }) }
  }

  counted
}

// A window with n days to spare is broken by each delay that moves n + 1 counted days into it.
// Those are a day, the one that comes n after it, and all between. Moving both along their runs
// gives delays that touch, so a window takes a step for each run, and not for each day.
fn bar_delays_into(
  window: Window,
  counted: [CountedDay],
  spans: ProofOnly<List<Span>>,
  edit barred_until: [Int],
) {
  proved require are_days_of(counted, spans)
  claim every delay in 0..barred_until.size {
    is_barred(barred_until, delay)
      == (is_barred(old barred_until, delay) or is_overdrawn(window, spans, delay))
  }

  spare = max(window.days_to_spare(), 0)
  var at = 0
  while at + spare < counted.size {
    // A delay is done if the first day that it moves into the window is one of the first `at`.
    invariant at >= 0 and every delay in 0..barred_until.size {
      is_done = days_before(spans, window.first - delay) < at
      if is_barred(old barred_until, delay) or (is_done and is_overdrawn(window, spans, delay)) {
        is_barred(barred_until, delay)
      }
    }

    invariant every delay in 0..barred_until.size {
      if is_barred(barred_until, delay) {
        is_barred(old barred_until, delay) or is_overdrawn(window, spans, delay)
      }
    }

    (first, last) = (counted[at], counted[at + spare])
    step = min(first.in_a_row, last.in_a_row)
    prove every delay in 0..barred_until.size {
      is_done = at <= days_before(spans, window.first - delay) < at + step
      is_hit = last.day - first.day <= window.last - window.first
        and window.first - (first.day + step - 1) <= delay <= window.last - last.day
      (if is_hit { is_overdrawn(window, spans, delay) })
        and if is_done and is_overdrawn(window, spans, delay) { is_hit }
    } by {
      runs_overdraw(spans, first.day, last.day, step, window.first - delay, window.last + 1 - delay)
    }

    from = max(window.first - (first.day + step - 1), 0)
    if last.day - first.day <= window.last - window.first and from < barred_until.size {
      barred_until[from] = max(barred_until[from], window.last - last.day + 1)
    }

    at += step
  }
}
