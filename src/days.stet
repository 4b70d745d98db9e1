// Sets of calendar days, and how many of them fall in a window.
import time { Date }

// A date, as a count from 1970-01-01. The range ends in 2243, long after any trip's last window.
pub type Day = Int where 0 <= it <= max_day
pub const max_day = 100_000

pub fn date_of(day: time.DayNumber) -> Date { Date.from_day_number(day) }

// The days from `from` up to, but not including, `until`. It's empty unless `from < until`.
pub data Span { from: Day, until: Day }

pub spec fn is_counted(spans: [Span], day: Int) -> Bool {
  any span in spans { span.from <= day < span.until }
}

// How many of the days in `from..until` are in at least one of the spans.
pub spec fn days_in(spans: [Span], from: Int, until: Int) -> Int {
  claim 0 <= result <= max(until - from, 0)
  decreases max(until - from, 0)

  if until <= from {
    0
  } else {
    days_in(spans, from, until - 1) + Int(is_counted(spans, until - 1))
  }
}

pub spec fn days_before(spans: [Span], day: Int) -> Int { days_in(spans, 0, day) }

pub proof fn days_between(spans: [Span], from: Int, until: Int) {
  about days_before(spans, from), days_before(spans, until)
  claim if from <= until {
    days_before(spans, until) - days_before(spans, from) == days_in(spans, from, until)
  }

  decreases max(until - from, 0)

  if from < until { days_between(spans, from, until - 1) }
}

// Running totals of the days in some spans, so that any window is counted in constant time.
pub type Tally {
  pub readonly spans: ProofOnly<List<Span>>,
  pub readonly extent: Span,
  totals: List<Size>,
}
  claim every span in @spans { @extent.from <= span.from and span.until <= @extent.until }
  claim @extent.from <= @extent.until and @totals.size == @extent.until - @extent.from + 1
  claim every at, total in @totals { total == days_in(@spans, @extent.from, @extent.from + at) }

// The spans may overlap, and come in any order.
pub fn Tally.of(spans: [Span]) -> Tally {
  claim result.spans == spans

  extent = extent_of(spans)
  marks = mark_days(spans, extent)
  var totals: List<Size> = [0], total = 0
  for done, is_marked in marks {
    invariant totals.size == done + 1 and total == days_in(spans, extent.from, extent.from + done)

    total += Int(is_marked)
    totals.push(total)
  }

  Tally { spans: proof_only(spans), extent, totals }
}

fn extent_of(spans: [Span]) -> Span {
  claim result.from <= result.until
  claim every span in spans { result.from <= span.from and span.until <= result.until }

  from = spans.map(span => span.from).min() else return Span { from: 0, until: 0 }
  var until = from
  for span in spans { until = max(until, span.until) }
  Span { from, until }
}

fn mark_days(spans: [Span], extent: Span) -> List<Bool> {
  proved require extent.from <= extent.until
  proved require every span in spans { extent.from <= span.from and span.until <= extent.until }
  claim result.size == extent.until - extent.from
  claim every at, mark in result { mark == is_counted(spans, extent.from + at) }

  var marks = List.filled(extent.until - extent.from, false)
  for span in spans {
    for day in span.from..span.until { marks[day - extent.from] = true }
  }

  marks
}

// The number of counted days in `from..until`.
pub fn Tally.count(self, from: Int, until: Int) -> Int {
  claim result == days_in(@spans, from, until)

  (low, high) = (max(from, @extent.from), min(until, @extent.until))
  if high <= low { return 0 }

  @totals[high - @extent.from] - @totals[low - @extent.from]
}

// The days of `spans` that aren't counted here, each as a span of its own.
pub fn Tally.missing(self, spans: [Span]) -> List<Span> {
  claim every day: Int {
    is_counted(result, day) == (is_counted(spans, day) and not is_counted(@spans, day))
  }

  var found = List<Span>()
  for span in spans {
    for day in span.from..span.until {
      if @count(day, day + 1) == 0 { found.push(Span { from: day, until: day + 1 }) }
    }
  }

  found
}

// The counted days in `from..until`, in order, with those that touch joined.
pub fn Tally.runs(self, from: Int, until: Int) -> List<Span> {
  claim are_runs_of(result, @spans, from, until)

  var runs = List<Span>()
  for day in from..until {
    if @count(day, day + 1) == 0 { continue }

    if runs.last()?.until == day {
      runs[runs.size - 1].until = day + 1
    } else {
      runs.push(Span { from: day, until: day + 1 })
    }
  }

  runs
}

pub spec fn are_runs_of(runs: [Span], spans: [Span], from: Int, until: Int) -> Bool {
  (every day: Int {
    is_counted(runs, day) == (from <= day < until and is_counted(spans, day))
  })
    and (every run in runs { from <= run.from < run.until <= until })
    and every at in 1..runs.size { runs[at - 1].until < runs[at].from }
}

pub proof fn days_in_at_most(spans: [Span], within: Span, from: Int, until: Int) {
  require every day: Int {
    if is_counted(spans, day) { within.from <= day < within.until }
  }

  claim days_in(spans, from, until) <= max(min(until, within.until) - max(from, within.from), 0)
  decreases max(until - from, 0)

  if from < until { days_in_at_most(spans, within, from, until - 1) }
}

pub proof fn some_day_in(spans: [Span], from: Int, until: Int, day: Int) {
  claim if is_counted(spans, day) and from <= day < until { days_in(spans, from, until) > 0 }
  decreases max(until - from, 0)

  if from < until { some_day_in(spans, from, until - 1, day) }
}

pub proof fn no_more_days_in(some_spans: [Span], all_spans: [Span], from: Int, until: Int) {
  claim if every day in from..until {
    if is_counted(some_spans, day) { is_counted(all_spans, day) }
  } {
    days_in(some_spans, from, until) <= days_in(all_spans, from, until)
  }

  decreases max(until - from, 0)

  if from < until { no_more_days_in(some_spans, all_spans, from, until - 1) }
}

// Spans that share no day add up.
pub proof fn days_in_apart(left: [Span], right: [Span], from: Int, until: Int) {
  require every day: Int { not (is_counted(left, day) and is_counted(right, day)) }
  claim days_in(left + right, from, until)
    == days_in(left, from, until) + days_in(right, from, until)
  decreases max(until - from, 0)

  if from < until { days_in_apart(left, right, from, until - 1) }
}

// A span adds just those of its days that weren't counted already.
pub proof fn days_in_with(spans: [Span], added: Span, from: Int, until: Int) {
  spec low = max(from, added.from)
  spec high = min(until, added.until)
  claim days_in([added], from, until) == max(high - low, 0)
  claim days_in(spans + [added], from, until)
    == days_in(spans, from, until) + max(high - low, 0) - days_in(spans, low, high)

  decreases max(until - from, 0)

  if from < until { days_in_with(spans, added, from, until - 1) }
}
