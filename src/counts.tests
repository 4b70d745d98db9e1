import ./drawn { Limit, Offset, Tour }
import ./model
import ./samples { calendar_of }

test "a count has the days that the plain model counts" (
  limits: [Limit; 2],
  tours: [Tour; 3],
  offset: Offset,
) {
  (rules, trips) = (limits.map(limit => limit.rule()), tours.map(tour => tour.trip()))
  on = model.day_of(trips[0].itinerary.start()) + offset - 5
  counts = counts_on(calendar_of(rules, trips), on)
  expect counts.map(count => copy count.rule)
    == rules.filter(rule => model.is_in_window(rule.period, on, on))

  for count in counts {
    (rule, period) = (count.rule, count.rule.period)
    booked = Set.of(model.booked_days(rule, trips)).keys().sorted()
    window =
      List.filled_by(366, at => on - 365 + at).filter(day => model.is_in_window(period, day, on))
    counted = window.filter(day => booked.has(day))
    expect count.window == Window {
      first: window[0],
      last: on,
      days: counted.size,
      max_days: model.most_days(rule, on),
    }

    expect count.days_outside()
      == if rule.bound is :minimum(_) { some(window.size - counted.size) } else { none }

    expect count.runs.map(run => Int(run.from)) == counted.filter(day => not counted.has(day - 1))
    expect count.runs.map(run => run.until - 1) == counted.filter(day => not counted.has(day + 1))

    ends = List.filled_by(366, at => on + at).filter(last => model.is_in_window(period, on, last))
    to_spare = ends.map(last => {
      model.most_days(rule, last) - booked.count(day => model.is_in_window(period, day, last))
    })

    expect count.days_left == to_spare.min()
  }
}
