// The days that each of a client's rules has counted, as of one date.
import ./booking { Calendar }
import ./days { Day, Span, Tally, is_counted }
import ./limits { Rule }
import ./places { TravelDay }
import ./windows { Window, days_in_window, days_to_spare }

// `window` ends on the date, and `runs` are its counted days. `days_left` is the fewest days to
// spare in any window that holds the date.
pub data Count { rule_id: Text, rule: Rule, window: Window, runs: List<Span>, days_left: Int }

// A rule is left out if its chosen dates don't hold the day.
pub fn counts_on(calendar: Calendar, day: TravelDay) -> List<Count> {
  spec covering = calendar.rules.filter(((_, rule)) => rule.period.covers(day))
  claim result.size == covering.size
  claim every at, count in result { (count.rule_id, count.rule) == covering[at] }

  // These are the spans that `Calendar.check` goes by.
  claim every count in result { count.is_of(calendar.spans(count.rule), day) }

  calendar.rules
    .filter(((_, rule)) => rule.period.covers(day))
    .map(((id, rule)) => count_on(id, rule, calendar.spans(rule), day))
}

spec fn Count.is_of(self, booked: [Span], day: TravelDay) -> Bool {
  @window.first == @rule.period.window_start(day)
    and @window.last == day
    and @window.days == days_in_window(@rule.period, booked, day)
    and @window.max_days == @rule.max_days(day)
    and days.are_runs_of(@runs, booked, @window.first, day + 1)
    and is_fewest_to_spare(@days_left, @rule, booked, day)
}

spec fn is_fewest_to_spare(fewest: Int, rule: Rule, booked: [Span], day: TravelDay) -> Bool {
  (every last: Day {
    if rule.period.window_start(last) <= day <= last { fewest <= days_to_spare(rule, booked, last) }
  })
    and any last: Day {
      rule.period.window_start(last) <= day <= last and fewest == days_to_spare(rule, booked, last)
    }
}

fn count_on(rule_id: Str, rule: Rule, booked: [Span], day: TravelDay) -> Count {
  require rule.period.covers(day)
  claim result.rule_id == rule_id and result.rule == rule and result.is_of(booked, day)

  travel = Tally.of(booked)
  window = windows.window_ending(day, rule, travel)
  one_day = Span { from: day, until: day + 1 }
  prove every last: Day {
    (days_in_window(rule.period, [one_day], last) > 0)
      == (rule.period.window_start(last) <= day <= last)
  }

  fullest = windows.fullest(rule, Tally.of([one_day]), travel)
    else panic("the window that ends on a day holds it")
  runs = travel.runs(window.first, day + 1)
  Count { rule_id, rule, window, runs, days_left: fullest.days_to_spare() }
}

// For a minimum, how many of the window's dates aren't lost.
pub fn Count.days_outside(self) -> Int? {
  if @rule.bound is :minimum(_) { @window.last - @window.first + 1 - @window.days } else { none }
}
