// The period of a rule. Every day is the last day of exactly one of its windows. That window is
// empty if the day is outside the period's chosen dates.
import json { Json }
import time { Date }
import ./days { Day, Span, date_of }
import ./places { TravelDate }

pub type DayCount = Int where 1 <= it <= 3_660
pub type MonthCount = Int where 1 <= it <= 120

// No period has a longer window than one of 120 months.
pub const longest_period: Int = Period.months(120).longest()

const common_year = 2001

pub data MonthAndDay { month: time.Month, day: time.Day }
  where day <= time.days_in_month(common_year, month), "must be a date that every year has"

pub data ChosenDates { from: TravelDate, through: TravelDate }
  where 0 <= through.day_number() - from.day_number() < 3_660, "must have 1 to 3,660 days"

pub type Period = days(DayCount) | months(MonthCount) | year_from(MonthAndDay) | dates(ChosenDates)
pub Period is Json

// The first and last days that the period counts.
pub fn Period.first_day(self) -> Day {
  if self is :dates(chosen) { chosen.from.day_number() } else { 0 }
}

pub fn Period.last_day(self) -> Day {
  if self is :dates(chosen) { chosen.through.day_number() } else { days.max_day }
}

pub fn Period.covers(self, day: Day) -> Bool {
  claim if self is :dates(chosen) {
    result == (time.epoch_day(chosen.from) <= day <= time.epoch_day(chosen.through))
  } else {
    result
  }

  @first_day() <= day <= @last_day()
}

pub fn Period.covers_part_of(self, span: Span) -> Bool {
  claim result == any day: Day { span.from <= day < span.until and @covers(day) }

  first = max(span.from, @first_day())
  first < span.until and @covers(first)
}

// No window has more days than this.
pub fn Period.longest(self) -> Int {
  claim result <= longest_period

  match self {
    :days(count) => count
    :months(count) => count * 31
    :year_from(_) => 366
    :dates(_) => @last_day() - @first_day() + 1
  }
}

// The first day of the window that ends on `last`. A fixed year, or chosen dates, is taken to date.
pub fn Period.window_start(self, last: Day) -> time.DayNumber {
  claim if @covers(last) { last - @longest() < result <= last } else { result == last + 1 }
  claim if self is :days(count) { last - result + 1 == count }
  claim if self is :dates(chosen) and @covers(last) { result == time.epoch_day(chosen.from) }

  match self {
    :days(count) => last - count + 1
    :months(count) => months_before(date_of(last), count).day_number() + 1
    :year_from(first) => latest_anniversary(date_of(last), first).day_number()
    :dates(_) => if @covers(last) { @first_day() } else { last + 1 }
  }
}

// How many days the window that ends on `last` has. A fixed year, or chosen dates, is taken whole.
pub fn Period.length(self, last: Day) -> Int {
  claim 1 <= result <= @longest()
  claim if self is :days(_) | :months(_) { result == last - @window_start(last) + 1 }
  claim if self is :dates(chosen) {
    result == time.epoch_day(chosen.through) - time.epoch_day(chosen.from) + 1
  }

  @length_from(@window_start(last), last)
}

// The same, for a caller who knows where that window starts, which is slow to work out.
pub fn Period.length_from(self, first: time.DayNumber, last: Day) -> Int {
  proved require first == @window_start(last)

  match self {
    :days(_) | :months(_) => last - first + 1
    :year_from(_) => days_in_year_from(date_of(first))
    :dates(_) => @longest()
  }
}

// The length of the shortest window.
pub fn Period.shortest(self) -> Int {
  claim every last: Day { result <= @length(last) }
  claim any last: Day { result == @length(last) }

  var fewest = @length(0)
  for last in 1..days.max_day + 1 { fewest = min(fewest, @length(last)) }
  fewest
}

fn days_in_year_from(first: Date) -> Int {
  year_of_february = if first.month <= 2 { first.year } else { first.year + 1 }
  if time.days_in_month(year_of_february, 2) == 29 { 366 } else { 365 }
}

fn months_before(date: Date, count: MonthCount) -> Date {
  claim 1 <= time.epoch_day(date) - time.epoch_day(result) <= count * 31

  date.plus_months(-count) else panic("a Day is long after the year 0")
}

fn latest_anniversary(date: Date, first: MonthAndDay) -> Date {
  claim result.month == first.month and result.day == first.day
  claim 0 <= time.epoch_day(date) - time.epoch_day(result) < 366

  has_come = (first.month, first.day) <= (date.month, date.day)
  Date {
    year: if has_come { date.year } else { date.year - 1 },
    month: first.month,
    day: first.day,
  }
}
