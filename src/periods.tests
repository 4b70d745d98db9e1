import ./model
import ./samples { chosen_dates }

fn start(period: Period, last: Str) -> Text {
  date = Date.parse(last) else panic("not a date")
  "{date_of(period.window_start(date.day_number()))}"
}

test "a window of days includes its last day" {
  expect start(:days(180), "2027-06-29") == "2027-01-01"
  expect start(:days(1), "2027-06-29") == "2027-06-29"
}

test "a window of months follows the calendar" {
  expect start(:months(12), "2027-12-31") == "2027-01-01"
  expect start(:months(12), "2028-02-29") == "2027-03-01"
  expect start(:months(12), "2029-02-28") == "2028-02-29"
  expect start(:months(1), "2027-03-28") == "2027-03-01"
  expect start(:months(1), "2027-03-31") == "2027-03-01"
}

test "a tax year starts again on its first day" {
  british: Period = :year_from(MonthAndDay { month: 4, day: 6 })
  expect start(british, "2028-04-05") == "2027-04-06"
  expect start(british, "2028-04-06") == "2028-04-06"
}

test "a year can't start on a leap day" {
  expect json.try_decode<Period>(`{"year_from":{"month":2,"day":28}}`) is not none
  expect json.try_decode<Period>(`{"year_from":{"month":2,"day":29}}`) is none
}

test "chosen dates are counted to date, and a window that ends outside them is empty" {
  june = chosen_dates("2029-06-01", "2029-06-30")
  expect start(june, each("2029-06-01", "2029-06-30")) == "2029-06-01"
  expect start(june, "2029-05-30") == "2029-05-31" and start(june, "2029-07-01") == "2029-07-02"
}

test "chosen dates have 1 to 3,660 days, within 2000 to 2099" {
  for (from, through, is_valid) in [
    ("2029-07-01", "2029-07-01", true),
    ("2029-07-01", "2029-06-30", false),
    ("2000-01-01", "2010-01-07", true),
    ("2000-01-01", "2010-01-08", false),
    ("1999-12-31", "2000-01-01", false),
    ("2099-12-31", "2099-12-31", true),
    ("2099-12-31", "2100-01-01", false),
    ("2029-02-29", "2029-03-01", false),
  ] {
    dates = json.object().put("from", from).put("through", through)
    period = json.try_decode<Period>(json.object().object("dates", dates).finish())
    expect (period is not none) == is_valid
  }
}

test "the shortest window takes a fixed year, or chosen dates, whole" {
  expect Period.days(180).shortest() == 180
  expect Period.months(1).shortest() == 28 and Period.months(12).shortest() == 365
  expect Period.months(48).shortest() == 1_460  // 2100 has no leap day.
  expect Period.year_from(MonthAndDay { month: 4, day: 6 }).shortest() == 365
  expect chosen_dates("2027-07-01", "2028-06-30").shortest() == 366
}

test "through four years, each window starts where the plain model says, and is as long" {
  period: Period = each(
    :days(180),
    :months(1),
    :months(6),
    :months(12),
    :months(120),
    :year_from(MonthAndDay { month: 1, day: 1 }),
    :year_from(MonthAndDay { month: 2, day: 28 }),
    :year_from(MonthAndDay { month: 3, day: 1 }),
    :year_from(MonthAndDay { month: 12, day: 31 }),
  )

  // The first of these has a leap day, and the second has 2100, which doesn't.
  from = Date { year: each(2027, 2098), month: 1, day: 1 }.day_number()
  for last in from..from + 1_461 {
    first = period.window_start(last)
    expect model.is_in_window(period, first, last)
    expect not model.is_in_window(period, first - 1, last)
    expect period.length(last) == model.window_length(period, last)
  }
}
