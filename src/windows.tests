import ./samples { europe }

const early = Span { from: 100, until: 105 }

fn five_days_from(from: Day) -> Span { Span { from, until: from + 5 } }

test "the fullest window may end long after the trip" {
  travel = Tally.of([early, Span { from: 125, until: 134 }])
  expect fullest(europe(7, :days(30)), Tally.of([early]), travel)
    == Window { first: 104, last: 133, days: 10, max_days: 7 }
}

test "a fuller window that the trip doesn't touch is left out" {
  travel = Tally.of([early, Span { from: 134, until: 160 }])
  expect fullest(europe(7, :days(30)), Tally.of([early]), travel)?.days == 5
  expect fullest(europe(7, :days(30)), Tally.of([]), travel) is none
}

test "a breach is on the first day too many" {
  late = five_days_from(120)
  travel = Tally.of([early, late])
  expect first_breach(europe(7, :days(30)), [late], travel, travel)?.last == 122
  expect first_breach(europe(7, :days(30)), [early], travel, travel) is none
  expect first_breach(europe(10, :days(30)), [late], travel, travel) is none
  expect first_breach(europe(7, :days(30)), [late], travel, Tally.of([five_days_from(10)])) is none
}
