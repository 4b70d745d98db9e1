test "a day that two spans share is counted once" {
  tally = Tally.of([Span { from: 12, until: 15 }, Span { from: 10, until: 13 }])
  expect tally.count(0, 100) == 5 and tally.count(12, 13) == 1 and tally.count(15, 100) == 0
}

test "empty spans and empty windows count nothing" {
  expect Tally.of([]).count(-5, 5) == 0
  expect Tally.of([Span { from: 7, until: 7 }, Span { from: 9, until: 8 }]).count(0, 100) == 0
  expect Tally.of([Span { from: 1, until: 9 }]).count(5, 3) == 0
}

test "runs are in order, cut to the window, and joined where they touch" {
  tally = Tally.of([
    Span { from: 20, until: 30 },
    Span { from: 12, until: 15 },
    Span { from: 5, until: 12 },
  ])
  expect tally.runs(10, 22) == [Span { from: 10, until: 15 }, Span { from: 20, until: 22 }]
  expect tally.runs(15, 20).is_empty() and tally.runs(-5, 5).is_empty()
}
