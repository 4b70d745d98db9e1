import ./drawn { Limit, Tour, Tweak }
import ./model
import ./periods { MonthAndDay }
import ./samples { calendar_of, europe, itinerary, trip_of, trip_to, work_in_europe }

test "the last day that's allowed fits, and one more doesn't" {
  calendar = calendar_of([europe()], [trip_to("IT", "2027-01-01", "2027-03-01")])
  expect calendar.check(trip_to("FR", "2027-04-01", "2027-04-30")).fits()
  expect not calendar.check(trip_to("FR", "2027-04-01", "2027-05-01")).fits()
}

test "a trip that's within the limit itself is refused if it puts a later one over" {
  calendar = calendar_of(
    [europe()],
    [
      trip_to("IT", "2027-03-01", "2027-03-02"),
      trip_to("IT", "2027-06-01", "2027-08-19"),
      trip_to("IT", "2028-06-01", "2028-06-05"),
    ],
  )
  verdict = calendar.check(trip_to("FR", "2027-04-01", "2027-04-10"))
  expect not verdict.fits()
  [risk] = verdict.findings[0].risks else panic("one trip is at risk")
  expect risk.trip_id == "2027-06-01" and "{days.date_of(risk.window.last)}" == "2027-08-18"
}

test "a trip has to fit every rule" {
  tax_year = europe(5, :year_from(MonthAndDay { month: 4, day: 6 }), :midnights)
  calendar = calendar_of([europe(), tax_year], [])
  expect calendar.check(trip_to("FR", "2027-04-01", "2027-04-11")).fits()
  expect not calendar.check(trip_to("FR", "2027-04-02", "2027-04-12")).fits()
}

test "a date that two trips share counts once" {
  morning = itinerary([
    "AE 2027-06-01T01:00 > FR 2027-06-01T06:00",
    "FR 2027-06-02T01:00 > AE 2027-06-02T10:00",
  ])
  evening = itinerary([
    "AE 2027-06-02T15:00 > FR 2027-06-02T20:00",
    "FR 2027-06-03T09:00 > AE 2027-06-03T18:00",
  ])
  expect calendar_of([europe(3)], [trip_of(morning)]).check(trip_of(evening)).fits()
}

test "an overstay stops only the trips whose windows it's in" {
  calendar = calendar_of([europe()], [trip_to("IT", "2026-01-01", "2026-05-01")])
  expect not calendar.check(trip_to("FR", "2026-06-01", "2026-06-01")).fits()
  expect calendar.check(trip_to("GB", "2026-06-01", "2026-06-01")).fits()
  expect calendar.check(trip_to("FR", "2027-06-01", "2027-06-01")).fits()
}

test "nobody is on two trips at once" {
  calendar = calendar_of([], [trip_to("IT", "2027-06-01", "2027-06-10")])
  verdict = calendar.check(trip_to("GB", "2027-06-04", "2027-06-05"))
  expect not verdict.fits() and verdict.overlaps == ["2027-06-01"]
}

test "a rule for one purpose counts and limits only the trips with that purpose" {
  calendar = calendar_of(
    [work_in_europe()],
    [trip_to("IT", "2027-05-01", "2027-05-06"), trip_to("IT", "2027-07-01", "2027-07-26", :family)],
  )
  expect calendar.check(trip_to("FR", "2027-06-01", "2027-06-04")).fits()

  too_long = calendar.check(trip_to("FR", "2027-06-01", "2027-06-05"))
  expect not too_long.fits() and too_long.findings[0].risks.is_empty()

  visit = calendar.check(trip_to("FR", "2027-06-01", "2027-06-30", :family))
  expect visit.fits() and visit.findings[0].fullest is none
}

test "a date that a family trip shares with a work trip is a work day, and only that one is over" {
  morning = itinerary([
    "AE 2027-06-01T01:00 > FR 2027-06-01T06:00",
    "FR 2027-06-11T01:00 > AE 2027-06-11T10:00",
  ])
  evening = itinerary([
    "AE 2027-06-11T15:00 > FR 2027-06-11T20:00",
    "FR 2027-06-13T09:00 > AE 2027-06-13T18:00",
  ])
  [finding] = calendar_of([work_in_europe()], [trip_of(morning), trip_of(evening, :family)])
      .review()
    else panic("one rule")
  expect finding.fullest?.days == 11
  expect finding.risks.map(risk => copy risk.trip_id) == ["2027-06-01"]
}

test "a corrected purpose adds the trip's days to the rule for that purpose" {
  work = trip_to("FR", "2027-06-01", "2027-06-11")
  (family, calendar) = (Trip { ..work, purpose: :family }, calendar_of([work_in_europe()], []))
  expect calendar.allows_change(work, work) and calendar.allows_change(work, family)
  expect not calendar.allows_change(family, work)
}

test "a change is allowed just when the plain model finds no day too many" (
  limit: Limit,
  booked: Tour,
  before: Tour,
  tweak: Tweak,
) {
  (rules, trips) = ([limit.tightened().rule()], [booked.trip()])
  (saved, wanted) = (before.trip(), before.tweaked(tweak).trip())
  expect calendar_of(rules, trips).allows_change(saved, wanted)
    == not (model.overlap(trips[0].itinerary, wanted.itinerary)
      or model.adds_a_day_too_many(rules, trips, saved, wanted))
}
