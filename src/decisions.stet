// Decides a request for a trip: whether it's saved, how it's marked, and what the caller is told.
import ./advice { Advice, Outcome, advise }
import ./booking { Calendar, Trip, Verdict }

// A request to change the trip that's `saved`, which is made at `now`.
pub data Change { saved: Trip, now: Moment }

// `confirmed` is the trip to save, or none if it's refused.
pub data Decision { verdict: Verdict, confirmed: Trip?, advice: Advice }

// `calendar` leaves out the trip that's being changed. `accepted` is given if the adviser
// overrides, and has the ids of the trips that they accept the risk to.
pub fn decide(
  calendar: Calendar,
  wanted: Trip,
  change: Change? = none,
  accepted: List<Text>? = none,
) -> Decision {
  claim result.verdict == calendar.check(wanted)
  claim (result.confirmed is not none)
    == (result.verdict.fits()
      or (accepted is some(ids) and result.verdict.yields_to(ids))
      or (change is some(made) and calendar.allows_change(made.saved, wanted)))
  claim if result.confirmed is some(trip) {
    trip.itinerary == wanted.itinerary and trip.purpose == wanted.purpose
  }

  // A client whose trip has begun isn't told to return in place of it, or to leave on another date.
  claim if change is some(made) and made.saved.itinerary.start().at <= made.now {
    (result.confirmed is not none or result.advice.allows_for(calendar, made.saved, wanted.purpose))
      and (result.verdict.fits() or result.advice.earliest_departure is none)
  }

  verdict = calendar.check(wanted)
  confirmed = confirm(calendar, verdict, wanted, change, accepted)
  advice = advise(calendar, wanted, outcome_of(verdict, confirmed, change))
  Decision { verdict, confirmed, advice }
}

// The trip as it's to be saved, with its override if it has one, or none if it's refused.
fn confirm(
  calendar: Calendar,
  verdict: Verdict,
  wanted: Trip,
  change: Change?,
  accepted: List<Text>?,
) -> Trip? {
  if verdict.fits() { return wanted }

  if accepted is some(ids) and verdict.yields_to(ids) {
    return Trip { ..wanted, is_overridden: true, accepted_risks: verdict.risks_among(ids) }
  }

  saved = try change?.saved
  if not calendar.allows_change(saved, wanted) { return none }

  Trip { ..wanted, is_overridden: saved.is_overridden, accepted_risks: saved.accepted_risks }
}

fn outcome_of(verdict: Verdict, confirmed: Trip?, change: Change?) -> Outcome {
  if not verdict.fits() and change is some(made) and made.saved.itinerary.has_begun(made.now) {
    return :too_late(confirmed else made.saved)
  }

  if confirmed is none { :refused } else { :booked }
}
