// Decides whether a trip may be booked. Past and planned travel are treated alike.
import ./days { Day, Span, Tally, is_counted }
import ./itineraries { Itinerary }
import ./limits { Purpose, Rule }
import ./windows { Window, days_in_window }

pub data Trip {
  itinerary: Itinerary,
  purpose: Purpose,
  requested_by: Text,
  is_overridden: Bool = false,      // The adviser let it break a limit. A change may clear this.
  accepted_risks: List<Text> = [],  // The trips that it put at risk, which the adviser named.
}

// The days of this trip that a rule counts. There are none if the rule is for the other purpose.
pub fn Trip.spans(self, rule: Rule) -> List<Span> {
  claim if rule.purpose is none { result == rule.spans(@itinerary) }

  // A rule for one purpose counts a trip with it just as it would without one, and no other trip.
  claim every day: Int {
    if rule.purpose is some(only) {
      is_counted(result, day)
        == (@purpose == only and is_counted(Rule { ..rule, purpose: none }.spans(@itinerary), day))
    }
  }

  if rule.applies_to(@purpose) { rule.spans(@itinerary) } else { List<Span>() }
}

// Whether the trip has begun, and another purpose would take a day of it out of a rule's count.
pub fn Trip.has_fixed_purpose(self, rules: [(Text, Rule)], now: Moment) -> Bool {
  spec has_begun = @itinerary.legs[0].departure.at <= now
  claim result
    == (has_begun and any (_, rule) in rules, day: Day {
      rule.purpose == @purpose and rule.period.covers(day) and is_counted(@spans(rule), day)
    })

  // Otherwise a trip that has begun keeps all of its counted days, whatever it's said to be for.
  claim every (_, rule) in rules, purpose: Purpose, day: Day {
    if has_begun and not result and rule.period.covers(day) and is_counted(@spans(rule), day) {
      is_counted(Trip { ..self, purpose }.spans(rule), day)
    }
  }

  @itinerary.has_begun(now) and rules.any(((_, rule)) => {
    rule.purpose == @purpose and @spans(rule).any(span => rule.period.covers_part_of(span))
  })
}

// What a request is checked against: one client's rules and confirmed trips, each with its id.
pub data Calendar { rules: List<(Text, Rule)>, trips: List<(Text, Trip)> }

// The days of the confirmed trips that a rule counts.
pub fn Calendar.spans(self, rule: Rule) -> List<Span> {
  claim every day: Int {
    is_counted(result, day) == any (_, trip) in @trips { is_counted(trip.spans(rule), day) }
  }

  @trips.flat_map(((_, trip)) => trip.spans(rule))
}

// A confirmed trip that would be over a limit on the last day of `window`.
pub data Risk { trip_id: Text, window: Window }

// How a trip stands with one rule. `fullest` is none if the rule counts none of its days.
pub data Finding { rule_id: Text, rule: Rule, fullest: Window?, is_broken: Bool, risks: List<Risk> }

// Each trip that the finding names as at risk has a purpose that its rule applies to.
spec fn Calendar.spares_other_purpose(self, finding: Finding) -> Bool {
  every risk in finding.risks {
    any (id, trip) in @trips { id == risk.trip_id and finding.rule.applies_to(trip.purpose) }
  }
}

pub data Verdict { overlaps: List<Text>, findings: List<Finding> }

pub fn Verdict.fits(self) -> Bool {
  @overlaps.is_empty() and not @findings.any(finding => finding.is_broken)
}

pub spec fn Verdict.names(self, trip_id: Str) -> Bool {
  any finding in @findings {
    any risk in finding.risks { risk.trip_id == trip_id }
  }
}

// Whether an adviser who accepts the risk to these trips may book this one.
pub fn Verdict.yields_to(self, accepted: [Text]) -> Bool {
  claim result
    == (@overlaps.is_empty() and every finding in @findings {
      every risk in finding.risks { accepted.has(risk.trip_id) }
    })

  @overlaps.is_empty() and @findings.all(each => each.risks.all(risk => accepted.has(risk.trip_id)))
}

// The trips at risk that are among `accepted`. A request may list anything, so only these are
// saved.
pub fn Verdict.risks_among(self, accepted: [Text]) -> List<Text> {
  claim every id: Text { result.has(id) == (@names(id) and accepted.has(id)) }

  at_risk = @findings.flat_map(finding => finding.risks.map(risk => copy risk.trip_id))
  Set.of(at_risk).keys().filter(id => accepted.has(id))
}

// Whether a trip may be saved beside these, in place of `saved` if it's a change. The store asks
// this of every trip that changes.
pub fn Calendar.admits(self, wanted: Trip, saved: Trip?, by_adviser: Bool) -> Bool {
  spec is_excused = wanted.is_overridden and by_adviser
  spec is_allowed_change = saved is some(was) and @allows_change(was, wanted)
  claim if @check(wanted).fits() or is_allowed_change { result }

  // The client is never on two trips at once.
  claim every (_, other) in @trips, moment: Moment {
    if result {
      not (wanted.itinerary.is_away(moment) and other.itinerary.is_away(moment))
    }
  }

  // Otherwise only the adviser lets a trip break a limit, or put another over one, which they have
  // to name.
  claim every (_, rule) in @rules {
    if result and not is_allowed_change and not is_excused {
      is_within_limit(rule, @spans(rule), wanted.spans(rule))
    }
  }

  claim every (id, other) in @trips {
    if result and not is_allowed_change and @is_pushed_over(other, wanted) {
      is_excused and wanted.accepted_risks.has(id)
    }
  }

  // With no override, no further date is lost in a window that's then short of a minimum.
  claim every (_, rule) in @rules, last: Day, day: Int {
    was_lost = saved is some(was) and is_counted(was.spans(rule), day)
    if result
        and not is_excused
        and rule.bound is :minimum(days_outside)
        and is_counted(wanted.spans(rule), day)
        and not was_lost
        and rule.period.window_start(last) <= day <= last {
      lost = days_in_window(rule.period, @spans(rule) + wanted.spans(rule), last)
      rule.period.length(last) - lost >= days_outside
    }
  } by {
    days.some_day_in(wanted.spans(rule), rule.period.window_start(last), last + 1, day)
  }

  verdict = @check(wanted)
  verdict.fits()
    or (wanted.is_overridden and by_adviser and verdict.yields_to(wanted.accepted_risks))
    or (saved is some(was) and @allows_change(was, wanted))
}

// Whether a trip may be changed with no override, though it may still be over a limit.
pub fn Calendar.allows_change(self, saved: Trip, wanted: Trip) -> Bool {
  claim result
    == ((every (_, trip) in @trips { not trip.itinerary.overlaps(wanted.itinerary) })
      and every (_, rule) in @rules {
        adds_within_limit(rule, @spans(rule), saved.spans(rule), wanted.spans(rule))
      })

  // No window is put over a limit, or further over one.
  claim every (_, rule) in @rules, last: Day {
    had = days_in_window(rule.period, @spans(rule) + saved.spans(rule), last)
    has = days_in_window(rule.period, @spans(rule) + wanted.spans(rule), last)
    if result { has <= max(had, rule.max_days(last)) }
  } by {
    change_is_no_worse(rule, @spans(rule), saved.spans(rule), wanted.spans(rule), last)
  }

  not @trips.any(((_, trip)) => trip.itinerary.overlaps(wanted.itinerary))
    and @rules.all(((_, rule)) => {
      has_room_for_change(rule, @spans(rule), saved.spans(rule), wanted.spans(rule))
    })
}

fn has_room_for_change(rule: Rule, booked: [Span], saved: [Span], wanted: [Span]) -> Bool {
  claim result == adds_within_limit(rule, booked, saved, wanted)

  added = Tally.of(Tally.of(saved).missing(wanted))
  prove every last: Day, day: Int {
    if is_counted(added.spans, day) and rule.period.window_start(last) <= day <= last {
      days_in_window(rule.period, added.spans, last) > 0
    }
  }

  fullest = windows.fullest(rule, added, Tally.of(booked + wanted))
  not (fullest is some(window) and window.days > window.max_days)
}

// No window is over the limit if it holds a day that's wanted and wasn't saved.
spec fn adds_within_limit(rule: Rule, booked: [Span], saved: [Span], wanted: [Span]) -> Bool {
  every last: Day, day: Int {
    is_added = is_counted(wanted, day) and not is_counted(saved, day)
    if is_added and rule.period.window_start(last) <= day <= last {
      days_in_window(rule.period, booked + wanted, last) <= rule.max_days(last)
    }
  }
}

proof fn change_is_no_worse(rule: Rule, booked: [Span], saved: [Span], wanted: [Span], last: Day) {
  claim if adds_within_limit(rule, booked, saved, wanted) {
    days_in_window(rule.period, booked + wanted, last)
      <= max(days_in_window(rule.period, booked + saved, last), rule.max_days(last))
  }

  days.no_more_days_in(booked + wanted, booked + saved, rule.period.window_start(last), last + 1)
}

// How the confirmed trips stand with each rule. An override or a new rule can put them over.
pub fn Calendar.review(self) -> List<Finding> {
  claim every (rule_id, rule) in @rules, (id, trip) in @trips, day: Day {
    if is_over(rule, trip.spans(rule), @spans(rule), day) {
      any finding in result {
        finding.rule_id == rule_id and finding.risks.any(risk => risk.trip_id == id)
      }
    }
  }

  claim every finding in result { @spares_other_purpose(finding) }

  @rules.map(((id, rule)) => @review_rule(id, rule))
}

fn Calendar.review_rule(self, rule_id: Str, rule: Rule) -> Finding {
  claim result.rule_id == rule_id and @spares_other_purpose(result)
  claim every (id, trip) in @trips, day: Day {
    if is_over(rule, trip.spans(rule), @spans(rule), day) {
      result.risks.any(risk => risk.trip_id == id)
    }
  }

  travel = Tally.of(@spans(rule))
  risks = @risks(rule, travel, travel)
  fullest = windows.fullest(rule, travel, travel)
  Finding { rule_id, rule, fullest, is_broken: not risks.is_empty(), risks }
}

pub fn Calendar.check(self, wanted: Trip) -> Verdict {
  claim result.overlaps.is_empty()
    == every (_, trip) in @trips { not trip.itinerary.overlaps(wanted.itinerary) }
  claim result.fits()
    == (result.overlaps.is_empty()
      and every (_, rule) in @rules { is_within_limit(rule, @spans(rule), wanted.spans(rule)) })

  // No confirmed trip is put over a limit without being named, and only one that's over is named.
  claim every (id, trip) in @trips {
    if @is_pushed_over(trip, wanted) { not result.fits() and result.names(id) }
  }

  claim every finding in result.findings, risk in finding.risks {
    any (id, trip) in @trips, (_, rule) in @rules {
      id == risk.trip_id
        and is_over(rule, trip.spans(rule), @spans(rule) + wanted.spans(rule), risk.window.last)
    }
  }

  claim every finding in result.findings { @keeps_to_purpose(finding, wanted) }

  Verdict {
    overlaps: @trips.filter_map(((id, trip)) => if trip.itinerary.overlaps(wanted.itinerary) {
      some(copy id)
    } else {
      none
    }),
    findings: @rules.map(((id, rule)) => @check_rule(id, rule, wanted)),
  }
}

// A rule for one purpose finds nothing about a wanted or a confirmed trip with the other.
spec fn Calendar.keeps_to_purpose(self, finding: Finding, wanted: Trip) -> Bool {
  @spares_other_purpose(finding)
    and (finding.rule.applies_to(wanted.purpose)
      or (finding.fullest is none and not finding.is_broken and finding.risks.is_empty()))
}

// No window that holds a wanted day is over the limit.
pub spec fn is_within_limit(rule: Rule, booked: [Span], wanted: [Span]) -> Bool {
  every last: Day {
    if days_in_window(rule.period, wanted, last) > 0 {
      days_in_window(rule.period, booked + wanted, last) <= rule.max_days(last)
    }
  }
}

// The changed trip overlaps no other, and no rule counts a day of it that `saved` didn't have.
pub spec fn Calendar.is_harmless(self, saved: Trip, wanted: Trip) -> Bool {
  (every (_, trip) in @trips { not trip.itinerary.overlaps(wanted.itinerary) })
    and every (_, rule) in @rules, day: Day {
      if rule.period.covers(day) and is_counted(wanted.spans(rule), day) {
        is_counted(saved.spans(rule), day)
      }
    }
}

// One of the trip's days was within the limit, and with the wanted days it no longer is.
spec fn is_pushed_over(rule: Rule, trip: [Span], booked: [Span], wanted: [Span]) -> Bool {
  any day: Day {
    is_counted(trip, day)
      and days_in_window(rule.period, booked, day) <= rule.max_days(day)
      and days_in_window(rule.period, booked + wanted, day) > rule.max_days(day)
  }
}

spec fn Calendar.is_pushed_over(self, trip: Trip, wanted: Trip) -> Bool {
  any (_, rule) in @rules {
    is_pushed_over(rule, trip.spans(rule), @spans(rule), wanted.spans(rule))
  }
}

// The day is one of the trip's that the rule limits, and the window that ends on it is over the
// limit.
spec fn is_over(rule: Rule, trip: [Span], travel: [Span], day: Day) -> Bool {
  is_counted(trip, day)
    and rule.period.covers(day)
    and days_in_window(rule.period, travel, day) > rule.max_days(day)
}

fn Calendar.check_rule(self, rule_id: Str, rule: Rule, wanted: Trip) -> Finding {
  claim result.is_broken == not is_within_limit(rule, @spans(rule), wanted.spans(rule))
  claim @keeps_to_purpose(result, wanted)

  // No confirmed trip is put over the limit without being named.
  claim every (id, trip) in @trips {
    if is_pushed_over(rule, trip.spans(rule), @spans(rule), wanted.spans(rule)) {
      result.is_broken and result.risks.any(risk => risk.trip_id == id)
    }
  }

  claim every risk in result.risks {
    any (id, trip) in @trips {
      id == risk.trip_id
        and is_over(rule, trip.spans(rule), @spans(rule) + wanted.spans(rule), risk.window.last)
    }
  }

  (booked, asked) = (@spans(rule), wanted.spans(rule))
  prove every day: Day {
    days_in_window(rule.period, booked + asked, day)
      <= days_in_window(rule.period, booked, day) + days_in_window(rule.period, asked, day)
  }

  (added, travel) = (Tally.of(asked), Tally.of(booked + asked))
  fullest = windows.fullest(rule, added, travel)
  is_broken = fullest is some(window) and window.days > window.max_days
  risks = if is_broken { @risks(rule, travel, added) } else { List<Risk>() }
  Finding { rule_id, rule, fullest, is_broken, risks }
}

// The confirmed trips that are over the limit in a window that holds a day of `cause`.
fn Calendar.risks(self, rule: Rule, travel: Tally, cause: Tally) -> List<Risk> {
  @trips.filter_map(((trip_id, trip)) => {
    spans = trip.spans(rule)
    Risk { trip_id, window: try windows.first_breach(rule, spans, travel, cause) }
  })
}
