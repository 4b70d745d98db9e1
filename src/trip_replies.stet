// How trips and decisions are shown to callers.
import json { Json }
import time { Date }
import ./advice { StayAdvice }
import ./booking { Finding, Trip }
import ./days { date_of }
import ./decisions { Decision }
import ./limits { Purpose, Rule }
import ./places { Waypoint }
import ./trip_requests { LegJson, WaypointJson, WrittenTime }
import ./windows { Window }

// The days that a rule counts in one of its windows.
pub data WindowReply { rule: Text, name: Text, from: Date, through: Date, days: Int, max_days: Int }

// A trip whose first day over a limit is the last day of `window`.
pub data RiskReply { trip: Text, window: WindowReply }

pub data StayReply {
  country: Text,
  arrives: Date,
  longest_stay_days: Int,
  leave_by: Date?,
  earliest_return: Date?,
}

pub data DecisionReply {
  id: Text?,
  fits: Bool,
  overlaps: List<Text>,
  fullest_windows: List<WindowReply>,
  trips_at_risk: List<RiskReply>,
  stays: List<StayReply>,
  earliest_departure: Date?,
}

pub StayReply is Json { writes_null = true }
pub DecisionReply is Json { writes_null = true }

pub data TripReply {
  id: Text,
  purpose: Purpose,
  legs: List<LegJson>,
  requested_by: Text,
  overridden: Bool,
  over_limit: List<WindowReply>,
}

pub TripReply is Json

pub fn window_reply(rule_id: Str, rule: Rule, window: Window) -> WindowReply {
  WindowReply {
    rule: rule_id,
    name: rule.name,
    from: date_of(window.first),
    through: date_of(window.last),
    days: window.days,
    max_days: window.max_days,
  }
}

pub fn risk_replies(findings: [Finding]) -> List<RiskReply> {
  findings.flat_map(finding => {
    finding.risks.map(risk => RiskReply {
      trip: risk.trip_id,
      window: window_reply(finding.rule_id, finding.rule, risk.window),
    })
  })
}

fn stay_reply(stay: StayAdvice) -> StayReply {
  StayReply {
    country: stay.country,
    arrives: date_of(stay.arrives),
    longest_stay_days: if stay.leave_by is some(last) { last - stay.arrives + 1 } else { 0 },
    leave_by: stay.leave_by.map(day => date_of(day)),
    earliest_return: stay.earliest_return.map(day => date_of(day)),
  }
}

// `id` is none unless the trip was saved.
pub fn decision_reply(id: Text?, decision: Decision) -> DecisionReply {
  (verdict, advice) = (decision.verdict, decision.advice)
  DecisionReply {
    id,
    fits: verdict.fits(),
    overlaps: verdict.overlaps,
    fullest_windows: verdict.findings.filter_map(
      each => window_reply(each.rule_id, each.rule, try each.fullest)
    ),
    trips_at_risk: risk_replies(verdict.findings),
    stays: advice.stays.map(stay => stay_reply(stay)),
    earliest_departure: advice.earliest_departure.map(day => date_of(day)),
  }
}

fn waypoint_json(waypoint: Waypoint) -> WaypointJson {
  WaypointJson {
    country: waypoint.country,
    zone: waypoint.zone,
    time: WrittenTime { local: waypoint.local },
  }
}

// `findings` is a review of the whole calendar.
pub fn trip_reply(id: Str, trip: Trip, findings: [Finding]) -> TripReply {
  legs = trip.itinerary.legs.map(leg => LegJson {
    departure: waypoint_json(leg.departure),
    arrival: waypoint_json(leg.arrival),
    transit: leg.is_transit,
  })

  over_limit = findings.filter_map(finding => {
    risk = try finding.risks.first_where(each => each.trip_id == id)
    window_reply(finding.rule_id, finding.rule, risk.window)
  })

  TripReply {
    id,
    purpose: trip.purpose,
    legs,
    requested_by: trip.requested_by,
    overridden: trip.is_overridden,
    over_limit,
  }
}
