// The routes for a client's trips.
import error
import json { Json }
import server/http { Request, Response, SignedIn }
import server/private_rows { Private }
import server/saved_state { Tx }
import server/verbs { Verbs }
import ./access { Viewer }
import ./booking { Calendar, Trip }
import ./decisions { Change, Decision, decide }
import ./state { database, State }
import ./trip_replies { DecisionReply, TripReply, decision_reply, trip_reply }
import ./trip_requests { TripRequest }

// On one file. This keeps a booking well inside the store's time limit for a change.
const max_legs = 5_000

// Room for a trip's legs, and for an override to name every other trip on an indented line.
const max_trip_bytes = 65_536 + max_legs / 2 * 64

pub fn add_routes(edit router: http.Router<Text>) {
  router.read("GET /clients/:client/trips", list)
  router.write("DELETE /clients/:client/trips/:id", cancel)
  router.with(http.Options { max_body: max_trip_bytes }, group => {
    group.read("POST /clients/:client/checks", check_only)
    group.write("POST /clients/:client/trips", create)
    group.write("PUT /clients/:client/trips/:id", change)
  })
}

pub data TripsReply is Json { trips: List<TripReply> }

fn list(caller: SignedIn<Text>, request: Request, client: Str) -> TripsReply {
  database.read(request, state => trips_reply(state, caller, client))
}

pub fn trips_reply(state: State, caller: SignedIn<Text>, client: Str) -> TripsReply {
  var calendar = access.viewer_for(state, caller, client).calendar(state)
  calendar.trips.sort_by(((_, trip)) => trip.itinerary.start().at)
  findings = calendar.review()
  TripsReply { trips: calendar.trips.map(((id, trip)) => trip_reply(id, trip, findings)) }
}

fn check_only(
  caller: SignedIn<Text>,
  request: Request,
  client: Str,
  asked: TripRequest,
) -> DecisionReply {
  database.read(request, state => check_reply(state, caller, client, asked))
}

pub fn check_reply(
  state: State,
  caller: SignedIn<Text>,
  client: Str,
  asked: TripRequest,
) -> DecisionReply {
  viewer = access.viewer_for(state, caller, client)
  wanted = asked.trip(viewer.client(state).home, caller.id)
  decision_reply(none, decide(viewer.calendar(state), wanted))
}

fn create(caller: SignedIn<Text>, request: Request, client: Str, asked: TripRequest) -> Response {
  database.write(request, caller, (state, tx) => {
    viewer = access.writer_for(state, tx, client)
    id = tx.new_id()
    if state.trips.has((client, id)) { panic("a new id isn't in use") }

    viewer.permit_override(asked.override)
    book(edit state, tx, viewer, id, asked, asked.trip(viewer.client(state).home, tx.user_id))
  })
}

fn change(
  caller: SignedIn<Text>,
  request: Request,
  client: Str,
  id: Str,
  asked: TripRequest,
) -> Response {
  database.write(request, caller, (state, tx) => {
    viewer = access.writer_for(state, tx, client)
    wanted = asked.trip(viewer.client(state).home, tx.user_id)
    viewer.permit_changing(state, id, wanted.itinerary.legs, tx.now)
    viewer.permit_purpose(state, id, wanted.purpose, tx.now)
    viewer.permit_override(asked.override)
    book(edit state, tx, viewer, id, asked, wanted)
  })
}

fn cancel(caller: SignedIn<Text>, request: Request, client: Str, id: Str) -> Response {
  database.write(request, caller, (state, tx) => {
    access.writer_for(state, tx, client).permit_changing(state, id, [], tx.now)
    state.trips.remove((client, id))
    http.empty(204)
  })
}

// Checks and saves in one change, so that two requests can't both take the last days.
fn book(
  edit state: State,
  tx: Tx,
  viewer: Viewer,
  id: Str,
  asked: TripRequest,
  wanted: Trip,
) -> Response {
  proved require wanted == asked.trip(viewer.client(state).home, tx.user_id)
  proved require asked.override is none or viewer.is_adviser()

  // Nothing is saved unless it fits, or it's a change that adds no day over a limit, or this
  // request has the adviser accept each trip at risk.
  claim if succeeds and not identical(state, old state) {
    others = viewer.calendar(old state, without: id)
    checked = others.check(wanted)
    checked.fits()
      or (viewer.saved_trip(old state, id) is some(was) and others.allows_change(was, wanted))
      or (viewer.is_adviser()
        and asked.override is some(accepted)
        and checked.yields_to(accepted.trips_at_risk))
  }

  // What's saved is the trip that was asked for, and no other trip is touched.
  spec row_key = (viewer.client_id(), id)
  claim if succeeds and not identical(state, old state) {
    state.trips.differs_only_at(old state.trips, row_key)
      and viewer.saved_trip(state, id) is some(saved)
      and saved.itinerary == wanted.itinerary
      and saved.purpose == wanted.purpose
  }

  // A change that adds no day and overlaps nothing is saved, even if the client is over a limit.
  claim if succeeds and viewer.saved_trip(old state, id) is some(was) {
    if viewer.calendar(old state, without: id).is_harmless(was, wanted) {
      viewer.saved_trip(state, id) is some(kept)
        and kept.itinerary == wanted.itinerary
        and kept.purpose == wanted.purpose
    }
  }

  // If a change to a trip that has begun is refused, the client isn't told to return in place of
  // it.
  claim before decision_reply(saved_as, told) {
    if saved_as is none
        and viewer.saved_trip(old state, id) is some(was)
        and was.itinerary.start().at <= tx.now {
      told.advice.allows_for(viewer.calendar(old state, without: id), was, wanted.purpose)
    }
  }

  // A trip that has begun can't leave on another date, so if it doesn't fit, none is offered.
  claim before decision_reply(_, told) {
    if viewer.saved_trip(old state, id) is some(was)
        and was.itinerary.start().at <= tx.now
        and not told.verdict.fits() {
      told.advice.earliest_departure is none
    }
  }

  calendar = viewer.calendar(state, without: id)
  require_room(calendar, wanted)

  replaced = viewer.trip(state, id).map(saved => Change { saved, now: tx.now })
  decision = decide(calendar, wanted, replaced, asked.override?.trips_at_risk)
  if decision.confirmed is some(trip) {
    state.trips.put((viewer.client_id(), id), Private(viewer.client_id(), trip))
  }

  respond(id, decision, is_new: replaced is none)
}

// The quota on a file's legs.
fn require_room(others: Calendar, wanted: Trip) {
  other_legs = others.trips.sum(((_, other)) => other.itinerary.legs.size)
  if other_legs + wanted.itinerary.legs.size > max_legs {
    fail error.conflict("a file has at most {max_legs} legs", code: "over_quota")
  }
}

fn respond(id: Str, decision: Decision, is_new: Bool) -> Response {
  if decision.confirmed is none {
    return http.json(409, json.encode(decision_reply(none, decision)))
  }

  http.json_of(if is_new { 201 } else { 200 }, decision_reply(copy id, decision))
}
