// Who may do what. Handlers look inside a client's file only through a Viewer.
import error
import server/http
import server/private_rows { Private, Reader }
import server/saved_state { Tx }
import ./booking { Calendar, Trip }
import ./itineraries { Leg }
import ./limits { Purpose, Rule }
import ./state { Client, Role, State, open }
import ./trip_requests { Override }

// Someone who is on one client's file.
pub check Viewer { reader: Reader, member: Text, role: Role }

// Anyone who isn't on the file gets 404, as if it didn't exist.
pub fn viewer_for(state: State, caller: http.SignedIn<Text>, client: Str) -> Viewer {
  claim if succeeds { state.role(result.reader.owner, caller.id) == result.role }
  claim if state.people.has((client, caller.id)) {
    succeeds and result.client_id() == client
  } else {
    fails error.Error { status: 404, .. }
  }

  role = error.found(state.role(client, caller.id))
  Viewer { reader: private_rows.read_as(client), member: caller.id, role }
}

// The same, for the member whom a change is made for.
pub fn writer_for(state: State, tx: Tx, client: Str) -> Viewer {
  claim if succeeds { state.role(result.reader.owner, tx.user_id) == result.role }
  claim if state.people.has((client, tx.user_id)) {
    succeeds and result.client_id() == client
  } else {
    fails error.Error { status: 404, .. }
  }

  role = error.found(state.role(client, tx.user_id))
  Viewer { reader: private_rows.read_as(client), member: tx.user_id, role }
}

pub fn Viewer.client_id(self) -> Str { @reader.owner }

pub spec fn Viewer.is_adviser(self) -> Bool { @role is :adviser }

pub fn Viewer.require_adviser(self) {
  claim succeeds == @is_adviser()

  if @role is not :adviser {
    fail error.forbidden("only the adviser may do that", code: "adviser_only")
  }
}

pub fn Viewer.permit_override(self, override: Override?) {
  claim succeeds == (override is none or @is_adviser())

  if override is not none { @require_adviser() }
}

// The adviser may take anyone off the file, and the others only themselves.
pub fn Viewer.permit_removing(self, member: Str) {
  if member != @member { @require_adviser() }
}

pub fn Viewer.client(self, state: State) -> Client {
  row = state.clients.get(@client_id()) else panic("people are removed along with their file")
  open(row, @reader)
}

pub fn Viewer.rules(self, state: State) -> List<(Text, Rule)> { state.rules_of(@reader) }

pub fn Viewer.calendar(self, state: State, without: Str? = none) -> Calendar {
  state.calendar(@reader, without)
}

pub spec fn Viewer.saved_trip(self, state: State, trip_id: Str) -> Trip? {
  state.trips.row((@client_id(), trip_id))?.read(@reader)
}

pub fn Viewer.trip(self, state: State, trip_id: Str) -> Trip? {
  claim result == @saved_trip(state, trip_id)

  open(try state.trips.get((@client_id(), trip_id)), @reader)
}

// Days that were spent can't be won back, so only the adviser corrects the past. A canceled trip
// has no `new_legs`.
pub fn Viewer.permit_changing(self, state: State, trip_id: Str, new_legs: [Leg], now: Moment) {
  spec saved = @saved_trip(state, trip_id)
  claim succeeds
    == (saved is some(was) and (@is_adviser() or was.itinerary.past_is_kept_by(new_legs, now)))

  trip = error.found(@trip(state, trip_id))
  if not trip.itinerary.past_is_kept_by(new_legs, now) { @require_adviser() }
}

// Nor can they be won back by giving the trip a purpose that their rule doesn't count.
pub fn Viewer.permit_purpose(self, state: State, trip_id: Str, purpose: Purpose, now: Moment) {
  spec saved = @saved_trip(state, trip_id)
  claim succeeds
    == (saved is some(was)
      and (@is_adviser()
        or purpose == was.purpose
        or not was.has_fixed_purpose(@rules(state), now)))

  trip = error.found(@trip(state, trip_id))
  if purpose != trip.purpose and trip.has_fixed_purpose(@rules(state), now) { @require_adviser() }
}
