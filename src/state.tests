// These break each of the store's checks in `State.rules` on purpose, which the routes never do.
import ./itineraries { Itinerary }
import ./samples { europe, round_trip, trip_of, trip_to, work_in_europe }

// Ann's file, with Ada as its adviser and Sam as her spouse.
fn anns_file() -> State {
  var state = State {}
  state.clients.put("ann", client_row("ann"))
  state.people.put(("ann", "ada"), :adviser)
  state.people.put(("ann", "sam"), :spouse)
  state.client_rules.put(("ann", "europe"), Private("ann", europe(10)))
  state
}

fn client_row(owner: Str) -> Private<Client> {
  Private(owner, Client { name: "A client", home: "AE" })
}

fn is_allowed(member: Str, make_edit: fn(edit State)) -> Bool {
  is_allowed_at(Moment.epoch(), anns_file(), member, make_edit)
}

fn is_allowed_at(now: Moment, before: State, member: Str, make_edit: fn(edit State)) -> Bool {
  var after = copy before, tx = saved_state.fake_tx(member, now)
  make_edit(edit after)
  saved_state.run_rules(before, after, edit tx)
  tx.broken_rule is none
}

test "a row belongs to the file that it's in" {
  expect is_allowed("ada", state => state.clients.put("bo", client_row("bo")))
  expect not is_allowed("ada", state => state.clients.put("bo", client_row("ann")))
  expect not is_allowed(
    "ada",
    state => state.client_rules.put(("ann", "new"), Private("bo", europe())),
  )
}

test "only the adviser changes a file" {
  expect is_allowed("ada", state => state.remove_client("ann"))
  expect not is_allowed("sam", state => state.clients.remove("ann"))
}

test "only the adviser chooses who is on a file" {
  expect is_allowed("ada", state => state.people.put(("ann", "eve"), :assistant))
  expect is_allowed("sam", state => state.people.remove(("ann", "sam")))
  expect not is_allowed("sam", state => state.people.put(("ann", "sam"), :adviser))
  expect not is_allowed("eve", state => state.people.put(("ann", "eve"), :assistant))
}

test "only the adviser sets limits" {
  expect is_allowed("ada", state => state.client_rules.remove(("ann", "europe")))
  expect not is_allowed("sam", state => state.client_rules.remove(("ann", "europe")))
}

test "removing a client leaves none of their rows" {
  var state = anns_file()
  book_until(edit state, "2027-06-10")
  state.remove_client("ann")
  expect state.trips.size() + state.clients.size() + state.people.size() + state.client_rules.size()
    == 0
}

fn book_until(edit state: State, last: Str, is_overridden: Bool = false) {
  trip = Trip { ..trip_of(round_trip("FR", "2027-06-01", last)), is_overridden }
  state.trips.put(("ann", last), Private("ann", trip))
}

test "only the people on a file change its trips" {
  expect is_allowed("sam", state => book_until(edit state, "2027-06-10"))
  expect not is_allowed("eve", state => book_until(edit state, "2027-06-10"))
}

test "a trip fits, unless the adviser overrides a limit" {
  expect not is_allowed("ada", state => book_until(edit state, "2027-06-11"))
  expect not is_allowed("sam", state => book_until(edit state, "2027-06-11", is_overridden: true))
  expect is_allowed("ada", state => book_until(edit state, "2027-06-11", is_overridden: true))
  expect not is_allowed("ada", state => {
    for last in ["2027-06-02", "2027-06-03"] { book_until(edit state, last, is_overridden: true) }
  })
}

test "an override names each trip that it puts at risk" {
  var file = anns_file()
  for (id, first, last) in [
    ("july", "2027-07-01", "2027-07-08"),
    ("august", "2027-08-01", "2027-08-02"),
  ] {
    file.trips.put(("ann", id), Private("ann", trip_of(round_trip("FR", first, last))))
  }

  expect may_override(file, "ada", ["august", "july"])
  expect not may_override(file, "sam", ["august", "july"])
  expect not may_override(file, "ada", [])
  expect not may_override(file, "ada", [each("july", "august"), "another"])
}

// Whether the member may book three days in June, accepting the risk to these trips.
fn may_override(file: State, member: Str, accepted_risks: List<Text>) -> Bool {
  trip = Trip {
    ..trip_of(round_trip("FR", "2027-06-01", "2027-06-03")),
    is_overridden: true,
    accepted_risks,
  }

  is_allowed_at(
    Moment.epoch(),
    file,
    member,
    state => state.trips.put(("ann", "june"), Private("ann", trip)),
  )
}

fn save_trip(edit state: State, itinerary: Itinerary) {
  state.trips.put(("ann", "june"), Private("ann", trip_of(itinerary)))
}

test "a trip that's over a limit may be changed, but no day may be added to it" {
  var file = anns_file()
  save_trip(edit file, round_trip("FR", "2027-06-01", "2027-06-15"))
  for (first, last, adds_day) in [
    ("2027-06-02", "2027-06-14", false),
    ("2027-06-01", "2027-06-16", true),
    ("2027-06-05", "2027-06-16", true),
  ] {
    changed = round_trip("FR", first, last)
    expect is_allowed_at(
      Moment.epoch(),
      file,
      each("sam", "ada"),
      state => save_trip(edit state, changed),
    ) == not adds_day
  }
}

test "a change of purpose may add no day over a limit" {
  var file = anns_file()
  file.client_rules.put(("ann", "europe"), Private("ann", work_in_europe()))
  (last, fits) = each(("2027-06-10", true), ("2027-06-11", false))
  file.trips.put(("ann", "june"), Private("ann", trip_to("FR", "2027-06-01", last, :family)))

  for_work = Private("ann", trip_to("FR", "2027-06-01", last, :work))
  expect is_allowed_at(
    Moment.epoch(),
    file,
    each("sam", "ada"),
    state => state.trips.put(("ann", "june"), for_work),
  ) == fits
}

test "only the adviser changes the past of a trip that has begun" {
  booked = round_trip("FR", "2027-06-01", "2027-06-10")
  shorter = round_trip("FR", "2027-06-01", "2027-06-05")
  var file = anns_file()
  save_trip(edit file, booked)

  leaves_france = shorter.legs[1].departure.at
  expect is_allowed_at(leaves_france - 1ms, file, "sam", state => save_trip(edit state, shorter))
  expect not is_allowed_at(leaves_france, file, "sam", state => save_trip(edit state, shorter))
  expect is_allowed_at(leaves_france, file, "ada", state => save_trip(edit state, shorter))

  begins = booked.start().at
  expect is_allowed_at(begins - 1ms, file, "sam", state => state.trips.remove(("ann", "june")))
  expect not is_allowed_at(begins, file, "sam", state => state.trips.remove(("ann", "june")))
  expect is_allowed_at(begins, file, "ada", state => state.trips.remove(("ann", "june")))
}

test "only the adviser takes a begun trip's days out of a count by changing its purpose" {
  work = trip_to("FR", "2027-06-01", "2027-06-10")
  var file = anns_file()
  file.trips.put(("ann", "june"), Private("ann", work))

  (begins, for_family) =
    (work.itinerary.start().at, Private("ann", Trip { ..work, purpose: :family }))
  (now, member, rule, may_change) = each(
    (begins, "sam", work_in_europe(), false),
    (begins, "ada", work_in_europe(), true),
    (begins - 1ms, "sam", work_in_europe(), true),
    (begins, "sam", europe(10), true),
  )
  file.client_rules.put(("ann", "europe"), Private("ann", rule))
  expect is_allowed_at(now, file, member, state => state.trips.put(("ann", "june"), for_family))
    == may_change
}
