// The stored data, and the checks that every change to it has to pass.
import server/private_rows { Private, Reader }
import server/saved_state { Tx }
import server/store
import ./booking { Calendar, Trip }
import ./limits { Rule }
import ./places { Country }

pub type Name = Text where 1 <= it.size <= 200

// The person whose days are counted.
pub data Client { name: Name, home: Country }

// What a member is to a client. The adviser is whoever opened the file.
pub type Role = adviser | client | spouse | assistant

pub data PeopleIndexes { member: store.Index<Text>, adviser: store.Index<Text> }

pub PeopleIndexes is store.Indexes<(Text, Text), Role> {
  fn add_keys(edit self, key: (Text, Text), role: Role) {
    (_, member) = key
    @member.add(member)
    if role is :adviser { @adviser.add(member) }
  }
}

// Every key begins with the id of a client, which also owns the private rows in that client's file.
pub type State {
  pub clients: store.Table<Text, Private<Client>> = store.Table(),
  pub people: store.Table<(Text, Text), Role, store.InMemory, PeopleIndexes> = store.Table(),
  pub client_rules: store.Table<(Text, Text), Private<Rule>> = store.Table(),
  pub trips: store.Table<(Text, Text), Private<Trip>> = store.Table(),
}

pub State is store.Tables { client_rules as "limits" }

pub const database = saved_state.Database<State>.new()

pub fn State.role(self, client: Str, member: Str) -> Role? { @people.get((client, member)) }

pub fn open<T: Copy>(row: Private<T>, reader: Reader) -> T {
  row.read(reader) else panic("a row belongs to the file that it's in")
}

// Each of a client's rules with its id, oldest first.
pub fn State.rules_of(self, reader: Reader) -> List<(Text, Rule)> {
  claim every id: Text {
    if @client_rules.row((reader.owner, id)) is some(row) {
      any (listed, rule) in result { listed == id and row.read(reader) == rule }
    }
  }

  claim every (id, rule) in result { @client_rules.row((reader.owner, id))?.read(reader) == rule }

  @client_rules.all().under(reader.owner).to_list().map((((_, id), row)) => (id, open(row, reader)))
}

// A client's rules and trips. `without` is the id of a trip to leave out.
pub fn State.calendar(self, reader: Reader, without: Str? = none) -> Calendar {
  claim result.rules == @rules_of(reader)
  claim every id: Text {
    if without != id and @trips.row((reader.owner, id)) is some(row) {
      any (listed, trip) in result.trips { listed == id and row.read(reader) == trip }
    }
  }

  claim every (id, trip) in result.trips {
    without != id and @trips.row((reader.owner, id))?.read(reader) == trip
  }

  var trips = List<(Text, Trip)>()
  for row in @trips.all().under(reader.owner) {
    (_, id) = row.key()
    if without != id { trips.push((id, open(row.value(), reader))) }
  }

  Calendar { rules: @rules_of(reader), trips }
}

pub fn State.remove_client(edit self, client: Str) {
  // A new table has to be listed here.
  State { clients: _, people: _, client_rules: _, trips: _ } = self
  @clients.remove(client)
  _ = @people.remove_range(:under(client))
  _ = @client_rules.remove_range(:under(client))
  _ = @trips.remove_range(:under(client))
}

pub State is saved_state.Stored {
  keeps_members = true

  // The store runs these checks on every change, and gives the function its name. A client's own
  // rules are in `client_rules`. The one check that isn't proved of every route is the
  // `guard_rule`.
  fn rules(before: State, after: State, edit tx: Tx) {
    // A new table needs checks here.
    State { clients: _, people: _, client_rules: _, trips: _ } = after

    rows_are_filed =
      tx.keeps_rule("a row belongs to the file that it's in", rows_are_in_own_file(before, after))
    proved require rows_are_filed

    file_is_protected =
      tx.keeps_rule("only the adviser changes a file", only_adviser_changes_file(before, after, tx))
    proved require file_is_protected

    rules_are_protected =
      tx.keeps_rule("only the adviser sets limits", only_adviser_changes_rules(before, after, tx))
    proved require rules_are_protected

    trips_are_protected = tx.keeps_rule(
      "only the people on a file change its trips",
      only_insiders_change_trips(before, after, tx),
    )
    proved require trips_are_protected

    past_is_protected = tx.keeps_rule(
      "only the adviser changes the past of a trip that has begun",
      only_adviser_changes_past(before, after, tx),
    )
    proved require past_is_protected

    purpose_is_protected = tx.keeps_rule(
      "only the adviser takes a begun trip's days out of a count by changing its purpose",
      only_adviser_changes_fixed_purpose(before, after, tx),
    )
    proved require purpose_is_protected

    tx.guard_rule(
      "no day is added over a limit, unless the adviser overrides it and names each trip at risk",
      changed_trips_are_admitted(before, after, tx),
    )

    people_are_protected = tx.keeps_rule(
      "only the adviser chooses who is on a file",
      only_adviser_chooses_people(before, after, tx),
    )
    proved require people_are_protected
  }
}

fn rows_are_in_own_file(before: State, after: State) -> Bool {
  after.clients.all_changes(before.clients, (id, _, row) => row is none or row?.owner == id)
    and after.trips.all_changes(before.trips, ((id, _), _, row) => row is none or row?.owner == id)
    and after.client_rules.all_changes(
      before.client_rules,
      ((id, _), _, row) => row is none or row?.owner == id,
    )
}

fn only_adviser_changes_file(before: State, after: State, tx: Tx) -> Bool {
  after.clients.all_changes(before.clients, (id, was, _) => {
    was is none or before.role(id, tx.user_id) == :adviser
  })
}

fn only_adviser_changes_rules(before: State, after: State, tx: Tx) -> Bool {
  after.client_rules.all_changes(before.client_rules, ((client, _), _, _) => {
    before.role(client, tx.user_id) == :adviser
  })
}

fn only_insiders_change_trips(before: State, after: State, tx: Tx) -> Bool {
  after.trips.all_changes(before.trips, ((client, _), _, _) => {
    before.role(client, tx.user_id) is not none
  })
}

fn only_adviser_changes_past(before: State, after: State, tx: Tx) -> Bool {
  after.trips.all_changes(before.trips, ((client, _), was, row) => {
    if before.role(client, tx.user_id) == :adviser { return true }

    reader = private_rows.read_as(client)
    saved = was?.read(reader) else return was is none
    changed = row?.read(reader) else return saved.itinerary.past_is_kept_by([], tx.now)
    saved.itinerary.past_is_kept_by(changed.itinerary.legs, tx.now)
  })
}

fn only_adviser_changes_fixed_purpose(before: State, after: State, tx: Tx) -> Bool {
  after.trips.all_changes(before.trips, ((client, _), was, row) => {
    if before.role(client, tx.user_id) == :adviser { return true }

    reader = private_rows.read_as(client)
    saved = was?.read(reader) else return was is none
    changed = row?.read(reader) else return row is none
    changed.purpose == saved.purpose or not saved.has_fixed_purpose(before.rules_of(reader), tx.now)
  })
}

fn changed_trips_are_admitted(before: State, after: State, tx: Tx) -> Bool {
  after.trips.all_changes(before.trips, ((client, id), was, row) => {
    reader = private_rows.read_as(client)
    trip = row?.read(reader) else return row is none
    is_adviser = before.role(client, tx.user_id) == :adviser
    after.calendar(reader, without: id).admits(trip, was?.read(reader), is_adviser)
  })
}

fn only_adviser_chooses_people(before: State, after: State, tx: Tx) -> Bool {
  after.people.all_changes(before.people, ((client, member), _, role) => {
    is_opening_or_leaving =
      member == tx.user_id and (role is none or not before.clients.has(client))
    is_opening_or_leaving or before.role(client, tx.user_id) == :adviser
  })
}
