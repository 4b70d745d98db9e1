// The routes for clients' files, and for the people on them.
import error
import json { Json }
import server/http { Created, Reply, Request, Response, SignedIn }
import server/private_rows { Private }
import server/verbs { Verbs }
import ./access
import ./places { Country }
import ./state { database, Client, Name, Role, State }

const max_clients = 1_000  // of one adviser
const max_people = 100     // on one file

pub fn add_routes(edit router: http.Router<Text>) {
  router.read("GET /clients", list)
  router.write("POST /clients", create)
  router.write("DELETE /clients/:client", delete)
  router.read("GET /clients/:client/people", list_people)
  router.write("PUT /clients/:client/people/:id", put_person)
  router.write("DELETE /clients/:client/people/:id", remove_person)
}

data NewClient is Json { name: Name, home: Country }
data ClientReply is Json { id: Text, name: Text, home: Text, role: Role }
data ClientsReply is Json { clients: List<ClientReply>, next: Text? }
data PageWanted is http.Query { from: Text = "" }

fn list(caller: SignedIn<Text>, request: Request, wanted: PageWanted) -> ClientsReply {
  database.read(request, state => {
    seats = state.people.all_with_key(it => it.member, caller.id)
    page = seats.page(wanted.from, 100, ((id, _), role) => {
      client = access.viewer_for(state, caller, id).client(state)
      some(ClientReply { id, name: client.name, home: client.home, role })
    })

    ClientsReply { clients: page.items, next: page.next }
  })
}

fn create(caller: SignedIn<Text>, request: Request, new: NewClient) -> Response {
  database.write(request, caller, (state, tx) => {
    if state.people.count_by(it => it.adviser, tx.user_id) >= max_clients {
      fail error.conflict("an adviser has at most {max_clients} clients", code: "over_quota")
    }

    id = tx.new_id()
    state.clients.insert(id, Private(id, Client { name: new.name, home: new.home }))
    state.people.insert((id, tx.user_id), :adviser)
    Created(ClientReply { id, name: new.name, home: new.home, role: :adviser }).respond()
  })
}

fn delete(caller: SignedIn<Text>, request: Request, client: Str) -> Response {
  database.write(request, caller, (state, tx) => {
    access.writer_for(state, tx, client).require_adviser()
    for ((_, member), role) in state.people.all().under(client).to_list() {
      if role is not :adviser { tx.withhold_stored_responses(member) }
    }

    state.remove_client(client)
    http.empty(204)
  })
}

data NewRole is Json { role: Role }
pub data PersonReply is Json { id: Text, role: Role }
pub data PeopleReply is Json { people: List<PersonReply> }

fn list_people(caller: SignedIn<Text>, request: Request, client: Str) -> PeopleReply {
  database.read(request, state => people_reply(state, caller, client))
}

pub fn people_reply(state: State, caller: SignedIn<Text>, client: Str) -> PeopleReply {
  _ = access.viewer_for(state, caller, client)
  rows = state.people.all().under(client).to_list()
  PeopleReply { people: rows.map((((_, id), role)) => PersonReply { id, role }) }
}

fn adviser_is_fixed() -> error.Error {
  error.conflict("a file's one adviser is the member who opened it", code: "adviser_is_fixed")
}

// A person is named by their id and not their name, so that a typo can't let a stranger in.
fn put_person(
  caller: SignedIn<Text>,
  request: Request,
  client: Str,
  id: Str,
  new: NewRole,
) -> Response {
  database.write(request, caller, (state, tx) => {
    access.writer_for(state, tx, client).require_adviser()
    _ = error.found(tx.members.get(id))
    if new.role is :adviser or state.role(client, id) == :adviser { fail adviser_is_fixed() }

    state.people.put((client, id), new.role)
    if state.people.count_under(client) > max_people {
      fail error.conflict("a file has at most {max_people} people", code: "over_quota")
    }

    http.json_of(200, PersonReply { id, role: new.role })
  })
}

fn remove_person(caller: SignedIn<Text>, request: Request, client: Str, id: Str) -> Response {
  database.write(request, caller, (state, tx) => {
    access.writer_for(state, tx, client).permit_removing(id)
    if error.found(state.role(client, id)) is :adviser { fail adviser_is_fixed() }

    state.people.remove((client, id))
    tx.withhold_stored_responses(id)
    http.empty(204)
  })
}
