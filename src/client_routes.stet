// The routes for clients' files.
import json { Json }
import server/http { Created, Reply, Request, Response, SignedIn }
import server/private_rows { Private }
import server/verbs { Verbs }
import ./state { database, Client, Name }

pub fn add_routes(edit router: http.Router<Text>) { router.write("POST /clients", create) }

data NewClient is Json { name: Name }
data ClientReply is Json { id: Text, name: Text }

fn create(caller: SignedIn<Text>, request: Request, new: NewClient) -> Response {
  database.write(request, caller, (state, tx) => {
    id = tx.new_id()
    state.clients.insert(id, Private(id, Client { name: new.name }))
    Created(ClientReply { id, name: new.name }).respond()
  })
}
