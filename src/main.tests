// Tests of the whole server, on a simulated network, disk and clock.
import server/access_test { Customer }
import server/request_search
import server/scenarios { kill, start }
import ./limits { Rule }
import ./samples { europe }
import ./scenes { open_file }

fn with_server(scene: fn()) { scenarios.run(main, scene) }

test "a client's file survives a crash" with scenarios {
  with_server(() => {
    file = open_file()
    kill()
    start([])
    expect file.assistant.get("/clients").int_at("clients.size") == 1
  })
}

// The next two tests find each route by themselves. If they can't make a request work, send that
// route one here.
fn set_up_customer(name: Str) -> Customer {
  file = open_file(name)
  _ = file.add_rule(Rule { ..europe(10), name: "{name} in Europe" })
  spouse = file.add_person("{name}spouse", "spouse")
  removal = file.adviser.new_request("DELETE", "{file.path}/people/{spouse.id}", "")
  Customer { people: [file.adviser, file.assistant], leavers: [(spouse.api, removal)] }
}

test "each route keeps clients apart" with scenarios {
  set_time_limit(5m)

  // One member may work for several clients, so an adviser may add anyone whose id they're given.
  access_test.run(with_server, set_up_customer, [
    :shared_input("PUT /clients/:client/people/:id", "id"),
  ])
}

test "no sequence of requests breaks a rule" (seed: request_search.Seed) with scenarios {
  request_search.run(with_server, seed, set_up_customer)
}
