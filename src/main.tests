// Tests of the whole server, on a simulated network, disk and clock.
import tasks
import server/access_test { Customer }
import server/request_search
import server/scenarios { Reply, anonymous, kill, start }
import server/two_worlds
import ./limits { Rule }
import ./samples { europe, presence }
import ./scenes { File, open_file, rule_body, stay_in, with_file }
import ./trip_requests { Override }

test "a client's file survives a crash" with scenarios {
  with_file([], file => {
    kill()
    start([])
    expect file.assistant.get("/clients").int_at("clients.size") == 1
  })
}

test "when several people ask for the last days at once, only one gets them" with scenarios {
  with_file([europe(10)], file => {
    people = [file.adviser, file.assistant, file.add_person("sam", "spouse").api]
    statuses = simulate(only: [], () => tasks.map_index(3, at => {
      trip = stay_in("FR", "2027-0{at + 5}-01", "2027-0{at + 5}-06")
      people[at].post("{file.path}/trips", trip).status()
    }))

    expect statuses.sorted() == [201, 409, 409]
  })
}

test "when a change and a new trip want the same dates at once, only one gets them" with scenarios {
  with_file([], file => {
    may = file.request("2027-05-01", "2027-05-06").text_at("id")
    june = stay_in("FR", "2027-06-01", "2027-06-06")
    statuses = simulate(only: [], () => tasks.map_index(2, at => {
      if at == 0 {
        file.adviser.put("{file.path}/trips/{may}", june).status()
      } else {
        file.assistant.post("{file.path}/trips", june).status()
      }
    }))

    expect statuses == [200, 409] or statuses == [409, 201]
    expect file.trips().int_at("trips.size") == if statuses[0] == 200 { 1 } else { 2 }
  })
}

fn book_with_key(file: File, at: Int) -> Reply {
  trip = stay_in("FR", "2027-0{at + 5}-01", "2027-0{at + 5}-06")
  file.assistant.with_header("idempotency-key", "key-{at}").post("{file.path}/trips", trip)
}

test "whatever fails, a confirmed trip is kept and a retry doesn't book it twice" with scenarios {
  set_time_limit(120s)
  with_file([], file => {
    replies = simulate(() => tasks.map_index(2, at => book_with_key(file, at)))
    saved = file.trips()
    for reply in replies {
      if reply.end is :status(201) { expect saved.contains(reply.text_at("id")) }
    }

    for at in 0..2 { expect book_with_key(file, at).status() == 201 }
    expect file.trips().int_at("trips.size") == 2
  })
}

test "someone who loses a file can't read a decision again by repeating a request" with scenarios {
  with_file([], file => {
    spouse = file.add_person("sam", "spouse")
    (keyed, trip) =
      (spouse.api.with_header("idempotency-key", "june"), stay_in("FR", "2027-06-01", "2027-06-06"))
    first = keyed.post("{file.path}/trips", trip)
    expect first.status() == 201 and keyed.post("{file.path}/trips", trip).body == first.body

    expect file.adviser.delete(each("{file.path}/people/{spouse.id}", copy file.path)).status()
      == 204
    repeated = keyed.post("{file.path}/trips", trip)
    expect repeated.status() == 409 and repeated.text_at("error") == "already_done"
  })
}

// The tests below open their own files.
fn with_server(scene: fn()) { scenarios.run(main, scene) }

// The next two tests find each route by themselves. If they can't make a request work, send that
// route one here.
fn set_up_customer(name: Str) -> Customer {
  file = open_file(name)
  for rule in [
    Rule { ..europe(10), name: "{name} in Europe" },
    Rule { ..presence(), name: "{name} abroad" },
  ] {
    expect file.adviser.put(file.add_rule(rule), rule_body(rule)).status() == 200
  }

  (trips, june) = ("{file.path}/trips", file.request("2027-06-01", "2027-06-05").text_at("id"))
  july = file.request("2027-07-01", "2027-07-02").text_at("id")
  expect file.adviser.put("{trips}/{june}", stay_in("FR", "2027-06-01", "2027-06-06")).status()
    == 200

  override = Override { trips_at_risk: [june, july] }
  too_long = stay_in("FR", "2027-05-01", "2027-05-05", :family, override)
  expect file.adviser.post("{file.path}/checks", too_long).status() == 200
  may = file.adviser.post(trips, too_long).text_at("id")
  longer = stay_in("FR", "2027-05-01", "2027-05-06", :family, override)
  expect file.adviser.put("{trips}/{may}", longer).status() == 200

  expect file.assistant.get("{file.path}/days?on=2027-06-06").status() == 200

  spouse = file.add_person("{name}spouse", "spouse")
  removal = file.adviser.new_request("DELETE", "{file.path}/people/{spouse.id}", "")
  Customer { people: [file.adviser, file.assistant], leavers: [(spouse.api, removal)] }
}

test "each route keeps clients apart" with scenarios {
  set_time_limit(5m)

  // One member may work for several clients, so an adviser may add anyone whose id they're given.
  access_test.run(with_server, set_up_customer, [
    :shared_input("PUT /clients/:client/people/:id", "id"),
  ])
}

test "no sequence of requests breaks a rule" (seed: request_search.Seed) with scenarios {
  set_time_limit(5m)
  request_search.run(with_server, seed, set_up_customer)
}

// The outsiders are a stranger, someone who has left Ann's file, and the people on Bo's.
test "an outsider is told the same with and without a client's travel and rules" with scenarios {
  set_time_limit(5m)
  two_worlds.run(with_server, worlds => {
    (ann, bo) = (open_file("ann"), open_file("bo"))
    rules = [ann, bo].map(file => file.add_rule(europe(10)))
    leaver = ann.add_person("sam", "spouse")
    expect ann.adviser.delete("{ann.path}/people/{leaver.id}").status() == 204

    outsiders = [bo.adviser, bo.assistant, leaver.api, anonymous()]
    secret = worlds.secretly(owner: ann.assistant, outsiders: outsiders, () => {
      _ = ann.add_rule(europe(6, :days(30)))
      ann.request("2027-06-01", "2027-06-06")
    })

    // These would overlap Ann's trip and break her rules. The worlds' replies are compared.
    id = secret.text_at("id")
    same_dates = stay_in("FR", "2027-06-01", "2027-06-08")
    naming_it =
      stay_in("FR", "2027-06-01", "2027-06-12", override: Override { trips_at_risk: [id] })
    for outsider in outsiders {
      for path in [ann.path, bo.path] {
        _ = outsider.get("{path}/days?on=2027-06-06")
        _ = outsider.post("{path}/checks", same_dates)
        _ = outsider.put("{path}/trips/{id}", same_dates)
        _ = outsider.delete("{path}/trips/{id}")
      }

      _ = outsider.post("{ann.path}/trips", same_dates)
      for rule in rules { _ = outsider.put(rule, rule_body(europe(10))) }
    }

    own = bo.assistant.post("{bo.path}/trips", same_dates).text_at("id")
    expect bo.adviser.put("{bo.path}/trips/{own}", naming_it).status() == 200
  })
}
