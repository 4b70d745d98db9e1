// Each of the four quotas at its limit, through the server's routes.
import time
import server/scenarios { Reply }
import ./samples { date, europe }
import ./scenes { open_file, rule_body, sign_up, trip_body, with_file }

fn is_over_quota(reply: Reply) -> Bool {
  reply.status() == 409 and reply.text_at("error") == "over_quota"
}

test "an adviser has at most 1,000 clients, whatever other files they're on" with scenarios {
  set_time_limit(120s)
  with_file([], file => {
    new_client = `{"name":"Bo","home":"AE"}`
    ada = file.add_person("ada", "assistant").api
    ids = List.filled_by(1_000, _ => ada.post("/clients", new_client).text_at("id"))
    expect is_over_quota(ada.post("/clients", new_client))
    expect file.adviser.post("/clients", new_client).status() == 201

    expect ada.delete("/clients/{ids[0]}").status() == 204
    expect ada.post("/clients", new_client).status() == 201
  })
}

test "a file has at most 100 people, whose roles can still change" with scenarios {
  set_time_limit(120s)
  with_file([], file => {
    others = List.filled_by(98, at => file.add_person("helper{at}", "assistant"))
    (people, late, spouse) = ("{file.path}/people", sign_up("late"), `{"role":"spouse"}`)
    expect is_over_quota(file.adviser.put("{people}/{late.id}", spouse))
    expect late.api.get(people).status() == 404
    expect file.adviser.get(people).int_at("people.size") == 100
    expect file.adviser.put("{people}/{others[0].id}", spouse).status() == 200

    expect file.adviser.delete("{people}/{others[0].id}").status() == 204
    expect file.adviser.put("{people}/{late.id}", spouse).status() == 200
    expect file.adviser.delete(file.path).status() == 204
  })
}

test "a file has at most 20 rules, which can still change" with scenarios {
  with_file([], file => {
    other = open_file("bo")
    (rules, saved) = ("{file.path}/rules", List.filled_by(20, _ => file.add_rule(europe())))
    expect is_over_quota(file.adviser.post(rules, rule_body(europe(45))))
    expect file.adviser.get(rules).int_at("rules.size") == 20
    expect other.adviser.post("{other.path}/rules", rule_body(europe(45))).status() == 201
    expect file.adviser.put(saved[0], rule_body(europe(45))).status() == 200

    expect file.adviser.delete(saved[0]).status() == 204
    expect file.adviser.post(rules, rule_body(europe(45))).status() == 201
  })
}

// A day in France with a flight every 10 minutes. Each `number` has its own date.
fn trip_with(legs: Int, number: Int) -> Text {
  date = time.Date.from_day_number(21_000 + number)
  trip_body(
    List
      .filled_by(legs, at => {
        clock = "{date}T{10 + at / 6}:{at % 6}"
        from = if at == 0 { "AE {date}T04:00" } else { "FR {clock}0" }
        to = if at == legs - 1 { "AE {date}T23:00" } else { "FR {clock}5" }
        "{from} > {to}"
      })
      .map(text => text[..])
  )
}

test "a file has at most 5,000 legs, and a changed trip's old ones don't count" with scenarios {
  set_time_limit(120s)
  with_file([], file => {
    trips = "{file.path}/trips"
    ids = List.filled_by(100, at => file.assistant.post(trips, trip_with(50, at)).text_at("id"))
    first = "{trips}/{ids[0]}"
    expect is_over_quota(file.assistant.post(trips, trip_with(2, 100)))
    expect file.assistant.put(first, trip_with(48, 0)).status() == 200

    expect is_over_quota(file.assistant.post(trips, trip_with(3, 100)))
    expect file.assistant.post(trips, trip_with(2, 100)).status() == 201
    expect is_over_quota(file.assistant.put(first, trip_with(49, 0)))
  })
}
