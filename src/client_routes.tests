import server/scenarios
import ./scenes { is_over_quota, sign_up, with_file }

test "a member sees a file only while they're on it" with scenarios {
  with_file([], file => {
    expect sign_up("eve").api.get("{file.path}/people").status() == 404

    spouse = file.add_person("sam", "spouse")
    listed = spouse.api.get("/clients")
    expect listed.text_at("clients.0.name") == "ann"
      and listed.text_at("clients.0.role") == "spouse"
    expect spouse.api.get("{file.path}/people").int_at("people.size") == 3

    expect file.assistant.delete("{file.path}/people/{spouse.id}").status() == 403
    expect spouse.api.delete("{file.path}/people/{spouse.id}").status() == 204
    expect spouse.api.get("{file.path}/people").status() == 404
    expect spouse.api.get("/clients").int_at("clients.size") == 0
  })
}

test "only the adviser adds people or deletes a file, and a file keeps its adviser" with scenarios {
  with_file([], file => {
    eve = sign_up("eve")
    people = "{file.path}/people"
    expect file.assistant.put("{people}/{eve.id}", `{"role":"spouse"}`).status() == 403
    expect file.adviser.put("{people}/nobody", `{"role":"spouse"}`).status() == 404
    expect file.adviser.put("{people}/{eve.id}", `{"role":"adviser"}`).status() == 409

    listed = file.adviser.get(people)
    at = if listed.text_at("people.0.role") == "adviser" { 0 } else { 1 }
    adviser = "{people}/{listed.text_at("people.{at}.id")}"
    expect file.adviser.put(adviser, `{"role":"spouse"}`).status() == 409
    expect file.adviser.delete(adviser).status() == 409

    expect file.assistant.delete(file.path).status() == 403
    expect file.adviser.delete(file.path).status() == 204
    expect file.assistant.get("/clients").int_at("clients.size") == 0
  })
}

test "an adviser has at most 1,000 clients, whatever other files they're on" with scenarios {
  set_time_limit(120s)
  with_file([], file => {
    new_client = `{"name":"Bo","home":"AE"}`
    ada = file.add_person("ada", "assistant").api
    ids = List.filled_by(1_000, _ => ada.post("/clients", new_client).text_at("id"))
    expect is_over_quota(ada.post("/clients", new_client))
    expect file.adviser.post("/clients", new_client).status() == 201

    expect ada.delete("/clients/{ids[0]}").status() == 204
    expect ada.post("/clients", new_client).status() == 201
  })
}

test "a file has at most 100 people, whose roles can still change" with scenarios {
  set_time_limit(120s)
  with_file([], file => {
    others = List.filled_by(98, at => file.add_person("helper{at}", "assistant"))
    (people, late, spouse) = ("{file.path}/people", sign_up("late"), `{"role":"spouse"}`)
    expect is_over_quota(file.adviser.put("{people}/{late.id}", spouse))
    expect late.api.get(people).status() == 404
    expect file.adviser.get(people).int_at("people.size") == 100
    expect file.adviser.put("{people}/{others[0].id}", spouse).status() == 200

    expect file.adviser.delete("{people}/{others[0].id}").status() == 204
    expect file.adviser.put("{people}/{late.id}", spouse).status() == 200
    expect file.adviser.delete(file.path).status() == 204
  })
}
