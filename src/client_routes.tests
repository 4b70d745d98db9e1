import server/scenarios
import ./scenes { january_9, sign_up, with_file }

test "a member sees a file only while they're on it" with scenarios {
  with_file([], file => {
    expect sign_up("eve").api.get("{file.path}/people").status() == 404

    spouse = file.add_person("sam", "spouse")
    listed = spouse.api.get("/clients")
    expect listed.text_at("clients.0.name") == "ann"
      and listed.text_at("clients.0.role") == "spouse"
    expect spouse.api.get("{file.path}/people").int_at("people.size") == 3

    expect file.assistant.delete("{file.path}/people/{spouse.id}").status() == 403
    expect spouse.api.delete("{file.path}/people/{spouse.id}").status() == 204
    expect spouse.api.get("{file.path}/people").status() == 404
    expect spouse.api.get("/clients").int_at("clients.size") == 0
  })
}

test "only the adviser adds people or deletes a file, and a file keeps its adviser" with scenarios {
  with_file([], file => {
    eve = sign_up("eve")
    people = "{file.path}/people"
    expect file.assistant.put("{people}/{eve.id}", `{"role":"spouse"}`).status() == 403
    expect file.adviser.put("{people}/nobody", `{"role":"spouse"}`).status() == 404
    expect file.adviser.put("{people}/{eve.id}", `{"role":"adviser"}`).status() == 409

    listed = file.adviser.get(people)
    at = if listed.text_at("people.0.role") == "adviser" { 0 } else { 1 }
    adviser = "{people}/{listed.text_at("people.{at}.id")}"
    expect file.adviser.put(adviser, `{"role":"spouse"}`).status() == 409
    expect file.adviser.delete(adviser).status() == 409

    expect file.assistant.delete(file.path).status() == 403
    expect file.adviser.delete(file.path).status() == 204
    expect file.assistant.get("/clients").int_at("clients.size") == 0
  })
}

test "a member's files are listed 100 at a time" with scenarios {
  with_file([], january_9, _ => {
    ada = sign_up("ada").api
    ids = List.filled_by(101, _ => ada.post("/clients", `{"name":"Bo","home":"AE"}`).text_at("id"))
    first = ada.get("/clients")
    expect first.int_at("clients.size") == 100

    second = ada.get("/clients?from={first.text_at("next").percent_encode()}")
    expect second.int_at("clients.size") == 1 and not second.body.contains(`"next"`)

    listed = List.filled_by(100, at => first.text_at("clients.{at}.id"))
    expect Set.of(listed + [second.text_at("clients.0.id")]) == Set.of(ids)
  })
}
