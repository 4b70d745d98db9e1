import server/scenarios
import ./main
import ./samples { europe }
import ./scenes { is_over_quota, open_file }

const british = `{"name":"UK","countries":["GB"],"max_days":45,"counts":"midnights",`
  + `"counts_transit":false,"period":{"year_from":{"month":4,"day":6}}}`

test "the adviser enters, changes and removes rules, and the others only read them" with scenarios {
  scenarios.run(main.main, () => {
    file = open_file()
    (rules, rule) = ("{file.path}/rules", file.add_rule(europe()))
    expect file.assistant.get(rules).int_at("rules.0.period.days") == 180
    expect file.assistant.post(rules, british).status() == 403
    expect file.assistant.put(rule, british).status() == 403
    expect file.assistant.delete(rule).status() == 403

    expect file.adviser.put(rule, british).status() == 200
    expect file.assistant.get(rules).text_at("rules.0.counts") == "midnights"
    expect file.adviser.delete(rule).status() == 204
    expect file.adviser.put(rule, british).status() == 404
    expect file.assistant.get(rules).int_at("rules.size") == 0
  })
}

test "a rule that couldn't be counted is refused" with scenarios {
  scenarios.run(main.main, () => {
    file = open_file()
    rules = "{file.path}/rules"
    expect file.adviser.post(rules, british.replace("GB", "UK")).text_at("field") == "countries[0]"
    expect file.adviser.post(rules, british.replace("45", "-1")).text_at("field") == "max_days"
    expect file.adviser.post(rules, british.replace("GB", "AE")).text_at("error") == "home_country"
  })
}

test "a file has at most 20 rules, which can still change" with scenarios {
  scenarios.run(main.main, () => {
    (file, other) = (open_file(), open_file("bo"))
    (rules, saved) = ("{file.path}/rules", List.filled_by(20, _ => file.add_rule(europe())))
    expect is_over_quota(file.adviser.post(rules, british))
    expect file.adviser.get(rules).int_at("rules.size") == 20
    expect other.adviser.post("{other.path}/rules", british).status() == 201
    expect file.adviser.put(saved[0], british).status() == 200

    expect file.adviser.delete(saved[0]).status() == 204
    expect file.adviser.post(rules, british).status() == 201
  })
}
