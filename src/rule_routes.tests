import server/scenarios
import ./samples { europe }
import ./scenes { rule_body, with_file }

const british = `{"name":"UK","countries":["GB"],"max_days":45,"counts":"midnights",`
  + `"counts_transit":false,"period":{"year_from":{"month":4,"day":6}}}`

test "the adviser enters, changes and removes rules, and the others only read them" with scenarios {
  with_file([], file => {
    (rules, rule) = ("{file.path}/rules", file.add_rule(europe()))
    expect file.assistant.get(rules).int_at("rules.0.period.days") == 180
    expect file.assistant.post(rules, british).status() == 403
    expect file.assistant.put(rule, british).status() == 403
    expect file.assistant.delete(rule).status() == 403

    expect file.adviser.put(rule, british).status() == 200
    expect file.assistant.get(rules).text_at("rules.0.counts") == "midnights"
    expect file.adviser.delete(rule).status() == 204
    expect file.adviser.put(rule, british).status() == 404
    expect file.assistant.get(rules).int_at("rules.size") == 0
  })
}

test "a rule that couldn't be counted is refused" with scenarios {
  with_file([], file => {
    rules = "{file.path}/rules"
    expect file.adviser.post(rules, british.replace("GB", "UK")).text_at("field") == "countries[0]"
    expect file.adviser.post(rules, british.replace("45", "-1")).text_at("field") == "max_days"
    expect file.adviser.post(rules, british.replace("GB", "AE")).text_at("error") == "home_country"
  })
}

test "a new rule names the confirmed trips that break it" with scenarios {
  with_file([europe(10)], file => {
    id = file.request("2027-06-01", "2027-06-08").text_at("id")
    saved = file.adviser.post("{file.path}/rules", rule_body(europe(5)))
    expect saved.status() == 201 and saved.text_at("trips_at_risk.0.trip") == id
    expect file.trips().text_at("trips.0.over_limit.0.through") == "2027-06-06"
  })
}

const presence = `{"name":"Presence","countries":["US"],"min_days_outside":330,`
  + `"period":{"months":12},"counts_transit":false}`

test "each form of rule is listed as it was entered" with scenarios {
  on_dates = presence.replace(`"months":12`, `"dates":{"from":"2029-07-01","through":"2030-06-30"}`)
  maximum =
    presence.replace("min_days_outside", "max_days").replace("12},", `12},"counts":"midnights",`)
  entered = each(copy presence, on_dates, maximum)
  with_file([], file => {
    rules = "{file.path}/rules"
    id = file.adviser.post(rules, entered).text_at("id")
    expect file.assistant.get(rules).json_at("rules.0")
      == "\{\"id\":\"{id}\",{entered[1..entered.size - 1]},\"transit_hours\":24}"
  })
}

test "a minimum fits its shortest window, and isn't mixed with a maximum" with scenarios {
  with_file([], file => {
    for (written, instead, status) in [
      ("330", `330,"max_days":35`, 400),
      ("330", `330,"counts":"partial_days"`, 400),
      ("330", `330,"max_days":null`, 400),
      (`"min_days_outside":330,`, "", 400),
      ("min_days_outside", "max_days", 400),
      ("330", "0", 400),
      ("330", "1", 201),
      ("330", "365", 201),
      ("330", "366", 400),
      (`"months":12`, `"year_from":{"month":1,"day":1}`, 201),
      (`"months":12`, `"dates":{"from":"2029-07-01","through":"2029-06-30"}`, 400),
      (`"months":12`, `"dates":{"from":"2029-01-01","through":"2029-11-25"}`, 400),
      (`"months":12`, `"dates":{"from":"2029-01-01","through":"2029-11-26"}`, 201),
      ("US", "AE", 422),
    ] {
      reply = file.adviser.post("{file.path}/rules", presence.replace(written, instead))
      expect reply.status() == status
    }
  })
}

fn with_purpose(rule: Str, purpose: Str) -> Text {
  "{rule.trim_suffix("}")},\"purpose\":{purpose}}"
}

test "a rule is listed with a purpose only if it was given one" with scenarios {
  purpose = each(`"work"`, `"family"`)
  with_file([], file => {
    rules = "{file.path}/rules"
    saved = file.adviser.post(rules, with_purpose(british, purpose))
    expect saved.status() == 201 and saved.json_at("purpose") == purpose
    expect file.adviser.post(rules, british).status() == 201

    listed = file.assistant.get(rules)
    expect listed.json_at("rules.0.purpose") == purpose
    expect not listed.json_at("rules.1").contains("purpose")

    expect file.adviser.put("{rules}/{saved.text_at("id")}", british).status() == 200
    expect not file.assistant.get(rules).contains("purpose")
  })
}

test "a purpose is work or family, and a minimum has none" with scenarios {
  others = [`"holiday"`, "null", `""`, `"Work"`, "0", `["work"]`, `{"work":null}`, `{"work":[]}`]
  bodies = others.map(purpose => with_purpose(british, purpose))
    + [`"work"`, `"family"`, "null"].map(purpose => with_purpose(presence, purpose))
  with_file([], file => {
    (rules, rule) = ("{file.path}/rules", file.add_rule(europe()))
    before = file.adviser.get(rules).body
    for body in bodies {
      for reply in [file.adviser.post(rules, body), file.adviser.put(rule, body)] {
        expect reply.status() == 400 and reply.text_at("field") == "purpose"
      }
    }

    expect file.adviser.get(rules).body == before
  })
}
