// Rules that count only the trips with one purpose, through the server's routes.
import tasks
import server/scenarios { Reply }
import ./limits { Purpose, Rule }
import ./samples { chosen_dates, work_rule }
import ./scenes {
  File, is_left_to_adviser, january_9, moment, rule_body, status_and_days, stay_in, trip_body,
  with_file,
}
import ./trip_requests { Override }

const nights_rule = Rule {
  ..work_rule,
  name: "UK nights",
  bound: :maximum(30, :midnights),
  purpose: none,
}

// The body of a request for a trip to Britain in 2029.
fn to_britain(purpose: Purpose, first: Str, last: Str, override: Override? = none) -> Text {
  stay_in("GB", "2029-{first}", "2029-{last}", purpose, override)
}

// Returns the trip's id.
fn File.confirm(self, purpose: Purpose, first: Str, last: Str) -> Text {
  booked = @book(to_britain(purpose, first, last))
  expect booked.status() == 201
  booked.text_at("id")
}

fn File.change(self, id: Str, body: Str) -> Reply { @assistant.put("{@path}/trips/{id}", body) }

// Each trip at risk, with the name of the rule and the last day of the window.
fn risks(reply: Reply) -> List<Text> {
  List.filled_by(reply.int_at("trips_at_risk.size"), at => {
    ["trip", "window.name", "window.through"]
      .map(field => reply.text_at("trips_at_risk.{at}.{field}"))
      .join(" ")
  })
}

test "a work trip is held to the work rule" with scenarios {
  with_file([work_rule], january_9, file => {
    refused = file.book(to_britain(:work, "06-01", "06-11"))
    expect status_and_days(refused) == (409, [11])
      and refused.text_at("earliest_departure") == "2030-03-27"

    booked = file.book(to_britain(:work, "06-01", "06-10"))
    expect status_and_days(booked) == (201, [10])
      and booked.text_at("stays.0.leave_by") == "2029-06-10"
    expect booked.text_at("stays.0.earliest_return") == "2030-04-06"
  })
}

test "once the work days are used up, only a family visit can be checked and booked"
    with scenarios {
  (route, if_it_fits, if_not) = each(("trips", 201, 409), ("checks", 200, 200))
  with_file([work_rule], january_9, file => {
    _ = file.confirm(:work, "06-01", "06-10")
    work = file.assistant.post("{file.path}/{route}", to_britain(:work, "07-01", "07-02"))
    expect status_and_days(work) == (if_not, [12]) and work.json_at("stays.0.leave_by") == "null"
    expect work.text_at("stays.0.earliest_return") == "2030-04-06"

    visit = file.assistant.post("{file.path}/{route}", to_britain(:family, "07-01", "07-26"))
    expect status_and_days(visit) == (if_it_fits, [])
      and visit.text_at("stays.0.leave_by") == "2099-12-31"
    expect visit.text_at("stays.0.earliest_return") == "2029-07-27"
  })
}

test "a rule with no purpose still counts both kinds of trip" with scenarios {
  with_file([work_rule, nights_rule], january_9, file => {
    july = file.confirm(:family, "07-01", "07-26")
    refused = file.book(to_britain(:work, "06-01", "06-07"))
    expect status_and_days(refused) == (409, [7, 31])
      and risks(refused) == ["{july} UK nights 2029-07-25"]

    booked = file.book(to_britain(:work, "06-01", "06-06"))
    expect status_and_days(booked) == (201, [6, 30])
      and booked.text_at("stays.0.leave_by") == "2029-06-06"
  })
}

test "the count has just the days that each rule counts" with scenarios {
  with_file([work_rule, nights_rule], january_9, file => {
    _ = file.confirm(:family, "07-01", "07-26")
    _ = file.confirm(:work, "06-01", "06-06")
    count = file.assistant.get("{file.path}/days?on=2029-12-31")
    expect count.int_at("rules.0.days") == 6 and count.int_at("rules.0.days_left") == 4
    expect count.json_at("rules.0.runs") == `[{"from":"2029-06-01","through":"2029-06-06"}]`
    expect count.int_at("rules.1.days") == 30 and count.int_at("rules.1.days_left") == 0
    expect count.json_at("rules.1.runs")
      == `[{"from":"2029-06-01","through":"2029-06-05"},`
        + `{"from":"2029-07-01","through":"2029-07-25"}]`
  })
}

test "a new rule names only the trips with its purpose" with scenarios {
  purpose = each(Purpose.all)
  with_file([], january_9, file => {
    june = file.confirm(:work, "06-01", "06-12")
    _ = file.confirm(:family, "07-01", "07-05")
    saved = file.adviser.post("{file.path}/rules", rule_body(Rule { ..work_rule, purpose }))
    expect saved.status() == 201 and file.trips().int_at("trips.1.over_limit.size") == 0
    if purpose is :work {
      expect risks(saved) == ["{june} UK work 2029-06-11"]
    } else {
      expect risks(saved).is_empty()
    }
  })
}

test "a work trip that's corrected to family frees its days at once" with scenarios {
  with_file([work_rule], january_9, file => {
    june = file.confirm(:work, "06-01", "06-10")
    expect status_and_days(file.change(june, to_britain(:family, "06-01", "06-10"))) == (200, [])
    expect status_and_days(file.book(to_britain(:work, "09-01", "09-10"))) == (201, [10])
  })
}

test "a family trip that's corrected to work needs an override if it's then over the limit"
    with scenarios {
  with_file([work_rule], january_9, file => {
    june = file.confirm(:family, "06-01", "06-06")
    september = file.confirm(:work, "09-01", "09-05")
    before = file.trips().body
    refused = file.change(june, to_britain(:work, "06-01", "06-06"))
    expect status_and_days(refused) == (409, [11])
      and risks(refused) == ["{september} UK work 2029-09-05"]
    expect file.trips().body == before

    knowing = to_britain(:work, "06-01", "06-06", Override { trips_at_risk: [september] })
    expect status_and_days(file.adviser.put("{file.path}/trips/{june}", knowing)) == (200, [11])
    expect file.trips().json_at("trips.0.overridden") == "true"

    // The override doesn't outlast a correction back to family.
    expect status_and_days(file.change(june, to_britain(:family, "06-01", "06-06"))) == (200, [])
    expect file.trips().body == before
    expect file.change(june, to_britain(:work, "06-01", "06-06")).status() == 409
  })
}

test "when two trips are corrected to work at once, only one gets the last days" with scenarios {
  with_file([work_rule], january_9, file => {
    dates = [("06-01", "06-06"), ("07-01", "07-06")]
    ids = dates.map(((first, last)) => file.confirm(:family, first, last))
    statuses = simulate(only: [], () => tasks.map_index(2, at => {
      file.change(ids[at], to_britain(:work, dates[at].0, dates[at].1)).status()
    }))

    expect statuses.sorted() == [200, 409]
  })
}

test "if a begun trip can't be changed to work, the earliest return counts it as family"
    with scenarios {
  with_file([work_rule], moment("2029-06-05T12:00:00Z"), file => {
    june = file.confirm(:family, "06-01", "06-12")
    refused = file.change(june, to_britain(:work, "06-01", "06-12"))
    expect status_and_days(refused) == (409, [12])
    expect refused.text_at("stays.0.earliest_return") == "2029-06-13"
  })
}

fn last_june(purpose: Purpose) -> Text { stay_in("GB", "2026-06-01", "2026-06-10", purpose) }

test "only the adviser wins back work days that were spent" with scenarios {
  with_file([work_rule], january_9, file => {
    june = file.book(last_june(:work)).text_at("id")
    (trip, before) = ("{file.path}/trips/{june}", file.trips().body)
    (client, spouse) = (file.add_person("ann", "client").api, file.add_person("sam", "spouse").api)
    for person in [file.assistant, client, spouse] {
      expect is_left_to_adviser(person.put(trip, last_june(:family)))
      expect file.trips().body == before
    }

    february = stay_in("GB", "2027-02-01", "2027-02-10")
    expect status_and_days(file.book(february)) == (409, [20])
    expect file.adviser.put(trip, last_june(:family)).status() == 200
    expect status_and_days(file.book(february)) == (201, [10])
  })
}

test "an assistant can shorten a work trip that's under way, but not call it family"
    with scenarios {
  with_file([work_rule], january_9, file => {
    id = file.book(stay_in("GB", "2027-01-05", "2027-01-12")).text_at("id")
    expect is_left_to_adviser(file.change(id, stay_in("GB", "2027-01-05", "2027-01-12", :family)))
    expect status_and_days(file.change(id, stay_in("GB", "2027-01-05", "2027-01-11"))) == (200, [7])
  })
}

test "an assistant can correct a past trip to work, unless a rule for family counts it"
    with scenarios {
  (last, status, days) = each(("2026-06-10", 200, 10), ("2026-06-11", 409, 11))
  has_family_rule = each(false, true)
  with_file([work_rule], january_9, file => {
    id = file.book(stay_in("GB", "2026-06-01", last, :family)).text_at("id")
    if has_family_rule { _ = file.add_rule(Rule { ..work_rule, purpose: :family }) }

    reply = file.change(id, stay_in("GB", "2026-06-01", last, :work))
    expect if has_family_rule {
      is_left_to_adviser(reply)
    } else {
      status_and_days(reply) == (status, [days])
    }
  })
}

test "an assistant can correct a trip that hasn't begun, or that no rule for work counts"
    with scenarios {
  in_2027 = Rule { ..work_rule, period: chosen_dates("2027-01-01", "2027-12-31") }
  cases: List<(List<Rule>, Str, Str)> = [
    ([work_rule], "FR", "2026-06"),
    ([work_rule], "GB", "2027-02"),
    ([], "GB", "2026-06"),
    ([Rule { ..work_rule, purpose: none }], "GB", "2026-06"),
    ([in_2027], "GB", "2026-06"),
  ]
  (rules, country, month) = each(cases)
  with_file(rules, january_9, file => {
    id = file.book(stay_in(country, "{month}-01", "{month}-10")).text_at("id")
    expect file.change(id, stay_in(country, "{month}-01", "{month}-10", :family)).status() == 200
  })
}

// Ann landed in Britain yesterday, and goes on to France.
fn by_way_of_britain(onward: Str, purpose: Purpose) -> Text {
  trip_body(
    [
      "AE 2027-01-08T14:00 > GB 2027-01-08T18:00 transit",
      onward,
      "FR 2027-01-13T10:00 > AE 2027-01-13T23:00",
    ],
    purpose,
  )
}

test "an assistant can correct a begun trip once a change leaves none of its days counted"
    with scenarios {
  tomorrow = "GB 2027-01-10T18:00 > FR 2027-01-10T21:00"
  today = "GB 2027-01-09T14:00 > FR 2027-01-09T17:00"
  with_file([work_rule], january_9, file => {
    booked = file.book(by_way_of_britain(tomorrow, :work))
    expect status_and_days(booked) == (201, [3])

    id = booked.text_at("id")
    expect is_left_to_adviser(file.change(id, by_way_of_britain(tomorrow, :family)))
    expect status_and_days(file.change(id, by_way_of_britain(today, :work))) == (200, [])
    expect file.change(id, by_way_of_britain(today, :family)).status() == 200
  })
}
