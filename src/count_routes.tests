import server/scenarios { Reply, anonymous }
import ./limits { Rule }
import ./periods { MonthAndDay }
import ./samples { chosen_dates, europe, presence }
import ./scenes { File, open_file, to_america, with_file }

fn File.count(self, on: Str) -> Reply { @assistant.get("{@path}/days?on={on}") }

// Each rule's entry as a line, with its runs at the end.
fn rows(reply: Reply) -> List<Text> {
  fields = ["name", "from", "through", "days", "max_days", "days_outside", "days_left", "runs"]
  List.filled_by(reply.int_at("rules.size"), at => {
    fields.map(field => reply.json_at("rules.{at}.{field}")).join(" ").replace(`"`, "")
  })
}

test "the count has each rule's window to date, and allows for later trips" with scenarios {
  with_file([], file => {
    calendar_year = europe(30, :year_from(MonthAndDay { month: 1, day: 1 }), :midnights)
    in_june = europe(10, chosen_dates("2029-06-01", "2029-06-30"))
    rules = [
      file.add_rule(presence()),
      file.add_rule(Rule { ..calendar_year, name: "Midnights", countries: ["US"] }),
      file.add_rule(Rule { ..in_june, name: "France", countries: ["FR"] }),
    ]
    expect file.book(to_america("2029-06-02", "2029-06-09")).status() == 201
    expect file.book(to_america("2029-12-12", "2029-12-29")).status() == 201

    june = file.count("2029-06-05")
    for at, rule in rules {
      expect rule == "{file.path}/rules/{june.text_at("rules.{at}.rule")}"
    }

    expect rows(june) == [
      `Presence 2028-06-06 2029-06-05 5 35 360 5 [{from:2029-06-01,through:2029-06-05}]`,
      `Midnights 2029-01-01 2029-06-05 4 30 null 6 [{from:2029-06-02,through:2029-06-05}]`,
      `France 2029-06-01 2029-06-05 0 10 null 10 []`,
    ]
    expect rows(file.count("2030-06-05")) == [
      `Presence 2029-06-06 2030-06-05 25 35 340 10 [{from:2029-06-06,through:2029-06-10},`
        + `{from:2029-12-11,through:2029-12-30}]`,
      `Midnights 2030-01-01 2030-06-05 0 30 null 30 []`,
    ]
  })
}

test "the days left are negative once a window is over" with scenarios {
  with_file([], file => {
    expect file.book(to_america("2029-06-02", "2029-07-05")).status() == 201
    expect file.count("2029-12-31").body == `{"rules":[]}`

    _ = file.add_rule(presence())
    expect file.count("2029-12-31").int_at("rules.0.days_left") == -1
  })
}

test "the count is for those on the file, on a date from 2000 to 2099" with scenarios {
  with_file([presence(:months(120))], file => {
    other = open_file("bo")
    path = "{file.path}/days?on=2029-06-05"
    for person in [file.adviser, file.add_person("sam", "spouse").api] {
      expect person.get(path).status() == 200
    }

    expect other.adviser.get(path).status() == 404 and anonymous().get(path).status() == 401
    expect file.assistant.get("{file.path}/days").status() == 400
    for on in ["2000-01-01", "2099-12-31"] { expect file.count(on).status() == 200 }
    for on in ["", "soon", "2029-02-29", "2029-06-05T10:00", "1999-12-31", "2100-01-01"] {
      expect file.count(on).status() == 400
    }
  })
}
