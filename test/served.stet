// What the scripts share: starting the built server, and the requests that they send it.
import exec
import json { Json }
import settings
import web

data Login is Json { name: Text, password: Text }
data Joined is Json { id: Text, token: Text }
pub data Saved is Json { id: Text }
data Rules is Json { rules: List<Saved> }

pub data MonthAndDay { month: Int, day: Int }
pub data Dates { from: Text, through: Text }
pub type Period = days(Int) | months(Int) | year_from(MonthAndDay) | dates(Dates)

pub data Rule is Json {
  name: Text = "Europe",
  countries: List<Text> = ["FR", "IT"],
  max_days: Int? = none,
  min_days_outside: Int? = none,
  period: Period,
  counts: Text? = none,
  counts_transit: Bool = false,
  purpose: Text? = none,
}

pub fn at_most(max_days: Int, period: Period) -> Rule {
  Rule { max_days, period, counts: "partial_days" }
}

pub data Place { country: Text, zone: Text? = none, time: Text }
pub data Leg { departure: Place, arrival: Place, transit: Bool = false }
pub data Override { trips_at_risk: List<Text> }
pub data Trip is Json { purpose: Text, legs: List<Leg>, override: Override? }

// Starts the server, and waits until it says that it's ready.
pub fn start() -> exec.Child {
  program = settings.program("PROGRAM") else panic("PROGRAM isn't set")
  options = exec.Start { output: :pipe, error: :inherit, overrides: exec.any_environment() }
  :started(server) = exec.start(program, options) else panic("the server didn't start")
  if Exec.stream(server, :output)?.next() is none { panic("the server didn't start") }
  server
}

// Returns the reply's status.
pub fn send(api: web.Client, method: Literal, path: Url, body: Str) -> Int {
  request = web.Request { method, body: :bytes("application/json", body) }
  :response(reply) = api.send(path, request) else panic("the server didn't answer")
  reply.status
}

pub data Member { id: Text, api: web.Client }

pub fn join(name: Str) -> Member {
  url = settings.url("URL") else panic("URL isn't set")
  login = Login { name, password: "a long password" }
  joined = web.Client { site: web.site(url) }.post_json<Joined>("/join", json.encode(login))
  api = web.Client { site: web.site(url), auth: web.bearer_from_secret(joined.token, url) }
  Member { id: joined.id, api }
}

// Has a new member join, and puts them on a client's file.
pub fn add_assistant(api: web.Client, client: Str) -> web.Client {
  helper = join("sam")
  status = send(api, "PUT", "/clients/{client}/people/{helper.id}", `{"role":"assistant"}`)
  if status != 200 { panic("an assistant got {status}") }

  helper.api
}

pub fn add_rules(api: web.Client, client: Str, rules: [Rule]) {
  for rule in rules {
    _ = api.post_json<Saved>("/clients/{client}/rules", json.encode(rule))
  }
}

// Puts one of these in place of each of a file's rules, in order.
pub fn replace_rules(api: web.Client, client: Str, rules: [Rule]) {
  for at, saved in api.get_json<Rules>("/clients/{client}/rules").rules {
    status = send(api, "PUT", "/clients/{client}/rules/{saved.id}", json.encode(rules[at]))
    if status != 200 { panic("a rule got {status}") }
  }
}
