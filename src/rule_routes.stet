// The routes for the rules on a client's file.
import error
import format { Flat }
import json { Json }
import server/http { Created, Reply, Request, Response, SignedIn }
import server/private_rows { Private }
import server/verbs { Verbs }
import ./access { Viewer }
import ./booking { Calendar }
import ./limits { Rule, max_rules }
import ./rule_requests { RuleJson }
import ./state { database, State }
import ./trip_replies { RiskReply, risk_replies }

pub fn add_routes(edit router: http.Router<Text>) {
  router.read("GET /clients/:client/rules", list)

  // allow(mass-assignment): the adviser enters all of a rule
  router.write("POST /clients/:client/rules", create)

  // allow(mass-assignment): the adviser enters all of a rule
  router.write("PUT /clients/:client/rules/:id", change)
  router.write("DELETE /clients/:client/rules/:id", delete)
}

pub data RuleReply is Json { id: Text, rule: Flat<RuleJson> }
data SavedReply is Json { id: Text, rule: Flat<RuleJson>, trips_at_risk: List<RiskReply> }
pub data RulesReply is Json { rules: List<RuleReply> }

fn list(caller: SignedIn<Text>, request: Request, client: Str) -> RulesReply {
  database.read(request, state => rules_reply(state, caller, client))
}

pub fn rules_reply(state: State, caller: SignedIn<Text>, client: Str) -> RulesReply {
  rules = access.viewer_for(state, caller, client).rules(state)
  RulesReply { rules: rules.map(((id, rule)) => RuleReply { id, rule: Flat(RuleJson.of(rule)) }) }
}

fn create(caller: SignedIn<Text>, request: Request, client: Str, entered: RuleJson) -> Response {
  rule = entered.rule()
  database.write(request, caller, (state, tx) => {
    viewer = access.writer_for(state, tx, client)
    viewer.require_adviser()
    if state.client_rules.count_under(client) >= max_rules {
      fail error.conflict("a file has at most {max_rules} rules", code: "over_quota")
    }

    Created(save(edit state, viewer, tx.new_id(), rule)).respond()
  })
}

fn change(
  caller: SignedIn<Text>,
  request: Request,
  client: Str,
  id: Str,
  entered: RuleJson,
) -> Response {
  rule = entered.rule()
  database.write(request, caller, (state, tx) => {
    viewer = access.writer_for(state, tx, client)
    viewer.require_adviser()
    if not state.client_rules.has((client, id)) { fail error.not_found() }

    http.json_of(200, save(edit state, viewer, id, rule))
  })
}

// A rule is saved even if confirmed trips break it, and the reply names them.
fn save(edit state: State, viewer: Viewer, id: Str, rule: Rule) -> SavedReply {
  if rule.countries.has(viewer.client(state).home) {
    fail error.new(
      422,
      "days at home aren't counted, so a rule can't name the home country",
      code: "home_country",
    )
  }

  state.client_rules.put((viewer.client_id(), id), Private(viewer.client_id(), rule))
  calendar = Calendar { ..viewer.calendar(state), rules: [(id, rule)] }
  SavedReply { id, rule: Flat(RuleJson.of(rule)), trips_at_risk: risk_replies(calendar.review()) }
}

fn delete(caller: SignedIn<Text>, request: Request, client: Str, id: Str) -> Response {
  database.write(request, caller, (state, tx) => {
    access.writer_for(state, tx, client).require_adviser()
    if not state.client_rules.has((client, id)) { fail error.not_found() }

    state.client_rules.remove((client, id))
    http.empty(204)
  })
}
