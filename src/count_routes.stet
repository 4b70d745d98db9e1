// The route that shows a client's count of days.
import format { Flat }
import json { Json }
import time { Date }
import server/http { Request, SignedIn }
import server/verbs { Verbs }
import ./access
import ./counts { Count, counts_on }
import ./days { date_of }
import ./places { TravelDate }
import ./state { database, State }
import ./trip_replies { WindowReply, window_reply }

pub fn add_routes(edit router: http.Router<Text>) { router.read("GET /clients/:client/days", show) }

data Asked is http.Query { on: TravelDate }

pub data RunReply { from: Date, through: Date }

pub data CountReply {
  window: Flat<WindowReply>,
  runs: List<RunReply>,
  days_outside: Int?,
  days_left: Int,
}

pub CountReply is Json { writes_null = true }
pub data DaysReply is Json { rules: List<CountReply> }

fn show(caller: SignedIn<Text>, request: Request, client: Str, asked: Asked) -> DaysReply {
  database.read(request, state => days_reply(state, caller, client, asked.on))
}

pub fn days_reply(state: State, caller: SignedIn<Text>, client: Str, on: TravelDate) -> DaysReply {
  calendar = access.viewer_for(state, caller, client).calendar(state)
  DaysReply { rules: counts_on(calendar, on.day_number()).map(count => count_reply(count)) }
}

fn count_reply(count: Count) -> CountReply {
  CountReply {
    window: Flat(window_reply(count.rule_id, count.rule, count.window)),
    runs: count.runs.map(run => RunReply {
      from: date_of(run.from),
      through: date_of(run.until - 1),
    }),
    days_outside: count.days_outside(),
    days_left: count.days_left,
  }
}
