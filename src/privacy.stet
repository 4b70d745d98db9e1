// Proves that reading a file tells an outsider nothing about it. Nothing calls this code.
import error
import server/http { SignedIn }
import ./client_routes { people_reply }
import ./count_routes { days_reply }
import ./places { TravelDate }
import ./rule_routes { rules_reply }
import ./state { State }
import ./trip_requests { TripRequest }
import ./trip_routes { check_reply, trips_reply }

// Every route that reads one client's file. Add a case for each new one.
pub type Read = people | rules | trips | decision(TripRequest) | days(TravelDate)

fn refusal_of(state: State, caller: SignedIn<Text>, client: Str, wanted: Read) -> error.Error? {
  match wanted {
    :people => _ = people_reply(state, caller, client)
    :rules => _ = rules_reply(state, caller, client)
    :trips => _ = trips_reply(state, caller, client)
    :decision(asked) => _ = check_reply(state, caller, client, asked)
    :days(on) => _ = days_reply(state, caller, client, on)
  } catch refusal {
    return refusal
  }

  none
}

// Someone who isn't on a file is refused in just the same words whatever is stored. So they can't
// tell what travel it has, or even whether it exists.
pub fn outsider_learns_nothing(
  one: State,
  other: State,
  caller: SignedIn<Text>,
  client: Str,
  wanted: Read,
) -> ProofOnly<Bool> fails nothing {
  claim result

  seat = (client, caller.id[..])
  if one.people.has(seat) or other.people.has(seat) { return proof_only(true) }

  refusal = refusal_of(one, caller, client, wanted)
  proof_only(refusal is not none and identical(refusal, refusal_of(other, caller, client, wanted)))
}
